// The proof that a step can go ahead of those that it isn't tied to. None of this runs.
import ./fields { Slot, share_a_byte }
import ./outages { is_out, is_within, watches }
import ./safety { can_follow, is_safe, is_written, writes_slot }
import ./sites { Mixture, Release, Site, has_slot }
import ./steps { Step, is_route, is_safe_change, replaces }
import ./ties { are_tied, is_user, uses, writes }

// Returns what the step would make of another mixture than its own.
pub spec fn applied(step: Step, mixture: Mixture) -> [Frozen<Release>] {
  claim result.size == mixture.size
  claim every program in 0..mixture.size {
    identical(
      result[program],
      if replaces(step, program) { step.after[program] } else { mixture[program] },
    )
  }

  range_list(0, mixture.size).map(program => {
    if replaces(step, program) { step.after[program] } else { mixture[program] }
  })
}

// Whether going between these mixtures does just what the step does, as safely and with its mark.
pub spec fn is_same_step(step: Step, before: Mixture, after: Mixture) -> Bool {
  does_the_same(step, before, after)
    and is_safe_change(before, after)
    and step.is_reversible == is_safe_change(after, before)
    and every program: Int { is_out(before, after, program) == step.out.has(program) }
}

pub spec fn does_the_same(step: Step, before: Mixture, after: Mixture) -> Bool {
  before.size == step.before.size
    and after.size == step.before.size
    and every program in 0..before.size {
      if step.out.has(program) {
        before[program] == step.before[program] and after[program] == step.after[program]
      } else {
        before[program] == after[program]
      }
    }
}

// Whether both steps are as they were, if `step` has gone ahead of `passed`. That holds whether
// it's done just before `passed`, or earlier still.
pub spec fn can_go_ahead(step: Step, passed: Step) -> Bool {
  is_same_step(step, passed.before, applied(step, passed.before))
    and is_same_step(passed, applied(step, passed.before), applied(step, passed.after))
}

pub proof fn untied_steps_can_be_passed(site: Site, route: [Step], from: Int, to: Int) {
  require is_route(site, route), 0 <= to < from < route.size
  require every passed in to..from { not are_tied(route[passed], route[from]) }
  claim can_go_ahead(route[from], route[to])

  fits_earlier(site, route, from, to)
  one_step_can_be_passed(route[from], route[to])
}

proof fn fits_earlier(site: Site, route: [Step], from: Int, to: Int) {
  require is_route(site, route), 0 <= to <= from < route.size
  require every passed in to..from { not are_tied(route[passed], route[from]) }
  claim fits(route[from], route[to].before)
  decreases from - to

  if to < from {
    fits_earlier(site, route, from, to + 1)
    fits_a_step_earlier(route[from], route[to], route[to + 1].before)
  }
}

proof fn fits_a_step_earlier(step: Step, passed: Step, between: Mixture) {
  require fits(step, between), between == passed.after, not are_tied(passed, step)
  claim fits(step, passed.before)

  replaced_are_out(passed)
  untied_are_strangers(step, passed)
}

proof fn one_step_can_be_passed(step: Step, passed: Step) {
  require fits(step, passed.before), not are_tied(passed, step)
  claim can_go_ahead(step, passed)

  replaced_are_out(step)
  replaced_are_out(passed)
  untied_are_strangers(step, passed)
  untied_are_strangers(passed, step)
  strangers_change_nothing(step, passed.before, applied(step, passed.before))
  strangers_change_nothing(passed, applied(step, passed.before), applied(step, passed.after))
}

proof fn untied_are_strangers(step: Step, other: Step) {
  require not are_tied(step, other) or not are_tied(other, step)
  claim every program in 0..other.before.size {
    if other.out.has(program) {
      not step.out.has(program)
        and is_stranger(step, other.before[program])
        and is_stranger(step, other.after[program])
    }
  }
}

// Whether the release leaves alone all that the step writes, and writes nothing that it uses.
spec fn is_stranger(step: Step, release: Release) -> Bool {
  every own: Slot {
    every theirs: Slot {
      if share_a_byte(own, theirs) {
        not (is_user(release, own) and writes(step, theirs))
          and not (has_slot(release.writes, own) and uses(step, theirs))
      }
    }
  }
}

// Whether the mixture is the step's own, except where one stranger stands for another.
spec fn fits(step: Step, mixture: Mixture) -> Bool {
  mixture.size == step.before.size and every program in 0..mixture.size {
    mixture[program] == step.before[program]
      or (not step.out.has(program)
        and is_stranger(step, mixture[program])
        and is_stranger(step, step.before[program]))
  }
}

proof fn strangers_change_nothing(step: Step, before: Mixture, after: Mixture) {
  require fits(step, before), is_safe(before), does_the_same(step, before, after)
  claim is_same_step(step, before, after)

  stays_written(step, before, after)
  stays_apart(step, before, after)
  keeps_its_mark(step, before, after)
  prove every distance: Int {
    every program: Int {
      is_within(before, after, program, distance)
        == is_within(step.before, step.after, program, distance)
    }
  } by {
    pauses_the_same(step, before, after, distance)
  }
}

proof fn replaced_are_out(step: Step) {
  claim every program in 0..step.before.size {
    step.out.has(program) or step.before[program] == step.after[program]
  }
}

// A field that the step uses has the same writer in either mixture, before the step and after it.
proof fn has_the_same_writers(step: Step, before: Mixture, after: Mixture, slot: Slot) {
  require fits(step, before), does_the_same(step, before, after), uses(step, slot)
  claim is_written(before, slot) == is_written(step.before, slot)
  claim is_written(after, slot) == is_written(step.after, slot)

  replaced_are_out(step)
  prove slot.overlaps(slot)
  prove every program in 0..before.size {
    writes_slot(before[program], slot) == writes_slot(step.before[program], slot)
      and writes_slot(after[program], slot) == writes_slot(step.after[program], slot)
  }
}

proof fn stays_written(step: Step, before: Mixture, after: Mixture) {
  require fits(step, before), is_safe(before), does_the_same(step, before, after)
  claim every program in 0..after.size {
    every field in after[program].reads { is_written(after, field.slot) }
  } by {
    replaced_are_out(step)
    prove field.slot.overlaps(field.slot)
    prove is_user(after[program], field.slot)
    if uses(step, field.slot) { has_the_same_writers(step, before, after, field.slot) }
  }
}

proof fn stays_apart(step: Step, before: Mixture, after: Mixture) {
  require fits(step, before), is_safe(before), does_the_same(step, before, after)
  claim every program in 0..after.size {
    every other in 0..after.size {
      every own in after[program].writes {
        every theirs in after[other].writes {
          other == program or not share_a_byte(own.slot, theirs.slot)
        }
      }
    }
  }

  replaced_are_out(step)
}

proof fn keeps_its_mark(step: Step, before: Mixture, after: Mixture) {
  require fits(step, before), does_the_same(step, before, after)
  claim can_follow(before, after)
  claim can_follow(after, before) == can_follow(step.after, step.before)

  replaced_are_out(step)
  prove every slot: Slot {
    if uses(step, slot) {
      is_written(before, slot) == is_written(step.before, slot)
        and is_written(after, slot) == is_written(step.after, slot)
    }
  } by {
    has_the_same_writers(step, before, after, slot)
  }
}

proof fn pauses_the_same(step: Step, before: Mixture, after: Mixture, distance: Int) {
  require fits(step, before), does_the_same(step, before, after)
  claim every program: Int {
    is_within(before, after, program, distance)
      == is_within(step.before, step.after, program, distance)
  }

  if distance >= 0 {
    pauses_the_same(step, before, after, distance - 1)
    has_the_same_watchers(step, before)
  }
}

proof fn has_the_same_watchers(step: Step, mixture: Mixture) {
  require fits(step, mixture)
  claim every program in 0..mixture.size {
    every writer in 0..mixture.size {
      if step.out.has(writer) {
        watches(mixture, program, writer) == watches(step.before, program, writer)
      }
    }
  }

  prove every slot: Slot { slot.overlaps(slot) }
}
