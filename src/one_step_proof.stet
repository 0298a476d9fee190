// The proof that a step is the same, whether or not those that it isn't tied to have been done.
// None of this runs.
import ./fields { Slot, share_a_byte }
import ./outages { is_out, is_within, watches }
import ./safety { can_follow, is_safe, is_written }
import ./sites { Mixture, Release, has_slot }
import ./steps { Step, is_safe_change, replaces }
import ./ties { are_tied, is_user, uses, writes }

// Returns what the step would make of another mixture than its own.
pub spec fn applied(step: Step, mixture: Mixture) -> [Frozen<Release>] {
  claim result.size == mixture.size
  claim every program in 0..mixture.size {
    identical(
      result[program],
      if replaces(step, program) { step.after[program] } else { mixture[program] },
    )
  }

  range_list(0, mixture.size).map(program => {
    if replaces(step, program) { step.after[program] } else { mixture[program] }
  })
}

// Whether going between these mixtures does just what the step does, as safely and with its mark.
pub spec fn is_same_step(step: Step, before: Mixture, after: Mixture) -> Bool {
  does_the_same(step, before, after)
    and is_safe_change(before, after)
    and step.is_reversible == is_safe_change(after, before)
    and every program: Int { is_out(before, after, program) == step.out.has(program) }
}

pub spec fn does_the_same(step: Step, before: Mixture, after: Mixture) -> Bool {
  before.size == step.before.size
    and after.size == step.before.size
    and every program in 0..before.size {
      if step.out.has(program) {
        before[program] == step.before[program] and after[program] == step.after[program]
      } else {
        before[program] == after[program]
      }
    }
}

pub proof fn untied_are_strangers(step: Step, other: Step) {
  require not are_tied(step, other) or not are_tied(other, step)
  claim every program in 0..other.before.size {
    if other.out.has(program) {
      not step.out.has(program)
        and is_stranger(step, other.before[program])
        and is_stranger(step, other.after[program])
    }
  }
}

// Whether the release leaves alone all that the step writes, and writes nothing that it uses.
pub spec fn is_stranger(step: Step, release: Release) -> Bool {
  every own: Slot {
    every theirs: Slot {
      if share_a_byte(own, theirs) {
        not (is_user(release, own) and writes(step, theirs))
          and not (has_slot(release.writes, own) and uses(step, theirs))
      }
    }
  }
}

// Whether the mixture is the step's own, except where one stranger stands for another.
pub spec fn fits(step: Step, mixture: Mixture) -> Bool {
  mixture.size == step.before.size and every program in 0..mixture.size {
    are_alike(step, program, mixture[program], step.before[program])
  }
}

// Whether it's all the same to the step which of these releases the program runs.
pub spec fn are_alike(
  step: Step,
  program: Int,
  one: Frozen<Release>,
  other: Frozen<Release>,
) -> Bool {
  one == other
    or (not step.out.has(program) and is_stranger(step, one) and is_stranger(step, other))
}

pub proof fn strangers_change_nothing(step: Step, before: Mixture, after: Mixture) {
  require fits(step, before), is_safe(before), does_the_same(step, before, after)
  claim is_same_step(step, before, after)

  stays_written(step, before, after)
  stays_apart(step, before, after)
  keeps_its_mark(step, before, after)
  prove every distance: Int {
    every program: Int {
      is_within(before, after, program, distance)
        == is_within(step.before, step.after, program, distance)
    }
  } by {
    pauses_the_same(step, before, after, distance)
  }
}

pub proof fn replaced_are_out(step: Step) {
  claim every program in 0..step.before.size {
    step.out.has(program) or step.before[program] == step.after[program]
  }
}

// A field that the step uses has the same writer in either mixture, before the step and after it.
proof fn has_the_same_writers(step: Step, before: Mixture, after: Mixture, slot: Slot) {
  require fits(step, before), does_the_same(step, before, after), uses(step, slot)
  claim is_written(before, slot) == is_written(step.before, slot)
  claim is_written(after, slot) == is_written(step.after, slot)

  replaced_are_out(step)
  prove slot.overlaps(slot)
  prove every program in 0..before.size {
    has_slot(before[program].writes, slot) == has_slot(step.before[program].writes, slot)
      and has_slot(after[program].writes, slot) == has_slot(step.after[program].writes, slot)
  }
}

proof fn stays_written(step: Step, before: Mixture, after: Mixture) {
  require fits(step, before), is_safe(before), does_the_same(step, before, after)
  claim every program in 0..after.size {
    every field in after[program].reads { is_written(after, field.slot) }
  } by {
    replaced_are_out(step)
    prove field.slot.overlaps(field.slot)
    prove is_user(after[program], field.slot)
    if uses(step, field.slot) { has_the_same_writers(step, before, after, field.slot) }
  }
}

proof fn stays_apart(step: Step, before: Mixture, after: Mixture) {
  require fits(step, before), is_safe(before), does_the_same(step, before, after)
  claim every program in 0..after.size {
    every other in 0..after.size {
      every own in after[program].writes {
        every theirs in after[other].writes {
          other == program or not share_a_byte(own.slot, theirs.slot)
        }
      }
    }
  }

  replaced_are_out(step)
}

proof fn keeps_its_mark(step: Step, before: Mixture, after: Mixture) {
  require fits(step, before), does_the_same(step, before, after)
  claim can_follow(before, after)
  claim can_follow(after, before) == can_follow(step.after, step.before)

  replaced_are_out(step)
  prove every slot: Slot {
    if uses(step, slot) {
      is_written(before, slot) == is_written(step.before, slot)
        and is_written(after, slot) == is_written(step.after, slot)
    }
  } by {
    has_the_same_writers(step, before, after, slot)
  }
}

proof fn pauses_the_same(step: Step, before: Mixture, after: Mixture, distance: Int) {
  require fits(step, before), does_the_same(step, before, after)
  claim every program: Int {
    is_within(before, after, program, distance)
      == is_within(step.before, step.after, program, distance)
  }

  if distance >= 0 {
    pauses_the_same(step, before, after, distance - 1)
    has_the_same_watchers(step, before)
  }
}

proof fn has_the_same_watchers(step: Step, mixture: Mixture) {
  require fits(step, mixture)
  claim every program in 0..mixture.size {
    every writer in 0..mixture.size {
      if step.out.has(writer) {
        watches(mixture, program, writer) == watches(step.before, program, writer)
      }
    }
  }

  prove every slot: Slot { slot.overlaps(slot) }
}
