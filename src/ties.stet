// Which steps of a route have to do with each other.
import ./byte_sets { ByteSet }
import ./covers { is_running }
import ./fields { Slot, share_a_byte }
import ./sites { Cover, Release, Site, has_slot }
import ./steps { Step }

// Whether the later step may never go ahead of the earlier one.
pub spec fn holds_back(site: Site, earlier: Step, later: Step) -> Bool {
  are_tied(earlier, later) or is_held_for_cover(site, earlier, later)
}

pub spec fn is_held_for_cover(site: Site, earlier: Step, later: Step) -> Bool {
  any cover in site.covers {
    (has_one_out(later, cover) and installs_one(earlier, cover))
      or (retires_one(later, cover) and has_one_out(earlier, cover))
  }
}

pub spec fn has_one_out(step: Step, cover: Cover) -> Bool {
  any program in cover.programs { step.out.has(program) }
}

spec fn installs_one(step: Step, cover: Cover) -> Bool {
  any program in cover.programs { installs(step, program) }
}

pub spec fn retires_one(step: Step, cover: Cover) -> Bool {
  any program in cover.programs { retires(step, program) }
}

pub spec fn installs(step: Step, program: Int) -> Bool {
  not is_running(step.before, program) and is_running(step.after, program)
}

pub spec fn retires(step: Step, program: Int) -> Bool {
  is_running(step.before, program) and not is_running(step.after, program)
}

pub spec fn are_tied(one: Step, other: Step) -> Bool {
  (any program in one.out { other.out.has(program) }) or any written: Slot {
    any used: Slot {
      share_a_byte(written, used)
        and ((writes(one, written) and uses(other, used))
          or (writes(other, written) and uses(one, used)))
    }
  }
}

pub spec fn writes(step: Step, slot: Slot) -> Bool {
  any program in 0..step.before.size { is_written_by(step, program, slot) }
}

pub spec fn uses(step: Step, slot: Slot) -> Bool {
  any program in 0..step.before.size { is_used_by(step, program, slot) }
}

// Whether the program is out in the step, and writes the slot before or after it.
pub spec fn is_written_by(step: Step, program: Int, slot: Slot) -> Bool {
  step.out.has(program)
    and (has_slot(step.before[program].writes, slot) or has_slot(step.after[program].writes, slot))
}

pub spec fn is_used_by(step: Step, program: Int, slot: Slot) -> Bool {
  step.out.has(program)
    and (is_user(step.before[program], slot) or is_user(step.after[program], slot))
}

pub spec fn is_user(release: Release, slot: Slot) -> Bool {
  has_slot(release.reads, slot) or has_slot(release.watches, slot) or has_slot(release.writes, slot)
}

// What the programs that are out in a step have to do with, both before and after it.
pub type Footprint {
  pub readonly step: ProofOnly<Step>,
  out: Set<Int>,
  written: ByteSet,
  used: ByteSet,
}
  claim every program: Int { @out.has(program) == @step.out.has(program) }
  claim every slot: Slot { @written.slots.has(slot) == writes(@step, slot) }
  claim every slot: Slot { @used.slots.has(slot) == uses(@step, slot) }

pub fn Footprint.new(step: Step) -> Footprint {
  claim identical(result.step, step)

  var written = List<Slot>(), used = List<Slot>()
  for program, outgoing in step.before {
    if not step.out.has(program) { continue }
    add_slots(edit written, edit used, outgoing)
    if step.after[program] != outgoing { add_slots(edit written, edit used, step.after[program]) }
  }

  Footprint {
    step: proof_only(step),
    out: Set.of(step.out),
    written: ByteSet(written),
    used: ByteSet(used),
  }
}

fn add_slots(edit written: List<Slot>, edit used: List<Slot>, release: Release) {
  claim every slot: Slot {
    written.has(slot) == ((old written).has(slot) or has_slot(release.writes, slot))
  }

  claim every slot: Slot {
    used.has(slot) == ((old used).has(slot) or is_user(release, slot))
  }

  written += release.writes.map(field => field.slot)
  used += release.writes.map(field => field.slot)
  used += release.reads.map(field => field.slot)
}

pub fn Footprint.is_tied_to(self, other: Footprint) -> Bool {
  claim result == are_tied(@step, other.step)

  @out.has_any(other.out) or @written.meets(other.used) or other.written.meets(@used)
}
