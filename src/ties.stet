// Which steps of a route have to do with each other.
import ./byte_sets { ByteSet }
import ./fields { Slot, share_a_byte }
import ./sites { Release, has_slot }
import ./steps { Step }

pub spec fn are_tied(one: Step, other: Step) -> Bool {
  (any program in one.out { other.out.has(program) }) or any written: Slot {
    any used: Slot {
      share_a_byte(written, used)
        and ((writes(one, written) and uses(other, used))
          or (writes(other, written) and uses(one, used)))
    }
  }
}

pub spec fn writes(step: Step, slot: Slot) -> Bool {
  any program in 0..step.before.size { is_written_by(step, program, slot) }
}

pub spec fn uses(step: Step, slot: Slot) -> Bool {
  any program in 0..step.before.size { is_used_by(step, program, slot) }
}

// Whether the program is out in the step, and writes the slot before or after it.
pub spec fn is_written_by(step: Step, program: Int, slot: Slot) -> Bool {
  step.out.has(program)
    and (has_slot(step.before[program].writes, slot) or has_slot(step.after[program].writes, slot))
}

pub spec fn is_used_by(step: Step, program: Int, slot: Slot) -> Bool {
  step.out.has(program)
    and (is_user(step.before[program], slot) or is_user(step.after[program], slot))
}

pub spec fn is_user(release: Release, slot: Slot) -> Bool {
  has_slot(release.reads, slot) or has_slot(release.watches, slot) or has_slot(release.writes, slot)
}

// What the programs that are out in a step have to do with, both before and after it.
pub type Footprint {
  pub readonly step: ProofOnly<Step>,
  out: Set<Int>,
  written: ByteSet,
  used: ByteSet,
}
  claim every program: Int { @out.has(program) == @step.out.has(program) }
  claim every slot: Slot { @written.slots.has(slot) == writes(@step, slot) }
  claim every slot: Slot { @used.slots.has(slot) == uses(@step, slot) }

pub fn Footprint.new(step: Step) -> Footprint {
  claim identical(result.step, step)

  var written = List<Slot>(), used = List<Slot>()
  for program, outgoing in step.before {
    if not step.out.has(program) { continue }
    add_slots(edit written, edit used, outgoing)
    if step.after[program] != outgoing { add_slots(edit written, edit used, step.after[program]) }
  }

  Footprint {
    step: proof_only(step),
    out: Set.of(step.out),
    written: ByteSet(written),
    used: ByteSet(used),
  }
}

fn add_slots(edit written: List<Slot>, edit used: List<Slot>, release: Release) {
  claim every slot: Slot {
    written.has(slot) == ((old written).has(slot) or has_slot(release.writes, slot))
  }

  claim every slot: Slot {
    used.has(slot) == ((old used).has(slot) or is_user(release, slot))
  }

  written += release.writes.map(field => field.slot)
  used += release.writes.map(field => field.slot)
  used += release.reads.map(field => field.slot)
}

pub fn Footprint.is_tied_to(self, other: Footprint) -> Bool {
  claim result == are_tied(@step, other.step)

  @out.has_any(other.out) or @written.meets(other.used) or other.written.meets(@used)
}
