// What makes a mixture of releases safe. This works on the fields themselves, and shares nothing
// with the search, so that it can judge what the search proposes.
import ./fields { Field, Slot, share_a_byte }
import ./sites { Mixture, Release, has_slot }

pub spec fn is_safe(mixture: Mixture) -> Bool {
  every program in 0..mixture.size {
    reads_are_written(mixture, program) and writes_are_apart(mixture, program)
  }
}

// Whatever a release carries over was being written just before it started.
pub spec fn can_follow(before: Mixture, after: Mixture) -> Bool {
  every release in after {
    every field in release.reads {
      if has_slot(release.writes, field.slot) { is_written(before, field.slot) }
    }
  }
}

spec fn reads_are_written(mixture: Mixture, program: Int) -> Bool {
  every field in mixture[program].reads { is_written(mixture, field.slot) }
}

spec fn writes_are_apart(mixture: Mixture, program: Int) -> Bool {
  every other in 0..mixture.size {
    every own in mixture[program].writes {
      every theirs in mixture[other].writes {
        other == program or not share_a_byte(own.slot, theirs.slot)
      }
    }
  }
}

pub spec fn is_written(mixture: Mixture, slot: Slot) -> Bool {
  any release in mixture { has_slot(release.writes, slot) }
}

// Whether the mixture leaves this field in the slot's bytes, and nothing else in any of them.
pub spec fn leaves_only(mixture: Mixture, slot: Slot) -> Bool {
  is_written(mixture, slot) and every writer in mixture {
    every written in writer.writes {
      if share_a_byte(slot, written.slot) { slot == written.slot }
    }
  }
}

pub proof fn a_writer_is_alone(mixture: Mixture, slot: Slot) {
  require is_safe(mixture)
  claim if is_written(mixture, slot) { leaves_only(mixture, slot) }
}

// The harm that the rules are meant to prevent: in a safe mixture, no byte that anyone reads is
// written as part of anything else.
pub proof fn nothing_is_misread(mixture: Mixture) {
  require is_safe(mixture)
  claim every reader in mixture {
    every writer in mixture {
      every wanted in reader.reads {
        every written in writer.writes {
          if share_a_byte(wanted.slot, written.slot) { wanted.slot == written.slot }
        }
      }
    }
  }
}

// Nor does a release find anything else in those bytes as it starts, if it's the only one replaced.
pub proof fn nothing_is_misread_at_start(before: Mixture, after: Mixture, replaced: Size) {
  require before.size == after.size, replaced < after.size
  require every other in 0..after.size { other == replaced or before[other] == after[other] }
  require is_safe(before), is_safe(after), can_follow(before, after)
  claim every wanted in after[replaced].reads { is_written(before, wanted.slot) }
  claim every wanted in after[replaced].reads {
    every writer in before {
      every written in writer.writes {
        if share_a_byte(wanted.slot, written.slot) { wanted.slot == written.slot }
      }
    }
  }
}

// One release's reading or writing of a field.
pub data Access { release: Frozen<Release>, field: Field }

pub type Hazard = unwritten(Access) | collision(Access, Access)

// Whether what the hazard says is true of the mixture.
pub spec fn is_real(hazard: Hazard, mixture: Mixture) -> Bool {
  any program in 0..mixture.size { is_fault_of(hazard, mixture, program) }
}

spec fn is_fault_of(hazard: Hazard, mixture: Mixture, program: Int) -> Bool {
  match hazard {
    :unwritten(reader) => reader.release == mixture[program]
      and mixture[program].reads.has(reader.field)
      and not is_written(mixture, reader.field.slot)
    :collision(own, theirs) => own.release == mixture[program]
      and mixture[program].writes.has(own.field)
      and share_a_byte(own.field.slot, theirs.field.slot)
      and any other, rival in mixture {
        other != program and theirs.release == rival and rival.writes.has(theirs.field)
      }
  }
}

// Returns a hazard for each program that has one.
pub fn hazards(mixture: Mixture) -> List<Hazard> {
  claim result.is_empty() == is_safe(mixture)
  claim every hazard in result { is_real(hazard, mixture) }
  claim every program in 0..mixture.size {
    (reads_are_written(mixture, program) and writes_are_apart(mixture, program))
      or any hazard in result { is_fault_of(hazard, mixture, program) }
  }

  var found = List<Hazard>()
  for program in 0..mixture.size {
    if hazard_of(mixture, program) is some(hazard) { found.push(hazard) }
  }

  found
}

// Returns a hazard in `after`, if there's any. It only has to look at the programs that changed.
pub fn new_hazard(before: Mixture, after: Mixture) -> Hazard? {
  require before.size == after.size
  claim if is_safe(before) { (result is none) == is_safe(after) }
  claim if result is some(hazard) { is_real(hazard, after) }

  for program, outgoing in before {
    if outgoing == after[program] { continue }
    if hazard_of(after, program) is some(hazard) { return hazard }
    if stranded_reader(outgoing, after) is some(access) { return :unwritten(access) }
  }

  none
}

// Returns the fields that `release` carries over, but that nothing in `before` writes.
pub fn unprepared(before: Mixture, release: Release) -> List<Field> {
  claim result.is_empty() == every field in release.reads {
    if has_slot(release.writes, field.slot) { is_written(before, field.slot) }
  }

  claim every field: Field { result.has(field) == is_unprepared(before, release, field) }

  release.carried_over().filter(field => not has_writer(before, field.slot))
}

pub spec fn is_unprepared(before: Mixture, release: Release, field: Field) -> Bool {
  release.reads.has(field)
    and has_slot(release.writes, field.slot)
    and not is_written(before, field.slot)
}

pub fn is_prepared(before: Mixture, after: Mixture) -> Bool {
  require before.size == after.size
  claim result == can_follow(before, after)

  for program, incoming in after {
    if incoming != before[program] and not unprepared(before, incoming).is_empty() { return false }
  }

  true
}

pub fn has_writer(mixture: Mixture, slot: Slot) -> Bool {
  claim result == is_written(mixture, slot)

  mixture.any(release => release.is_writer_of(slot))
}

fn hazard_of(mixture: Mixture, program: Size) -> Hazard? {
  require program < mixture.size
  claim (result is none)
    == (reads_are_written(mixture, program) and writes_are_apart(mixture, program))
  claim if result is some(hazard) { is_fault_of(hazard, mixture, program) }

  release = mixture[program]
  for field in release.reads {
    if not has_writer(mixture, field.slot) { return :unwritten(Access { release, field }) }
  }

  for other, rival in mixture {
    if other == program { continue }
    for field in release.writes {
      theirs = rival.write_over(field.slot) else continue
      return :collision(Access { release, field }, Access { release: rival, field: theirs })
    }
  }

  none
}

// Finds a reader of something that `outgoing` wrote, and that nothing in `after` writes.
fn stranded_reader(outgoing: Release, after: Mixture) -> Access? {
  claim (result is none) == every dropped in outgoing.writes {
    is_written(after, dropped.slot) or every release in after {
      every field in release.reads { field.slot != dropped.slot }
    }
  }

  claim if result is some(reader) { is_real(:unwritten(reader), after) }

  for dropped in outgoing.writes {
    if has_writer(after, dropped.slot) { continue }
    for release in after {
      field = release.read_of(dropped.slot) else continue
      return Access { release, field }
    }
  }

  none
}
