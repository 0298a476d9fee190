// Explains a step that stops or pauses several programs, and says how to start them again.
import graph
import ./fields { Field, Slot }
import ./outages { watches }
import ./safety {
  Access, Hazard, can_follow, is_real, is_safe, is_unprepared, is_written, leaves_only,
}
import ./sites { Mixture, Release, has_slot }
import ./steps { Step, replaces }

// What would go wrong if just one of a stop's programs were replaced. Either the mixture would be
// unsafe, or a field would go unwritten before its heir had taken it over.
pub type Obstacle = hazard(Hazard) | handover(Access)

pub fn why_not_alone(step: Step, program: Int) -> Obstacle {
  require 0 <= program < step.before.size
  spec if_alone = step.before.with_item_at(program, step.after[program])
  claim (result is :hazard(_)) == not is_safe(if_alone)
  claim if result is :hazard(hazard) { is_real(hazard, if_alone) }
  claim if result is :handover(access) { is_first_handover(step, if_alone, access) }

  var alone = step.before
  alone[program] = step.after[program]
  if safety.new_hazard(step.before, alone) is some(hazard) { return :hazard(hazard) }

  :handover(first_handover(step, program) else {
    panic("the search proposed a stop with a program that could go alone")
  })
}

// Finds a field that the program writes before the step, and that another then carries over.
fn first_handover(step: Step, program: Int) -> Access? {
  require 0 <= program < step.before.size
  spec if_alone = step.before.with_item_at(program, step.after[program])
  claim (result is none) == can_follow(if_alone, step.after)
  claim if result is some(access) { is_first_handover(step, if_alone, access) }

  outgoing = step.before[program]
  for heir, release in step.after {
    invariant every earlier in 0..heir { prepares(if_alone, step.after[earlier]) }

    proof only_its_own_fields_go_unwritten(step, program, heir)
    if heir == program or release == step.before[heir] { continue }
    field = release.reads.first_where(field => {
      outgoing.is_writer_of(field.slot) and release.is_writer_of(field.slot)
    }) else continue

    return Access { release, field }
  }

  none
}

// Whether the step installs a release that carries this field over, and wouldn't find it written in
// `mixture`. Of several, it's the first program's, and the first that it reads.
spec fn is_first_handover(step: Step, mixture: Mixture, access: Access) -> Bool {
  any heir, release in step.after {
    replaces(step, heir)
      and access.release == release
      and release.reads.first_where(field => is_unprepared(mixture, release, field)) == access.field
      and every earlier in 0..heir { prepares(mixture, step.after[earlier]) }
  }
}

spec fn prepares(mixture: Mixture, release: Release) -> Bool {
  every field in release.reads { not is_unprepared(mixture, release, field) }
}

// A field has one writer before the step and one after it, so only a change of hands can leave it
// unwritten.
proof fn only_its_own_fields_go_unwritten(step: Step, program: Int, heir: Int) {
  require 0 <= program < step.before.size, 0 <= heir < step.after.size

  spec if_alone = step.before.with_item_at(program, step.after[program])
  claim every field in step.after[heir].reads {
    is_unprepared(if_alone, step.after[heir], field)
      == (heir != program
        and has_slot(step.before[program].writes, field.slot)
        and has_slot(step.after[heir].writes, field.slot))
  }

  // So two writers of one field would collide.
  prove every field in step.after[heir].reads { field.slot.overlaps(field.slot) }
}

// The programs of one stage start at once, and each stage starts after the one before has written.
pub type Stages = List<List<Int>>

// Orders the programs that are out so that a new field is written before it's read, and any field
// before it's watched. Programs that each wait for another can't be ordered, and share a stage.
pub fn start_order(step: Step) -> Stages {
  claim every program: Int {
    step.out.has(program) == any stage in result { stage.has(program) }
  }

  claim writers_start_first(step, result)
  claim every watcher in step.out {
    every writer in step.out {
      if watches(step.after, watcher, writer) { starts_no_later(result, writer, watcher) }
    }
  }

  programs = step.out
  waits = waits_for(step)
  stages = graph.strongly_connected_components(programs, waits).map(stage => stage.sorted())
  is_complete = programs.all(program => stage_of(stages, program) is not none)
    and stages.all(stage => stage.all(program => programs.has(program)))
  if not is_complete or not waits.all(((reader, writer)) => starts_by(stages, writer, reader)) {
    panic("the proposed start order is unsafe")
  }

  stages
}

// Pairs each program that starts with the writer of each field that it has to wait for.
fn waits_for(step: Step) -> List<(Int, Int)> {
  claim every reader, release in step.after {
    every field in release.reads { is_provided_for(step, result, reader, field.slot) }
  }

  claim every watcher in 0..step.after.size {
    every writer in step.out {
      if watches(step.after, watcher, writer) { result.has((watcher, writer)) }
    }
  }

  programs = step.replaced()
  watched = outages.watched_writers(step.after)
  var waits = List<(Int, Int)>()
  for reader, release in step.after {
    invariant every watcher in 0..reader {
      every writer in step.out {
        if watches(step.after, watcher, writer) { waits.has((watcher, writer)) }
      }
    }

    var writers = watched[reader].filter(writer => step.out.has(writer))
    if programs.has(reader) { writers += awaited_writers(step, programs, release) }
    prove every writer in step.out {
      if watches(step.after, reader, writer) { writers.has(writer) }
    }

    waits += writers.map(writer => (reader, writer))
    prove every writer in writers { waits.has((reader, writer)) }
  }

  waits
}

fn awaited_writers(step: Step, programs: [Int], reader: Release) -> List<Int> {
  claim every field in reader.reads {
    is_written(step.before, field.slot) or any writer, release in step.after {
      has_slot(release.writes, field.slot) and result.has(writer)
    }
  }

  new_reads(step, reader).map(field => {
    programs.first_where(program => step.after[program].is_writer_of(field.slot)) else {
      panic("in a safe step, a new field's writer is one of the programs that start")
    }
  })
}

fn new_reads(step: Step, reader: Release) -> List<Field> {
  reader.reads.filter(field => not safety.has_writer(step.before, field.slot))
}

spec fn is_provided_for(step: Step, waits: [(Int, Int)], reader: Int, slot: Slot) -> Bool {
  is_written(step.before, slot) or any writer, release in step.after {
    has_slot(release.writes, slot) and waits.has((reader, writer))
  }
}

fn stage_of(stages: Stages, program: Int) -> Int? { stages.find_where(stage => stage.has(program)) }

fn starts_by(stages: Stages, writer: Int, reader: Int) -> Bool {
  claim result == starts_no_later(stages, writer, reader)

  writer_stage = stage_of(stages, writer) else return false
  stage_of(stages, reader) is some(reader_stage) and writer_stage <= reader_stage
}

spec fn starts_no_later(stages: Stages, writer: Int, reader: Int) -> Bool {
  stages.find_where(stage => stage.has(writer)) is some(writer_stage)
    and stages.find_where(stage => stage.has(reader)) is some(reader_stage)
    and writer_stage <= reader_stage
}

spec fn writers_start_first(step: Step, stages: Stages) -> Bool {
  every reader, release in step.after {
    every field in release.reads {
      is_written(step.before, field.slot) or is_written_in_time(step, stages, reader, field.slot)
    }
  }
}

spec fn is_written_in_time(step: Step, stages: Stages, reader: Int, slot: Slot) -> Bool {
  any writer, release in step.after {
    has_slot(release.writes, slot) and starts_no_later(stages, writer, reader)
  }
}

// The harm that the order is meant to prevent. Whether a program is started or was left running,
// the bytes that it reads either had just that field when the group stopped, or have been written
// again by then. And nothing that starts writes them as anything else.
pub proof fn nothing_is_misread_in_a_stop(step: Step, stages: Stages) {
  require writers_start_first(step, stages)
  claim every reader, release in step.after {
    every field in release.reads {
      leaves_only(step.after, field.slot)
        and (leaves_only(step.before, field.slot)
          or is_written_in_time(step, stages, reader, field.slot))
    }
  }
}

// The reader starts at once with the writer, and has to leave the field alone until it's written.
pub data DelayedRead { reader: Int, field: Field, writer: Int }

pub fn delayed_reads(step: Step, stage: [Int]) -> List<DelayedRead> {
  require stage.all(program => 0 <= program < step.after.size)

  // Each watch, and each read of a new field, waits for that field's writer if it's in the stage.
  claim every reader in stage {
    every field in step.after[reader].reads {
      not is_awaited(step, step.after[reader], field.slot)
        or (every writer in stage { not has_slot(step.after[writer].writes, field.slot) })
        or any delayed in result { delayed.reader == reader and delayed.field == field }
    }
  }

  claim every delayed in result { is_needed(step, stage, delayed) }

  // Nobody is kept from reading what it carries over, which it would then write over.
  claim every delayed in result {
    not has_slot(step.after[delayed.reader].writes, delayed.field.slot)
  }

  if stage.size == 1 { return [] }
  stage.flat_map(reader => delayed_reads_of(step, stage, reader))
}

fn delayed_reads_of(step: Step, stage: [Int], reader: Int) -> List<DelayedRead> {
  proved require stage.has(reader), every program in stage { 0 <= program < step.after.size }
  claim every field in step.after[reader].reads {
    not is_awaited(step, step.after[reader], field.slot)
      or (every writer in stage { not has_slot(step.after[writer].writes, field.slot) })
      or any delayed in result { delayed.reader == reader and delayed.field == field }
  }

  claim every delayed in result { is_needed(step, stage, delayed) }

  awaited_reads(step, step.after[reader]).filter_map(field => {
    writer = try stage.first_where(program => step.after[program].is_writer_of(field.slot))
    DelayedRead { reader, field, writer }
  })
}

fn awaited_reads(step: Step, reader: Release) -> List<Field> {
  reader.reads.filter(field => {
    (reader.is_watcher_of(field.slot) and not reader.is_writer_of(field.slot))
      or not safety.has_writer(step.before, field.slot)
  })
}

// Whether the field is new, or is another program's and the reader watches it.
spec fn is_awaited(step: Step, reader: Release, slot: Slot) -> Bool {
  not is_written(step.before, slot)
    or (has_slot(reader.watches, slot) and not has_slot(reader.writes, slot))
}

spec fn is_needed(step: Step, stage: [Int], delayed: DelayedRead) -> Bool {
  stage.has(delayed.reader)
    and stage.has(delayed.writer)
    and step.after[delayed.reader].reads.has(delayed.field)
    and has_slot(step.after[delayed.writer].writes, delayed.field.slot)
    and is_awaited(step, step.after[delayed.reader], delayed.field.slot)
}

// Returns the programs that keep running through the step, but read a field of one that's out.
pub fn bystanders(step: Step) -> List<Int> {
  claim every program: Int { result.has(program) == is_bystander(step, program) }

  frozen = frozen_slots(step)
  var found = List<Int>()
  for program, release in step.before {
    invariant every other: Int {
      found.has(other) == (other < program and is_bystander(step, other))
    }

    if release.reads.any(field => frozen.has(field.slot)) and not step.out.has(program) {
      found.push(program)
    }
  }

  found
}

fn frozen_slots(step: Step) -> Set<Slot> {
  claim every slot: Slot { result.has(slot) == is_frozen(step, slot) }

  var frozen = Set<Slot>()
  for program, release in step.before {
    if step.out.has(program) { add_written(edit frozen, release) }
  }

  frozen
}

fn add_written(edit slots: Set<Slot>, release: Release) {
  claim every slot: Slot {
    slots.has(slot) == ((old slots).has(slot) or has_slot(release.writes, slot))
  }

  for field in release.writes { slots.add(field.slot) }
}

spec fn is_bystander(step: Step, program: Int) -> Bool {
  0 <= program < step.before.size
    and not step.out.has(program)
    and any field in step.before[program].reads { is_frozen(step, field.slot) }
}

spec fn is_frozen(step: Step, slot: Slot) -> Bool {
  any writer, release in step.before { step.out.has(writer) and has_slot(release.writes, slot) }
}
