// Who is out while programs are replaced. Like safety, this works on the fields themselves, and
// shares nothing with the search.
import ./fields { Field, Slot }
import ./safety { is_safe }
import ./sites { Mixture, Release, has_slot }

// A program is out if it's replaced, or if it watches a field written by another that's out.
pub spec fn is_out(before: Mixture, after: Mixture, program: Int) -> Bool {
  any distance: Int { is_within(before, after, program, distance) }
}

// Whether the program is at most so many watches away from one that's replaced.
pub spec fn is_within(before: Mixture, after: Mixture, program: Int, distance: Int) -> Bool {
  if distance < 0 or not (0 <= program < before.size and program < after.size) { return false }
  before[program] != after[program] or any writer in 0..before.size {
    watches(before, program, writer) and is_within(before, after, writer, distance - 1)
  }
}

pub spec fn watches(mixture: Mixture, watcher: Int, writer: Int) -> Bool {
  0 <= watcher < mixture.size
    and 0 <= writer < mixture.size
    and watcher != writer
    and any field in mixture[watcher].watches { has_slot(mixture[writer].writes, field.slot) }
}

// Returns the programs that are out, in ascending order.
pub fn out(before: Mixture, after: Mixture) -> List<Int> {
  proved require before.size == after.size, is_safe(before)
  claim every program: Int { result.has(program) == is_out(before, after, program) }

  // Nobody is left running on frozen values.
  claim every writer in result {
    every program in 0..before.size {
      if watches(before, program, writer) { result.has(program) }
    }
  }

  found = distances(before, after, watched_writers(before))
  proof are_exact(before, after, found)
  List.filled_by(before.size, program => program).filter(program => found[program] is not none)
}

// The program is out, though it isn't replaced, because the writer of this field is.
pub data Pause { program: Int, field: Field, writer: Int }

// Returns a reason for each program that's paused, in ascending order.
pub fn pauses(before: Mixture, after: Mixture) -> List<Pause> {
  proved require before.size == after.size, is_safe(before)
  claim every program in 0..before.size {
    (any pause in result { pause.program == program })
      == (is_out(before, after, program) and before[program] == after[program])
  }

  claim every pause in result { is_true(before, after, pause) }

  writers = watched_writers(before)
  found = distances(before, after, writers)
  proof are_exact(before, after, found)
  var listed = List<Pause>()
  for program, release in before {
    invariant every other in 0..before.size {
      (any pause in listed { pause.program == other })
        == (other < program and found[other] is some(distance) and distance > 0)
    }

    distance = found[program] else continue
    if distance == 0 { continue }
    nearest = writers[program].find_where(writer => found[writer] == distance - 1) else {
      panic("a program is paused for a writer that's one watch nearer")
    }

    listed.push(Pause {
      program,
      field: release.watches[nearest],
      writer: writers[program][nearest],
    })
  }

  listed
}

spec fn is_true(before: Mixture, after: Mixture, pause: Pause) -> Bool {
  watches(before, pause.program, pause.writer)
    and before[pause.program].watches.has(pause.field)
    and has_slot(before[pause.writer].writes, pause.field.slot)
    and is_out(before, after, pause.writer)
}

// For each program that's out, returns how many watches it is away from one that's replaced.
fn distances(before: Mixture, after: Mixture, writers: [List<Int>]) -> List<Int?> {
  proved require before.size == after.size, lists_watches(before, writers)
  claim are_distances(before, after, result)

  var found: List<Int?> = List.filled_by(before.size, program => {
    if before[program] != after[program] { 0 } else { none }
  })

  var distance = 0
  loop {
    invariant distance >= 0 and are_reached(before, after, found)
    invariant every known in found { (known else 0) <= distance }
    invariant every program in 0..before.size {
      every writer in 0..before.size {
        if watches(before, program, writer) and found[writer] is some(near) and near < distance {
          found[program] is some(far) and far <= near + 1
        }
      }
    }

    next: List<Int?> = List.filled_by(before.size, program => {
      is_next = found[program] is none and writers[program].any(writer => found[writer] == distance)
      if is_next { distance + 1 } else { found[program] }
    })

    if next == found { return found }
    found = next
    distance += 1
  }
}

// Whether each distance is that of some chain of watches, and no watch gives a shorter one.
pub spec fn are_distances(before: Mixture, after: Mixture, found: [Int?]) -> Bool {
  are_reached(before, after, found) and every program in 0..before.size {
    every writer in 0..before.size {
      if watches(before, program, writer) and found[writer] is some(near) {
        found[program] is some(far) and far <= near + 1
      }
    }
  }
}

spec fn are_reached(before: Mixture, after: Mixture, found: [Int?]) -> Bool {
  found.size == before.size and after.size == before.size and every program, known in found {
    (known == 0) == (before[program] != after[program])
      and if known is some(far) and far != 0 {
        far > 0
          and any writer, near in found { watches(before, program, writer) and near == far - 1 }
      }
  }
}

proof fn are_exact(before: Mixture, after: Mixture, found: [Int?]) {
  require are_distances(before, after, found)
  claim every program: Int {
    is_out(before, after, program) == (0 <= program < found.size and found[program] is not none)
  }

  prove every distance: Int { agree_up_to(before, after, found, distance) } by {
    agree(before, after, found, distance)
  }

  prove every program, known in found {
    if known is some(distance) { is_within(before, after, program, distance) }
  }
}

proof fn agree(before: Mixture, after: Mixture, found: [Int?], distance: Int) {
  require are_distances(before, after, found)
  claim agree_up_to(before, after, found, distance)

  if distance >= 0 { agree(before, after, found, distance - 1) }
}

spec fn agree_up_to(before: Mixture, after: Mixture, found: [Int?], distance: Int) -> Bool {
  every program in 0..found.size {
    is_within(before, after, program, distance) == (found[program] is some(far) and far <= distance)
  }
}

// For each program, returns the writer of each field that it watches.
pub fn watched_writers(mixture: Mixture) -> List<List<Int>> {
  proved require is_safe(mixture)
  claim lists_watches(mixture, result)
  claim every program, release in mixture {
    result[program].size == release.watches.size and every i, field in release.watches {
      has_slot(mixture[result[program][i]].writes, field.slot)
    }
  }

  if mixture.all(release => release.watches.is_empty()) { return mixture.map(_ => List<Int>()) }

  writers = writers_by_slot(mixture)
  prove every release in mixture {
    every field in release.watches { field.slot.overlaps(field.slot) }
  }

  mixture.map(release => release.watches.map(field => {
    writers.get(field.slot) else panic("in a safe mixture, each field that's read has a writer")
  }))
}

// Whether each program's list has just those that it watches, and perhaps the program itself.
pub spec fn lists_watches(mixture: Mixture, writers: [List<Int>]) -> Bool {
  writers.size == mixture.size and every program, listed in writers {
    every writer: Int {
      writer == program or listed.has(writer) == watches(mixture, program, writer)
    }
  }
}

fn writers_by_slot(mixture: Mixture) -> Map<Slot, Int> {
  claim every slot, writer in result {
    0 <= writer < mixture.size and has_slot(mixture[writer].writes, slot)
  }

  var writers = Map<Slot, Int>()
  for program, release in mixture {
    for field in release.writes { writers[field.slot] = program }
  }

  writers
}

// A program that stays as it is watches the same others after a step as before, except that a field
// may pass between programs that are replaced. So undoing a step takes out the same programs.
pub proof fn undoing_is_alike(before: Mixture, after: Mixture) {
  require before.size == after.size, is_safe(before), is_safe(after)
  claim every program: Int {
    is_out(after, before, program) == is_out(before, after, program)
  }

  prove every distance: Int {
    every program: Int {
      is_within(after, before, program, distance) == is_within(before, after, program, distance)
    }
  } by {
    is_as_near(before, after, distance)
  }
}

proof fn is_as_near(before: Mixture, after: Mixture, distance: Int) {
  require before.size == after.size, is_safe(before), is_safe(after)
  claim every program: Int {
    is_within(after, before, program, distance) == is_within(before, after, program, distance)
  }

  if distance >= 0 {
    is_as_near(before, after, distance - 1)
    watches_stay(before, after)
    watches_stay(after, before)
  }
}

proof fn watches_stay(before: Mixture, after: Mixture) {
  require before.size == after.size, is_safe(before), is_safe(after)
  claim every program in 0..before.size {
    every writer in 0..before.size {
      if before[program] == after[program] and watches(before, program, writer) {
        if before[writer] == after[writer] {
          watches(after, program, writer)
        } else {
          any heir in 0..before.size {
            before[heir] != after[heir] and watches(after, program, heir)
          }
        }
      }
    }
  }

  prove every release in before {
    every field in release.watches { field.slot.overlaps(field.slot) }
  }
}
