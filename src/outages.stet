// Who is out while programs are replaced. Like safety, this works on the fields themselves, and
// shares nothing with the search.
import ./fields { Field, Slot }
import ./safety { is_safe, writes_slot }
import ./sites { Mixture, Release }

// A program is out if it's replaced, or if it watches a field written by another that's out.
pub spec fn is_out(before: Mixture, after: Mixture, program: Int) -> Bool {
  any distance: Int { is_within(before, after, program, distance) }
}

// Whether the program is at most so many watches away from one that's replaced.
pub spec fn is_within(before: Mixture, after: Mixture, program: Int, distance: Int) -> Bool {
  if distance < 0 or not (0 <= program < before.size and program < after.size) { return false }
  before[program] != after[program] or any writer in 0..before.size {
    watches(before, program, writer) and is_within(before, after, writer, distance - 1)
  }
}

pub spec fn watches(mixture: Mixture, watcher: Int, writer: Int) -> Bool {
  0 <= watcher < mixture.size
    and 0 <= writer < mixture.size
    and watcher != writer
    and any field in mixture[watcher].watches { writes_slot(mixture[writer], field.slot) }
}

// Returns the programs that are out, in ascending order.
pub fn out(before: Mixture, after: Mixture) -> List<Int> {
  found = distances(before, after)
  List.filled_by(before.size, program => program).filter(program => found[program] is not none)
}

// The program is out, though it isn't replaced, because the writer of this field is.
pub data Pause { program: Int, field: Field, writer: Int }

// Returns a reason for each program that's paused, in ascending order.
pub fn pauses(before: Mixture, after: Mixture) -> List<Pause> {
  found = distances(before, after)
  writers = watched_writers(before)
  var listed = List<Pause>()
  for program, release in before {
    distance = found[program] else continue
    if distance == 0 { continue }
    nearest = writers[program].find_where(writer => found[writer] == distance - 1) else {
      panic("a program is paused for a writer that's one watch nearer")
    }

    listed.push(Pause {
      program,
      field: release.watches[nearest],
      writer: writers[program][nearest],
    })
  }

  listed
}

// For each program that's out, returns how many watches it is away from one that's replaced.
fn distances(before: Mixture, after: Mixture) -> List<Int?> {
  writers = watched_writers(before)
  var found: List<Int?> = List.filled_by(before.size, program => {
    if before[program] != after[program] { 0 } else { none }
  })

  var distance = 0
  loop {
    next: List<Int?> = List.filled_by(before.size, program => {
      is_next = found[program] is none and writers[program].any(writer => found[writer] is not none)
      if is_next { distance + 1 } else { found[program] }
    })

    if next == found { return found }
    found = next
    distance += 1
  }
}

// For each program, returns the writer of each field that it watches.
pub fn watched_writers(mixture: Mixture) -> List<List<Int>> {
  if mixture.all(release => release.watches.is_empty()) { return mixture.map(_ => List<Int>()) }

  var writers = Map<Slot, Int>()
  for program, release in mixture {
    for field in release.writes { writers[field.slot] = program }
  }

  mixture.map(release => release.watches.map(field => {
    writers.get(field.slot) else panic("in a safe mixture, each field that's read has a writer")
  }))
}
