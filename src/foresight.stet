// Says what the watches are sure to do to the rest of a route, whichever releases it goes through.
import ./catalog { ProgramId, ReleaseId }
import ./watching { Watching }

// The releases that a program might be running.
data Span { first: ReleaseId, last: ReleaseId }

// For each release of a combination, returns how many programs are paused by any step from then on
// that replaces just its program.
pub fn sure_pauses(watching: Watching, combination: [ReleaseId]) -> List<Int> {
  var spans = watching.catalog.wanted.map(last => Span { first: last, last })
  for release in combination { spans[watching.catalog.program_of[release]].first = release }

  combination.map(release => {
    if watching.catalog.is_wanted(release) { return 0 }
    sure_outages(watching, watching.catalog.program_of[release], spans).programs.size - 1
  })
}

// Whether the covers plainly leave no route from the combination. Without this, the search would
// try all that the other programs can do before it gave up on one that can never be replaced.
pub fn is_dead_end(watching: Watching, combination: [ReleaseId], running: [ReleaseId]) -> Bool {
  if watching.covers.is_empty() { return false }

  // A step takes out the same programs as its undoing, so the route has to work backward too.
  unfinished = combination.filter(release => not watching.catalog.is_wanted(release))
  not (could_all_move(watching, unfinished, from: running)
    and could_all_move(watching, unfinished, from: watching.catalog.wanted))
}

// Whether these releases' programs could each make a first move, in some order, if one that had
// moved were then free to run any release that it has left.
fn could_all_move(watching: Watching, unfinished: [ReleaseId], from: [ReleaseId]) -> Bool {
  var spans = from.map(release => Span { first: release, last: release }), held = copy unfinished
  while not held.is_empty() {
    var still_held = List<ReleaseId>()
    for release in held {
      program = watching.catalog.program_of[release]
      if must_lose_a_cover(watching, program, spans) {
        still_held.push(release)
      } else {
        spans[program] = Span { first: release, last: watching.catalog.wanted[program] }
      }
    }

    if still_held.size == held.size { return false }
    held = still_held
  }

  true
}

fn must_lose_a_cover(watching: Watching, replaced: ProgramId, spans: [Span]) -> Bool {
  out = sure_outages(watching, replaced, spans)
  watching.covers.any(cover => cover.programs.all(program => {
    var release = spans[program].first
    while release <= spans[program].last and (out.is_hit[release] or watching.is_empty(release)) {
      release += 1
    }

    program == replaced or release > spans[program].last
  }))
}

// A release is hit if it watches one of the programs.
data SureOutages { programs: List<ProgramId>, is_hit: List<Bool> }

// Returns who is out while a program is replaced, whichever of their spans' releases they all run.
fn sure_outages(watching: Watching, replaced: ProgramId, spans: [Span]) -> SureOutages {
  var programs: List<ProgramId> = [replaced], done = 0
  var is_hit = List.filled(watching.catalog.releases.size, false)
  while done < programs.size {  // The list grows as we go.
    for release in watching.sure_watchers[programs[done]] {
      program = watching.catalog.program_of[release]
      Span { first, last } = spans[program]
      if program == replaced or is_hit[release] or not (first <= release <= last) { continue }
      is_hit[release] = true
      if not is_hit[first..last + 1].has(false) { programs.push(program) }
    }

    done += 1
  }

  SureOutages { programs, is_hit }
}
