// Says what the watches are sure to do to the rest of a route, whichever releases it goes through.
import graph
import ./catalog { ProgramId, ReleaseId }
import ./sites { Cover }
import ./watching { Watching }

// The releases that a program might be running: these two, and perhaps those between them.
data Span { first: ReleaseId, last: ReleaseId, has_bridges: Bool = true }

fn Span.has(self, release: ReleaseId) -> Bool {
  release == @first or release == @last or (@has_bridges and @first < release < @last)
}

fn Span.all(self, is_so: fn(ReleaseId) -> Bool) -> Bool {
  for release in @first..@last + 1 {
    if @has(release) and not is_so(release) { return false }
  }

  true
}

// The covers take at least so many bridges. If they take no more, `pauses` has for each release of
// the combination how many programs are paused by any step that replaces just its program.
pub data Forecast { bridges: Int, pauses: List<Int> }

// Only counts the bridges of programs that would otherwise go straight to their wanted releases.
pub fn forecast(
  watching: Watching,
  combination: [ReleaseId],
  goes_straight: fn(ReleaseId) -> Bool,
) -> Forecast {
  catalog = watching.catalog
  var straight = catalog.wanted.map(last => Span { first: last, last })
  for release in combination {
    edit span = straight[catalog.program_of[release]]
    span.first = release
    span.has_bridges = not goes_straight(release)
  }

  var most = 0, spans = copy straight
  for release in combination {
    if catalog.is_wanted(release) or watching.covers.is_empty() { continue }
    var widened = copy straight
    bridges = make_way(watching, catalog.program_of[release], edit widened)
    if bridges > most { (most, spans) = (bridges, widened) }
  }

  pauses = combination.map(release => {
    if catalog.is_wanted(release) { return 0 }
    sure_outages(watching, catalog.program_of[release], spans).programs.size - 1
  })

  Forecast { bridges: most, pauses }
}

// While replacing a program would let a cover lapse, one of those to blame has to take a bridge, so
// this lets them all. Returns how often it did that, which was for different programs each time.
fn make_way(watching: Watching, replaced: ProgramId, edit spans: [Span]) -> Int {
  var bridges = 0
  loop {
    out = sure_outages(watching, replaced, spans)
    cover = out.lapsed_cover(watching, spans) else return bridges
    to_blame = graph.reachable(cover.programs, program => out.causes_of(spans[program]))
    confined = to_blame.filter(program => program != replaced and not spans[program].has_bridges)
    if confined.is_empty() { return bridges }
    for program in confined { spans[program].has_bridges = true }
    bridges += 1
  }
}

// Whether the covers plainly leave no route from the combination. Without this, the search would
// try all that the other programs can do before it gave up on one that can never be replaced.
pub fn is_dead_end(watching: Watching, combination: [ReleaseId], running: [ReleaseId]) -> Bool {
  if watching.covers.is_empty() { return false }

  // A step takes out the same programs as its undoing, so the route has to work backward too.
  unfinished = combination.filter(release => not watching.catalog.is_wanted(release))
  not could_all_move(watching, unfinished, from: running)
    or not could_all_move(watching, unfinished, from: watching.catalog.wanted)
}

// Whether these releases' programs could each make a first move, in some order, if one that had
// moved were then free to run any release that it has left.
fn could_all_move(watching: Watching, unfinished: [ReleaseId], from: [ReleaseId]) -> Bool {
  var spans = from.map(release => Span { first: release, last: release }), blocked = copy unfinished
  while not blocked.is_empty() {
    var still_blocked = List<ReleaseId>()
    for release in blocked {
      program = watching.catalog.program_of[release]
      if sure_outages(watching, program, spans).lapsed_cover(watching, spans) is none {
        spans[program] = Span { first: release, last: watching.catalog.wanted[program] }
      } else {
        still_blocked.push(release)
      }
    }

    if still_blocked.size == blocked.size { return false }
    blocked = still_blocked
  }

  true
}

// The first of the programs is the one that's replaced. For each of the others' releases, `causes`
// has one of the programs that it watches, if there's any.
data SureOutages { programs: List<ProgramId>, causes: List<ProgramId?> }

// Returns who is out while a program is replaced, whichever of their spans' releases they all run.
fn sure_outages(watching: Watching, replaced: ProgramId, spans: [Span]) -> SureOutages {
  var programs: List<ProgramId> = [replaced], done = 0
  var causes: List<ProgramId?> = List.filled(watching.catalog.releases.size, none)
  while done < programs.size {  // The list grows as we go.
    for release in watching.sure_watchers[programs[done]] {
      if causes[release] is not none { continue }
      program = watching.catalog.program_of[release]
      if program == replaced or not spans[program].has(release) { continue }
      causes[release] = programs[done]
      if spans[program].all(own => causes[own] is not none) { programs.push(program) }
    }

    done += 1
  }

  SureOutages { programs, causes }
}

fn SureOutages.lapsed_cover(self, watching: Watching, spans: [Span]) -> read Cover? {
  watching.covers.first_where(cover => cover.programs.all(program => {
    program == @programs[0]
      or spans[program].all(release => @causes[release] is not none or watching.is_empty(release))
  }))
}

fn SureOutages.causes_of(self, span: Span) -> List<ProgramId> {
  @causes[span.first..span.last + 1].filter_map(cause => cause)
}
