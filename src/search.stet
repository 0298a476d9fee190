// Finds the cheapest route through the safe combinations, by A* search.
//
// It takes two passes. The first only finds out which sizes of stop are needed, so it can install
// any harmless bridge without trying to do without. The second finds the best route that has just
// those stops, so it needn't exhaust the routes that have fewer.
import ./catalog { Catalog, ProgramId, ReleaseId }
import ./constraints { Constraints }
import ./moves { Choices, Move, MoveFinder }
import ./outlook { Outlook }
import ./packing { Packed, Packing }
import ./presolve
import ./sites { Cover }
import ./watching { Watching }

// The releases that each step installs.
pub type Route = List<List<ReleaseId>>

// The best route that keeps the first so many covers. No route keeps the next one with them.
pub data Proposal { route: Route, covers_kept: Int }

// These programs can't all reach their wanted releases.
pub data Stuck { programs: List<ProgramId> }

// The size of each group that stops together, largest first. As lists are compared from the front,
// any number of small stops beats a larger one.
type Stops = List<Int>

// An earlier field outweighs all the later ones. Installing a wanted release is free, since every
// route has to.
data Cost {
  stops: Stops = [],
  losses: Int = 0,
  bridges: Int = 0,
  one_way_steps: Int = 0,
  pauses: Int = 0,
}

Cost is Ordered

// The `floor` is what's needed with fewer covers, so no route can do better.
type Pass = least_stops(max_group: Int, floor: read Stops) | best_with(Stops, read Outlook)

// The best way that's known to a combination. `parent` is a position in the map of visits.
data Visit { cost: Cost, parent: Int?, is_expanded: Bool = false }

// Of combinations with the same priority, the one with the fewest releases ahead comes first.
data Candidate { priority: Cost, ahead: Int, position: Int }

Candidate is Ordered

type Outcome = found(Route, Stops) | needs_larger_groups | impossible

// What's installed has to be safe. It only fails if there would be no route even without covers.
pub fn find_route(catalog: Catalog, covers: [Cover]) -> Proposal {
  constraints = Constraints(catalog)
  stranded = presolve.stranded_programs(catalog, constraints)
  if not stranded.is_empty() { fail Stuck { programs: stranded } }

  (covers_kept, needed) = keep_most_covers(catalog, constraints, covers)
  watching = Watching(catalog, covers[..covers_kept])
  outlook = Outlook(catalog, constraints, watching)
  var finder = MoveFinder(catalog, constraints, watching), route: Route = []
  for programs in presolve.clusters(catalog, constraints, watching) {
    stops = stops_of(programs, needed)
    :found(part, _) = search(catalog, edit finder, programs, :best_with(stops, outlook)) else {
      panic("the first pass found a route with these stops")
    }

    route += part
  }

  Proposal { route, covers_kept }
}

// Returns how many of the first covers a route can keep, and the stops that it then needs. It tries
// them all, and then bisects.
fn keep_most_covers(
  catalog: Catalog,
  constraints: Constraints,
  covers: [Cover],
) -> (Int, List<Stops>) {
  var kept = 0
  var needed = needed_stops(catalog, constraints, [], List.filled(catalog.installed.size, Stops()))
  var at_most = covers.find_where(cover => {
    cover.programs.all(program => catalog.releases[catalog.installed[program]].is_empty())
  }) else covers.size

  var count = at_most
  while kept < at_most {
    {
      needed = needed_stops(catalog, constraints, covers[..count], needed)
      kept = count
    } catch Stuck { .. } {
      at_most = count - 1
    }

    count = (kept + at_most + 1) / 2
  }

  (kept, needed)
}

// Returns the stops that each cluster needs, under its first program. Pauses have no say in those,
// so these clusters may be parts of the second pass's. `floors` is the answer for fewer covers.
fn needed_stops(
  catalog: Catalog,
  constraints: Constraints,
  covers: [Cover],
  floors: [Stops],
) -> List<Stops> {
  watching = Watching.for_covers(catalog, covers)
  var finder = MoveFinder(catalog, constraints, watching)
  var needed = List.filled(catalog.installed.size, Stops())
  for programs in presolve.clusters(catalog, constraints, watching) {
    needed[programs[0]] = least_stops(catalog, edit finder, programs, stops_of(programs, floors))
  }

  needed
}

fn stops_of(programs: [ProgramId], needed: [Stops]) -> Stops {
  programs.flat_map(program => needed[program]).sorted().reversed()
}

fn least_stops(
  catalog: Catalog,
  edit finder: MoveFinder,
  programs: [ProgramId],
  floor: Stops,
) -> Stops {
  var max_group = floor.first() else 1
  loop {
    match search(catalog, edit finder, programs, :least_stops(max_group, floor)) {
      :found(_, stops) => return stops
      :needs_larger_groups => max_group += 1
      :impossible => fail Stuck { programs }
    }
  }
}

fn search(catalog: Catalog, edit finder: MoveFinder, programs: [ProgramId], pass: Pass) -> Outcome {
  packing = Packing(catalog, programs)
  var visits = Map<Packed, Visit>(), queue = Heap<Candidate>(), was_cut_short = false
  visits[packing.installed()] = Visit { cost: Cost {}, parent: none }
  at_first = releases_ahead(catalog, packing.unpack(packing.installed()))
  queue.push(Candidate { priority: Cost {}, ahead: at_first, position: 0 }, comes_first)

  while queue.pop(comes_first) is some(current) {
    if replace(edit visits.value_at(current.position).is_expanded, true) { continue }
    so_far = visits.value_at(current.position).cost
    if current.ahead == 0 {
      return :found(route_to(current.position, visits, packing), so_far.stops)
    }

    finder.stand_at(packing.unpack(visits.key_at(current.position)))
    choices = pass.choices(edit finder)
    if choices.was_cut_short { was_cut_short = true }
    for move in choices.moves {
      finished = move.releases.count(release => catalog.is_wanted(release))
      cost = pass.counted(so_far.after(move, finished)) else continue

      var packed = copy visits.key_at(current.position)
      for release in move.releases {
        packing.set(edit packed, catalog.program_of[release], release)
      }

      known = visits.position(packed)
      if known is some(position) and visits.value_at(position).cost <= cost { continue }

      combination = packing.unpack(packed)
      priority = pass.priority(cost, combination) else continue
      position = known else visits.size
      visits.put(packed, Visit { cost, parent: current.position })
      ahead = releases_ahead(catalog, combination)
      queue.push(Candidate { priority, ahead, position }, comes_first)
    }
  }

  if was_cut_short { :needs_larger_groups } else { :impossible }
}

fn Pass.choices(self, edit finder: MoveFinder) -> Choices {
  match self {
    :least_stops(max_group, _) => {
      move = finder.harmless_move() else return finder.find_fewer(max_group)
      Choices { moves: [move] }
    }
    :best_with(stops, _) => finder.find(stops.first() else 1)
  }
}

// Returns the part of a cost that the pass counts, or none if the pass has no use for the route.
fn Pass.counted(self, cost: Cost) -> Cost? {
  match self {
    :least_stops(_, _) => Cost { stops: cost.stops }
    :best_with(stops, _) => if is_part_of(cost.stops, stops) { cost } else { none }
  }
}

// Returns the least that a whole route could cost, if it reaches the combination at this cost. It's
// none if the stops that are left aren't enough.
fn Pass.priority(self, cost: Cost, combination: [ReleaseId]) -> Cost? {
  if self is :least_stops(_, floor) and cost.stops < floor { return Cost { stops: copy floor } }
  :best_with(stops, outlook) = self else return cost
  toll = try outlook.least_toll(combination, places: stops.sum() - cost.stops.sum())
  Cost {
    stops,
    losses: cost.losses + toll.losses,
    bridges: cost.bridges + toll.bridges,
    one_way_steps: cost.one_way_steps + toll.one_way_steps,
    pauses: cost.pauses + toll.pauses,
  }
}

fn releases_ahead(catalog: Catalog, combination: [ReleaseId]) -> Int {
  combination.sum(release => catalog.wanted[catalog.program_of[release]] - release)
}

// Whether `part` can be made by leaving out some of `whole`.
fn is_part_of(part: Stops, whole: Stops) -> Bool {
  var matched = 0
  for size in whole {
    if part.get(matched) == size { matched += 1 }
  }

  matched == part.size
}

fn comes_first(a: Candidate, b: Candidate) -> Bool { a < b }

fn Cost.after(self, move: Move, finished: Int) -> Cost {
  size = move.releases.size
  var stops = copy @stops
  if size > 1 {
    stops.insert(stops.partition_point(other => other >= size), size)
  }

  Cost {
    stops,
    losses: @losses + move.losses,
    bridges: @bridges + size - finished,
    one_way_steps: @one_way_steps + Int(not move.is_reversible),
    pauses: @pauses + move.pauses,
  }
}

fn route_to(end: Int, visits: Map<Packed, Visit>, packing: Packing) -> Route {
  var route: Route = [], position = end
  while visits.value_at(position).parent is some(parent) {
    before = packing.unpack(visits.key_at(parent))
    var installed = List<ReleaseId>()
    for index, release in packing.unpack(visits.key_at(position)) {
      if release != before[index] { installed.push(release) }
    }

    route.push(installed)
    position = parent
  }

  route.reversed()
}
