// Finds the cheapest route through the safe combinations, by A* search.
//
// It takes two passes. The first only finds out which sizes of stop are needed, so it can install
// any harmless bridge without trying to do without. The second finds the best route that has just
// those stops, so it needn't exhaust the routes that have fewer.
//
// Neither takes any notice of lasting totals, as most routes lose none. Where the route does, two
// more passes do the same for losses: one finds how few there can be, and one the best such route.
import ./catalog { Catalog, ProgramId, ReleaseId }
import ./constraints { Constraints }
import ./costs { Cost, Stops, Toll, is_part_of }
import ./moves { Choices, MoveFinder }
import ./outlook { Outlook }
import ./packing { Packed, Packing }
import ./presolve
import ./sites { Cover }
import ./watching { Watching }

// The releases that each step installs.
pub type Route = List<List<ReleaseId>>

// The best route that keeps the first so many covers. No route keeps the next one with them.
pub data Proposal { route: Route, covers_kept: Int }

// These programs can't all reach their wanted releases.
pub data Stuck { programs: List<ProgramId> }

type Pass =
  // The `floor` is what's needed with fewer covers, so no route can do better.
  | least_stops(max_group: Int, floor: read Stops)
  | best_with(Stops, read Outlook)
  | least_losses(Stops, below: Int, outlook: read Outlook)
  // For when there have to be more losses than the outlook foresees. It can't tell which bridges
  // those will save, so until they've come we go by the `blind` one, which takes no notice of them.
  | best_with_losses(Stops, losses: Int, outlook: read Outlook, blind: read Outlook)

// A cluster's programs, and their part of the route.
data Part { programs: List<ProgramId>, stops: Stops, route: Route }

// The best way that's known to a combination. `parent` is a position in the map of visits.
data Visit { cost: Cost, parent: Int?, is_expanded: Bool = false }

// Of combinations with the same priority, the one with the fewest releases ahead comes first.
data Candidate { priority: Cost, ahead: Int, position: Int }

Candidate is Ordered

type Outcome = found(Route, Cost) | needs_larger_groups | impossible

// What's installed has to be safe. It only fails if there would be no route even without covers.
pub fn find_route(catalog: Catalog, covers: [Cover]) -> Proposal {
  with_totals = Constraints(catalog)
  constraints = with_totals.without_totals()
  stranded = presolve.stranded_programs(catalog, constraints)
  if not stranded.is_empty() { fail Stuck { programs: stranded } }

  (covers_kept, needed) = keep_most_covers(catalog, constraints, covers)
  watching = Watching(catalog, covers[..covers_kept])
  outlook = Outlook(catalog, constraints, watching)
  var finder = MoveFinder(catalog, constraints, watching), parts = List<Part>()
  for programs in presolve.clusters(catalog, constraints, watching) {
    stops = stops_of(programs, needed)
    route = best_route(catalog, edit finder, programs, :best_with(stops, outlook))
    parts.push(Part { programs, stops, route })
  }

  if parts.any(part => losses_on(part.route, catalog, with_totals) > 0) {
    save_totals(catalog, with_totals, watching, outlook, edit parts)
  }

  Proposal { route: parts.flat_map(part => part.route), covers_kept }
}

// Plans again each part that could lose fewer totals. The rest are the best already.
fn save_totals(
  catalog: Catalog,
  constraints: Constraints,
  watching: Watching,
  blind: Outlook,
  edit parts: List<Part>,
) {
  outlook = Outlook(catalog, constraints, watching)
  for_covers = Watching.for_covers(catalog, watching.covers)
  var scout = MoveFinder(catalog, constraints, for_covers)
  var finder = MoveFinder(catalog, constraints, watching)
  for edit part in parts {
    (programs, stops) = (part.programs, part.stops)
    below = losses_on(part.route, catalog, constraints)
    if below == 0 { continue }
    :found(_, least) =
      search(catalog, edit scout, programs, :least_losses(stops, below, outlook)) else continue

    at_first = programs.map(program => catalog.installed[program])
    pass: Pass = if outlook.least_toll(at_first, places: stops.sum())?.losses == least.toll.losses {
      :best_with(stops, outlook)
    } else {
      :best_with_losses(stops, least.toll.losses, outlook, blind)
    }

    part.route = best_route(catalog, edit finder, programs, pass)
  }
}

fn losses_on(route: Route, catalog: Catalog, constraints: Constraints) -> Int {
  var running = Map<ProgramId, ReleaseId>(), losses = 0
  for step in route {
    for release in step {
      program = catalog.program_of[release]
      losses += constraints.losses(running.get(program) else catalog.installed[program], step)
      running[program] = release
    }
  }

  losses
}

fn best_route(
  catalog: Catalog,
  edit finder: MoveFinder,
  programs: [ProgramId],
  pass: Pass,
) -> Route {
  :found(route, _) = search(catalog, edit finder, programs, pass) else {
    panic("an earlier pass found a route with these stops and losses")
  }

  route
}

// Returns how many of the first covers a route can keep, and the stops that it then needs. It tries
// them all, and then bisects.
fn keep_most_covers(
  catalog: Catalog,
  constraints: Constraints,
  covers: [Cover],
) -> (Int, List<Stops>) {
  var kept = 0
  var needed = needed_stops(catalog, constraints, [], List.filled(catalog.installed.size, Stops()))
  var at_most = covers.find_where(cover => {
    cover.programs.all(program => catalog.releases[catalog.installed[program]].is_empty())
  }) else covers.size

  var count = at_most
  while kept < at_most {
    {
      needed = needed_stops(catalog, constraints, covers[..count], needed)
      kept = count
    } catch Stuck { .. } {
      at_most = count - 1
    }

    count = (kept + at_most + 1) / 2
  }

  (kept, needed)
}

// Returns the stops that each cluster needs, under its first program. Pauses have no say in those,
// so these clusters may be parts of the second pass's. `floors` is the answer for fewer covers.
fn needed_stops(
  catalog: Catalog,
  constraints: Constraints,
  covers: [Cover],
  floors: [Stops],
) -> List<Stops> {
  watching = Watching.for_covers(catalog, covers)
  var finder = MoveFinder(catalog, constraints, watching)
  var needed = List.filled(catalog.installed.size, Stops())
  for programs in presolve.clusters(catalog, constraints, watching) {
    needed[programs[0]] = least_stops(catalog, edit finder, programs, stops_of(programs, floors))
  }

  needed
}

fn stops_of(programs: [ProgramId], needed: [Stops]) -> Stops {
  programs.flat_map(program => needed[program]).sorted().reversed()
}

fn least_stops(
  catalog: Catalog,
  edit finder: MoveFinder,
  programs: [ProgramId],
  floor: Stops,
) -> Stops {
  var max_group = floor.first() else 1
  loop {
    match search(catalog, edit finder, programs, :least_stops(max_group, floor)) {
      :found(_, cost) => return cost.stops
      :needs_larger_groups => max_group += 1
      :impossible => fail Stuck { programs }
    }
  }
}

fn search(catalog: Catalog, edit finder: MoveFinder, programs: [ProgramId], pass: Pass) -> Outcome {
  packing = Packing(catalog, programs)
  var visits = Map<Packed, Visit>(), queue = Heap<Candidate>(), was_cut_short = false
  visits[packing.installed()] = Visit { cost: Cost {}, parent: none }
  at_first = releases_ahead(catalog, packing.unpack(packing.installed()))
  queue.push(Candidate { priority: Cost {}, ahead: at_first, position: 0 }, comes_first)

  while queue.pop(comes_first) is some(current) {
    if replace(edit visits.value_at(current.position).is_expanded, true) { continue }
    so_far = visits.value_at(current.position).cost
    if current.ahead == 0 {
      return :found(route_to(current.position, visits, packing), so_far)
    }

    finder.stand_at(packing.unpack(visits.key_at(current.position)))
    choices = pass.choices(edit finder)
    if choices.was_cut_short { was_cut_short = true }
    for move in choices.moves {
      cost = pass.counted(so_far.with_step(move.releases.size, move.toll)) else continue

      var packed = copy visits.key_at(current.position)
      for release in move.releases {
        packing.set(edit packed, catalog.program_of[release], release)
      }

      known = visits.position(packed)
      if known is some(position) and visits.value_at(position).cost <= cost { continue }

      combination = packing.unpack(packed)
      priority = pass.priority(cost, combination) else continue
      position = known else visits.size
      visits.put(packed, Visit { cost, parent: current.position })
      ahead = releases_ahead(catalog, combination)
      queue.push(Candidate { priority, ahead, position }, comes_first)
    }
  }

  if was_cut_short { :needs_larger_groups } else { :impossible }
}

fn Pass.choices(self, edit finder: MoveFinder) -> Choices {
  if self is :least_stops(_, _) | :least_losses(_, _, _) and finder.harmless_move() is some(move) {
    return Choices { moves: [move] }
  }

  match self {
    :least_stops(max_group, _) => finder.find_fewer(max_group)
    :best_with(stops, _) => finder.find(stops.first() else 1)
    :least_losses(stops, _, _) | :best_with_losses(stops, _, _, _) =>
      finder.find_fewer(stops.first() else 1)
  }
}

// Returns the part of a cost that the pass counts, or none if the pass has no use for the route.
fn Pass.counted(self, cost: Cost) -> Cost? {
  match self {
    :least_stops(_, _) => Cost { stops: cost.stops }
    :least_losses(stops, _, _) if is_part_of(cost.stops, stops) => Cost {
      stops: cost.stops,
      toll: Toll { losses: cost.toll.losses },
    }
    :best_with(stops, _) | :best_with_losses(stops, _, _, _) if is_part_of(cost.stops, stops) =>
      cost
    else => none
  }
}

// Returns the least that a whole route could cost, if it reaches the combination at this cost. It's
// none if the stops that are left aren't enough, or it would have too many losses.
fn Pass.priority(self, cost: Cost, combination: [ReleaseId]) -> Cost? {
  match self {
    :least_stops(_, floor) => if cost.stops < floor { Cost { stops: copy floor } } else { cost }
    :best_with(stops, outlook) => at_the_end(cost, combination, stops, outlook)
    :least_losses(stops, below, outlook) => {
      least = try at_the_end(cost, combination, stops, outlook)
      if least.toll.losses < below {
        Cost { stops, toll: Toll { losses: least.toll.losses } }
      } else {
        none
      }
    }
    :best_with_losses(stops, losses, outlook, blind) => {
      least = try at_the_end(cost, combination, stops, outlook)
      if least.toll.losses > losses { return none }
      if least.toll.losses == losses { return least }
      Cost {
        stops,
        toll: Toll { ..(try at_the_end(cost, combination, stops, blind)).toll, losses },
      }
    }
  }
}

// Returns the least that this cost grows to from the combination, on a route with these stops.
fn at_the_end(cost: Cost, combination: [ReleaseId], stops: Stops, outlook: Outlook) -> Cost? {
  ahead = try outlook.least_toll(combination, places: stops.sum() - cost.stops.sum())
  Cost { stops, toll: cost.toll.plus(ahead) }
}

fn releases_ahead(catalog: Catalog, combination: [ReleaseId]) -> Int {
  combination.sum(release => catalog.wanted[catalog.program_of[release]] - release)
}

fn comes_first(a: Candidate, b: Candidate) -> Bool { a < b }

fn route_to(end: Int, visits: Map<Packed, Visit>, packing: Packing) -> Route {
  var route: Route = [], position = end
  while visits.value_at(position).parent is some(parent) {
    before = packing.unpack(visits.key_at(parent))
    var installed = List<ReleaseId>()
    for index, release in packing.unpack(visits.key_at(position)) {
      if release != before[index] { installed.push(release) }
    }

    route.push(installed)
    position = parent
  }

  route.reversed()
}
