// Finds the best route, a cluster of programs at a time, in the passes that passes.stet defines:
//
// 1. LeastStops finds which sizes of stop are needed, and with that how many covers can be kept.
// 2. BestRoute finds the best route that has just those stops.
//
// Those two take no notice of lasting totals, as most routes lose none. Where the route does:
//
// 3. LeastLosses finds how few losses there can be with those stops.
// 4. If that's fewer, BestRoute is run again, and now counts them. BestWithHiddenLosses takes its
//    place if the outlook doesn't foresee them all.
import ./a_star { Pass, Route }
import ./catalog { Catalog, ProgramId, ReleaseId }
import ./constraints { Constraints }
import ./costs { Stops }
import ./moves { MoveFinder }
import ./outlook { Outlook }
import ./passes { BestRoute, BestWithHiddenLosses, LeastLosses, LeastStops }
import ./presolve
import ./sites { Cover }
import ./watching { Watching }

// The best route that keeps the first so many covers. No route keeps the next one with them.
pub data Proposal { route: Route, covers_kept: Int }

// These programs can't all reach their wanted releases.
pub data Stuck { programs: List<ProgramId> }

// A cluster's programs, and their part of the route.
data Part { programs: List<ProgramId>, stops: Stops, route: Route }

// What's installed has to be safe. It only fails if there would be no route even without covers.
pub fn find_route(catalog: Catalog, covers: [Cover]) -> Proposal {
  with_totals = Constraints(catalog)
  without_totals = with_totals.without_totals()
  stranded = presolve.stranded_programs(catalog, without_totals)
  if not stranded.is_empty() { fail Stuck { programs: stranded } }

  (covers_kept, needed) = keep_most_covers(catalog, without_totals, covers)
  watching = Watching(catalog, covers[..covers_kept])
  outlook_without_totals = Outlook(catalog, without_totals, watching)
  var finder = MoveFinder(catalog, without_totals, watching), parts = List<Part>()
  for programs in presolve.clusters(catalog, without_totals, watching) {
    stops = stops_of(programs, needed)
    pass = BestRoute { stops, outlook: outlook_without_totals }
    parts.push(Part { programs, stops, route: route_by(pass, catalog, edit finder, programs) })
  }

  if parts.any(part => losses_on(part.route, catalog, with_totals) > 0) {
    save_totals(catalog, with_totals, watching, outlook_without_totals, edit parts)
  }

  Proposal { route: parts.flat_map(part => part.route), covers_kept }
}

// Plans again each part that could lose fewer totals. The rest are the best already.
fn save_totals(
  catalog: Catalog,
  with_totals: Constraints,
  watching: Watching,
  outlook_without_totals: Outlook,
  edit parts: List<Part>,
) {
  outlook_with_totals = Outlook(catalog, with_totals, watching)
  for_covers = Watching.for_covers(catalog, watching.covers)
  var finder_without_pauses = MoveFinder(catalog, with_totals, for_covers)
  var finder = MoveFinder(catalog, with_totals, watching)
  for edit part in parts {
    (programs, stops) = (part.programs, part.stops)
    below = losses_on(part.route, catalog, with_totals)
    if below == 0 { continue }
    fewer = LeastLosses { stops, below, outlook_with_totals }
    :found(_, least) =
      a_star.run(fewer, catalog, edit finder_without_pauses, programs) else continue

    losses = least.toll.losses
    at_first = programs.map(program => catalog.installed[program])
    foreseen = outlook_with_totals.least_toll(at_first, places: stops.sum())?.losses
    part.route = if foreseen == losses {
      route_by(BestRoute { stops, outlook: outlook_with_totals }, catalog, edit finder, programs)
    } else {
      pass = BestWithHiddenLosses { stops, losses, outlook_with_totals, outlook_without_totals }
      route_by(pass, catalog, edit finder, programs)
    }
  }
}

fn losses_on(route: Route, catalog: Catalog, with_totals: Constraints) -> Int {
  var running = Map<ProgramId, ReleaseId>(), losses = 0
  for step in route {
    for release in step {
      program = catalog.program_of[release]
      losses += with_totals.losses(running.get(program) else catalog.installed[program], step)
      running[program] = release
    }
  }

  losses
}

fn route_by(
  pass: any Pass,
  catalog: Catalog,
  edit finder: MoveFinder,
  programs: [ProgramId],
) -> Route {
  :found(route, _) = a_star.run(pass, catalog, edit finder, programs) else {
    panic("an earlier pass found a route with these stops and losses")
  }

  route
}

// Returns how many of the first covers a route can keep, and the stops that it then needs. It tries
// them all, and then bisects.
fn keep_most_covers(
  catalog: Catalog,
  without_totals: Constraints,
  covers: [Cover],
) -> (Int, List<Stops>) {
  var kept = 0
  var needed =
    needed_stops(catalog, without_totals, [], List.filled(catalog.installed.size, Stops()))
  var at_most = covers.find_where(cover => {
    cover.programs.all(program => catalog.releases[catalog.installed[program]].is_empty())
  }) else covers.size

  var count = at_most
  while kept < at_most {
    {
      needed = needed_stops(catalog, without_totals, covers[..count], needed)
      kept = count
    } catch Stuck { .. } {
      at_most = count - 1
    }

    count = (kept + at_most + 1) / 2
  }

  (kept, needed)
}

// Returns the stops that each cluster needs, under its first program. Pauses have no say in those,
// so these clusters may be parts of BestRoute's. `floors` is the answer for fewer covers.
fn needed_stops(
  catalog: Catalog,
  without_totals: Constraints,
  covers: [Cover],
  floors: [Stops],
) -> List<Stops> {
  watching = Watching.for_covers(catalog, covers)
  var finder = MoveFinder(catalog, without_totals, watching)
  var needed = List.filled(catalog.installed.size, Stops())
  for programs in presolve.clusters(catalog, without_totals, watching) {
    needed[programs[0]] = least_stops(catalog, edit finder, programs, stops_of(programs, floors))
  }

  needed
}

fn stops_of(programs: [ProgramId], needed: [Stops]) -> Stops {
  programs.flat_map(program => needed[program]).sorted().reversed()
}

fn least_stops(
  catalog: Catalog,
  edit finder: MoveFinder,
  programs: [ProgramId],
  floor: Stops,
) -> Stops {
  var max_group = floor.first() else 1
  loop {
    match a_star.run(LeastStops { max_group, floor }, catalog, edit finder, programs) {
      :found(_, cost) => return cost.stops
      :needs_larger_groups => max_group += 1
      :impossible => fail Stuck { programs }
    }
  }
}
