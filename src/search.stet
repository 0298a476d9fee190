// Finds the cheapest route through the safe combinations, by Dijkstra's algorithm.
import ./catalog { Catalog, ProgramId, ReleaseId }
import ./constraints { Constraints }
import ./moves { Move, MoveFinder }
import ./packing { Packed, Packing }

// The releases that each step installs.
pub type Route = List<List<ReleaseId>>

// An earlier field outweighs all the later ones. `stops` has the size of each group that stops
// together, largest first, so any number of small stops beats a larger one. Installing a wanted
// release is free, since every route has to.
data Cost { stops: List<Int> = [], bridges: Int = 0, one_way_steps: Int = 0 }

Cost is Ordered

// The best way that's known to a combination. `parent` is a position in the map of visits.
data Visit { cost: Cost, parent: Int? }

// Of combinations that cost the same, the one with the least left to do comes first.
data Candidate { cost: Cost, unfinished: Int, position: Int }

Candidate is Ordered

// These programs can't all reach their wanted releases.
pub data Stuck { programs: List<ProgramId> }

type Outcome = found(Route) | needs_larger_groups | impossible

// What's installed has to be safe.
pub fn find_route(catalog: Catalog) -> Route {
  constraints = Constraints(catalog)
  var finder = MoveFinder(catalog, constraints), max_group = 1
  programs = List.filled_by(catalog.installed.size, program => program)
  loop {
    match search(catalog, edit finder, programs, max_group) {
      :found(route) => return route
      :needs_larger_groups => max_group += 1
      :impossible => fail Stuck { programs }
    }
  }
}

fn search(
  catalog: Catalog,
  edit finder: MoveFinder,
  programs: [ProgramId],
  max_group: Int,
) -> Outcome {
  packing = Packing(catalog, programs)
  var visits = Map<Packed, Visit>(), queue = Heap<Candidate>(), was_cut_short = false
  visits[packing.installed()] = Visit { cost: Cost {}, parent: none }
  unfinished = programs.count(program => catalog.installed[program] != catalog.wanted[program])
  queue.push(Candidate { cost: Cost {}, unfinished, position: 0 }, comes_first)

  while queue.pop(comes_first) is some(current) {
    if current.cost != visits.value_at(current.position).cost { continue }  // It was beaten since.
    if current.unfinished == 0 { return :found(route_to(current.position, visits, packing)) }

    choices = finder.find(packing.unpack(visits.key_at(current.position)), max_group)
    if choices.was_cut_short { was_cut_short = true }
    for move in choices.moves {
      var packed = copy visits.key_at(current.position)
      for release in move.releases {
        packing.set(edit packed, catalog.program_of[release], release)
      }

      finished = move.releases.count(release => catalog.is_wanted(release))
      cost = current.cost.after(move, finished)

      known = visits.position(packed)
      if known is some(position) and visits.value_at(position).cost <= cost { continue }
      position = known else visits.size
      visits.put(packed, Visit { cost, parent: current.position })
      queue.push(
        Candidate { cost, unfinished: current.unfinished - finished, position },
        comes_first,
      )
    }
  }

  if was_cut_short { :needs_larger_groups } else { :impossible }
}

fn comes_first(a: Candidate, b: Candidate) -> Bool { a < b }

fn Cost.after(self, move: Move, finished: Int) -> Cost {
  size = move.releases.size
  var stops = copy @stops
  if size > 1 {
    stops.insert(stops.partition_point(other => other >= size), size)
  }

  Cost {
    stops,
    bridges: @bridges + size - finished,
    one_way_steps: @one_way_steps + Int(not move.is_reversible),
  }
}

fn route_to(end: Int, visits: Map<Packed, Visit>, packing: Packing) -> Route {
  var route: Route = [], position = end
  while visits.value_at(position).parent is some(parent) {
    before = packing.unpack(visits.key_at(parent))
    var installed = List<ReleaseId>()
    for index, release in packing.unpack(visits.key_at(position)) {
      if release != before[index] { installed.push(release) }
    }

    route.push(installed)
    position = parent
  }

  route.reversed()
}
