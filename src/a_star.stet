// Finds the cheapest route through a cluster's safe combinations, by A* search. What it tries, and
// what counts as cheap, are up to the pass.
import ./catalog { Catalog, ProgramId, ReleaseId }
import ./costs { Cost }
import ./moves { Choices, MoveFinder }
import ./packing { Packed, Packing }

pub trait Pass {
  // Returns the moves to try from where the finder stands.
  choices(self, edit finder: MoveFinder) -> Choices

  // Returns the part of a cost that the pass counts, or none if the pass has no use for the route.
  counted(self, cost: Cost) -> Cost?

  // Returns the least that a whole route could cost, if it reaches the combination at this cost.
  // It's none if no such route would do.
  priority(self, cost: Cost, combination: [ReleaseId]) -> Cost?
}

// The releases that each step installs.
pub type Route = List<List<ReleaseId>>

pub type Outcome = found(Route, Cost) | needs_larger_groups | impossible

// The best way that's known to a combination. `parent` is a position in the map of visits.
data Visit { cost: Cost, parent: Int?, is_expanded: Bool = false }

// Of combinations with the same priority, the one with the fewest releases ahead comes first.
data Candidate { priority: Cost, ahead: Int, position: Int }

Candidate is Ordered

pub fn run(
  pass: any Pass,
  catalog: Catalog,
  edit finder: MoveFinder,
  programs: [ProgramId],
) -> Outcome {
  packing = Packing(catalog, programs)
  var visits = Map<Packed, Visit>(), queue = Heap<Candidate>(), was_cut_short = false
  visits[packing.installed()] = Visit { cost: Cost {}, parent: none }
  at_first = releases_ahead(catalog, packing.unpack(packing.installed()))
  queue.push(Candidate { priority: Cost {}, ahead: at_first, position: 0 }, comes_first)

  while queue.pop(comes_first) is some(current) {
    if replace(edit visits.value_at(current.position).is_expanded, true) { continue }
    so_far = visits.value_at(current.position).cost
    if current.ahead == 0 {
      return :found(route_to(current.position, visits, packing), so_far)
    }

    finder.stand_at(packing.unpack(visits.key_at(current.position)))
    choices = pass.choices(edit finder)
    if choices.was_cut_short { was_cut_short = true }
    for move in choices.moves {
      cost = pass.counted(so_far.with_step(move.releases.size, move.toll)) else continue

      var packed = copy visits.key_at(current.position)
      for release in move.releases {
        packing.set(edit packed, catalog.program_of[release], release)
      }

      known = visits.position(packed)
      if known is some(position) and visits.value_at(position).cost <= cost { continue }

      combination = packing.unpack(packed)
      priority = pass.priority(cost, combination) else continue
      position = known else visits.size
      visits.put(packed, Visit { cost, parent: current.position })
      ahead = releases_ahead(catalog, combination)
      queue.push(Candidate { priority, ahead, position }, comes_first)
    }
  }

  if was_cut_short { :needs_larger_groups } else { :impossible }
}

fn releases_ahead(catalog: Catalog, combination: [ReleaseId]) -> Int {
  combination.sum(release => catalog.wanted[catalog.program_of[release]] - release)
}

fn comes_first(a: Candidate, b: Candidate) -> Bool { a < b }

fn route_to(end: Int, visits: Map<Packed, Visit>, packing: Packing) -> Route {
  var route: Route = [], position = end
  while visits.value_at(position).parent is some(parent) {
    before = packing.unpack(visits.key_at(parent))
    var installed = List<ReleaseId>()
    for index, release in packing.unpack(visits.key_at(position)) {
      if release != before[index] { installed.push(release) }
    }

    route.push(installed)
    position = parent
  }

  route.reversed()
}
