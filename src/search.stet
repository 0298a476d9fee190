// Finds the cheapest route through the safe combinations, by Dijkstra's algorithm.
import ./catalog { Catalog, ProgramId, ReleaseId }
import ./constraints { Constraints }
import ./moves { Move, MoveFinder }
import ./packing { Packed, Packing }

// An earlier field outweighs all the later ones. Installing a wanted release is free, since every
// route has to.
data Cost { bridges: Int = 0, one_way_steps: Int = 0 }

Cost is Ordered

// The best way that's known to a combination. `parent` is a position in the map of visits.
data Visit { cost: Cost, parent: Int? }

// Of combinations that cost the same, the one with the least left to do comes first.
data Candidate { cost: Cost, unfinished: Int, position: Int }

Candidate is Ordered

// Returns the releases that each step installs. What's installed has to be safe.
pub fn find_route(catalog: Catalog) -> List<List<ReleaseId>>? {
  constraints = Constraints(catalog)
  var finder = MoveFinder(catalog, constraints)
  search(catalog, edit finder, List.filled_by(catalog.installed.size, program => program))
}

fn search(
  catalog: Catalog,
  edit finder: MoveFinder,
  programs: [ProgramId],
) -> List<List<ReleaseId>>? {
  packing = Packing(catalog, programs)
  var visits = Map<Packed, Visit>(), queue = Heap<Candidate>()
  visits[packing.installed()] = Visit { cost: Cost {}, parent: none }
  unfinished = programs.count(program => catalog.installed[program] != catalog.wanted[program])
  queue.push(Candidate { cost: Cost {}, unfinished, position: 0 }, comes_first)

  while queue.pop(comes_first) is some(current) {
    if current.cost != visits.value_at(current.position).cost { continue }  // It was beaten since.
    if current.unfinished == 0 { return route_to(current.position, visits, packing) }

    for move in finder.find(programs, packing.unpack(visits.key_at(current.position))) {
      var packed = copy visits.key_at(current.position)
      for release in move.releases {
        packing.set(edit packed, catalog.program_of[release], release)
      }

      finished =
        move.releases.count(release => release == catalog.wanted[catalog.program_of[release]])
      cost = current.cost.after(move, finished)

      known = visits.position(packed)
      if known is some(position) and visits.value_at(position).cost <= cost { continue }
      position = known else visits.size
      visits.put(packed, Visit { cost, parent: current.position })
      queue.push(
        Candidate { cost, unfinished: current.unfinished - finished, position },
        comes_first,
      )
    }
  }

  none
}

fn comes_first(a: Candidate, b: Candidate) -> Bool { a < b }

fn Cost.after(self, move: Move, finished: Int) -> Cost {
  Cost {
    bridges: @bridges + move.releases.size - finished,
    one_way_steps: @one_way_steps + Int(not move.is_reversible),
  }
}

fn route_to(end: Int, visits: Map<Packed, Visit>, packing: Packing) -> List<List<ReleaseId>> {
  var route = List<List<ReleaseId>>(), position = end
  while visits.value_at(position).parent is some(parent) {
    before = packing.unpack(visits.key_at(parent))
    var installed = List<ReleaseId>()
    for index, release in packing.unpack(visits.key_at(position)) {
      if release != before[index] { installed.push(release) }
    }

    route.push(installed)
    position = parent
  }

  route.reversed()
}
