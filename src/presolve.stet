// What can be settled before the search, to make it smaller.
import graph { UnionFind }
import ./catalog { Catalog, ProgramId, ReleaseId }
import ./constraints { Constraints }
import ./watching { Watching }

// Splits the programs into clusters that share no clause, watch or cover and hand no field over, so
// that each can be planned by itself.
pub fn clusters(
  catalog: Catalog,
  constraints: Constraints,
  watching: Watching,
) -> List<List<ProgramId>> {
  var linked = UnionFind.new()
  for clause in constraints.clauses {
    for release in clause {
      _ = linked.union(catalog.program_of[clause[0]], catalog.program_of[release])
    }
  }

  for release, heirs in constraints.heirs {
    for heir in heirs {
      _ = linked.union(catalog.program_of[release], catalog.program_of[heir])
    }
  }

  watching.each_link((one, other) => { _ = linked.union(one, other) })

  var members = Map<ProgramId, List<ProgramId>>()
  for program, root in linked.labels(catalog.installed.size) {
    members.get_or_insert(root, []).push(program)
  }

  members.values()
}

// Returns the programs that can't reach their wanted release, whatever the others do, because
// nothing would prepare a field that it carries over.
pub fn stranded_programs(catalog: Catalog, constraints: Constraints) -> List<ProgramId> {
  var stranded = List<ProgramId>()
  for program, installed in catalog.installed {
    var reachable: List<ReleaseId> = [installed]
    for release in installed + 1..=catalog.wanted[program] {
      could_start = constraints.prerequisites[release].all(writers => {
        writers.any(writer => catalog.program_of[writer] != program or reachable.has(writer))
      })

      if could_start { reachable.push(release) }
    }

    if not reachable.has(catalog.wanted[program]) { stranded.push(program) }
  }

  stranded
}

// Whether a route could always use the program's next release in place of this bridge, at no cost.
// That's so for most releases of a long history, which change nothing that's shared.
pub fn is_superseded(
  catalog: Catalog,
  constraints: Constraints,
  watching: Watching,
  release: ReleaseId,
) -> Bool {
  if catalog.is_wanted(release) or constraints.next_carries_differently(release) { return false }

  next = release + 1
  not watching.is_riskier(next, release)
    and constraints.clauses_with[release].all(clause => constraints.clauses[clause].has(next))
    and constraints.prerequisites[next].all(
      writers => constraints.prerequisites[release].has(writers)
    )
}
