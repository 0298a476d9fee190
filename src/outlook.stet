// Says what a combination has still to cost, at the least. Without that, the search would try every
// way of doing with fewer bridges before it installed the ones that are plainly needed.
import ./catalog { Catalog, ProgramId, ReleaseId }
import ./constraints { ClauseId, Constraints }
import ./costs { Toll }
import ./foresight
import ./watching { Watching }

pub type Outlook {
  watching: read Watching,
  // For each release, the least that its program pays from there if it's never in a stop. It's none
  // if the program has to be in one.
  tolls: List<Toll?>,
}

pub fn Outlook.new(catalog: Catalog, constraints: Constraints, watching: Watching) -> Outlook {
  var tolls: List<Toll?> = List.filled(catalog.releases.size, none)
  for program, wanted in catalog.wanted {
    clauses = pair_clauses_of(catalog, constraints, program)
    tolls[wanted] = Toll {}
    for from in reverse catalog.installed[program]..wanted {
      for to in reverse from + 1..wanted + 1 {
        rest = tolls[to] else continue
        toll = rest.plus(Toll {
          losses: constraints.losses(from, [to]),
          bridges: Int(to != wanted),
          one_way_steps: Int(not prepares(constraints, to, from)),
        })

        if tolls[from] is some(least) and least <= toll { continue }
        if prepares(constraints, from, to) and partners_can_stay(clauses, from, to) {
          tolls[from] = toll
        }
      }
    }
  }

  Outlook { watching, tolls }
}

// No route from the combination pays less, if its stops have only so many places among them.
// Returns none if that's too few for the programs that have to be in one.
pub fn Outlook.least_toll(self, combination: [ReleaseId], places: Int) -> Toll? {
  var (tolls, for_covers) = @tolls_of(combination)
  spare = places - (combination.size - tolls.size)
  if spare < 0 { return none }

  // A program that's in a stop might pay nothing, so the spare places go to those that pay most.
  tolls.sort()
  var least = Toll { bridges: for_covers }
  for toll in tolls.first_items(max(tolls.size - spare, 0)) { least = least.plus(toll) }
  least
}

// Returns the toll of each program that needn't be in a stop, and the bridges that the covers add.
fn Outlook.tolls_of(self, combination: [ReleaseId]) -> (List<Toll>, Int) {
  if not @watching.counts_pauses and @watching.covers.is_empty() {
    return (combination.filter_map(release => @tolls[release]), 0)
  }

  // A program that pays anything may take any bridge, since that might also lower its toll.
  forecast = foresight.forecast(@watching, combination, release => @tolls[release] == Toll {})
  var tolls = List<Toll>()
  for position, release in combination {
    toll = @tolls[release] else continue
    tolls.push(Toll { ..toll, pauses: (toll.bridges + 1) * forecast.pauses[position] })
  }

  (tolls, forecast.bridges)
}

// Whether `outgoing` writes all that `incoming` carries over. No program that's left running can,
// since it would collide with `incoming`.
fn prepares(constraints: Constraints, outgoing: ReleaseId, incoming: ReleaseId) -> Bool {
  constraints.prerequisites[incoming].all(writers => writers.has(outgoing))
}

// A clause of one program's releases, and those of at most one partner. Leaving out the clauses of
// more programs can only make a toll lower.
data PairClause { own: List<ReleaseId>, partner: ProgramId?, theirs: List<ReleaseId> }

fn pair_clauses_of(
  catalog: Catalog,
  constraints: Constraints,
  program: ProgramId,
) -> List<PairClause> {
  var ids = Set<ClauseId>()
  for release in catalog.installed[program]..=catalog.wanted[program] {
    ids.extend(constraints.clauses_with[release])
  }

  ids.filter_map(id => {
    clause = constraints.clauses[id]
    theirs = clause.filter(release => catalog.program_of[release] != program)
    partner = theirs.first().map(release => catalog.program_of[release])
    if theirs.any(release => catalog.program_of[release] != partner) { return none }
    PairClause {
      own: clause.filter(release => catalog.program_of[release] == program),
      partner,
      theirs,
    }
  })
}

// Whether each partner has a release that could be left running while `from` gives way to `to`.
fn partners_can_stay(clauses: [PairClause], from: ReleaseId, to: ReleaseId) -> Bool {
  var fitting = Map<ProgramId, List<ReleaseId>>()
  for clause in clauses {
    if clause.own.has(from) and clause.own.has(to) { continue }
    partner = clause.partner else return false
    edit releases = fitting.get_or_insert(partner, clause.theirs)
    releases.retain(release => clause.theirs.has(release))
    if releases.is_empty() { return false }
  }

  true
}
