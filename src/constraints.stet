// Boils a site's fields down to a few short lists of releases, so that the search never has to look
// at a field.
import ./catalog { Catalog, ProgramId, ReleaseId, Usage }

// At least one of these releases has to be running. They're in ascending order.
pub type Clause = List<ReleaseId>

pub type ClauseId = Int

pub type Constraints {
  // A mixture is safe exactly if it meets all of these.
  pub readonly clauses: List<Clause>,
  // For each release, the clauses that it's in.
  pub readonly clauses_with: List<List<ClauseId>>,
  // For each release, the clauses that have to be met just before it starts. Each lists the writers
  // of a field that it carries over.
  pub readonly prerequisites: List<List<Clause>>,
  // For each release, the releases of other programs that carry over a field that it writes.
  pub readonly heirs: List<List<ReleaseId>>,
  // For each release, whether it writes a field that's carried over, and the next one doesn't.
  ends_a_carry: List<Bool>,
  // For each release, the lifelines that it's in. A mixture that doesn't meet one may be safe, but
  // no route goes on from it, since a field that a wanted release carries over is gone for good.
  pub readonly lifelines: List<List<Clause>>,
  // For each release, the lasting totals that it carries over, as positions in `carried_fields`.
  totals: List<Set<Int>>,
}

// A field that some releases carry over. Those are its carriers.
data CarriedField { usage: read Usage, carriers: List<ReleaseId> }

pub fn Constraints.new(catalog: Catalog) -> Constraints {
  clauses = safety_clauses(catalog)
  carried = carried_fields(catalog)
  Constraints {
    clauses_with: clauses_by_release(catalog, clauses),
    clauses,
    prerequisites: prerequisites_by_release(catalog, carried),
    heirs: heirs_by_release(catalog, carried),
    ends_a_carry: carry_ends_by_release(catalog, carried),
    lifelines: lifelines_by_release(catalog, carried),
    totals: totals_by_release(catalog, carried),
  }
}

// Returns the same constraints, for a search that takes no notice of losses.
pub fn Constraints.without_totals(self) -> Constraints {
  Constraints { ..self, totals: @totals.map(_ => Set<Int>()) }
}

// Returns how many of its lasting totals a release loses, in a step that installs these releases.
// No program that's left running can carry them over, since it would have collided with it.
pub fn Constraints.losses(self, outgoing: ReleaseId, incoming: [ReleaseId]) -> Int {
  @totals[outgoing].count(total => not incoming.any(release => @totals[release].has(total)))
}

// Whether running the next release in place of this one could leave a carried field unwritten, or
// lose a total. Even one more total could be lost, by a later bridge that starts it afresh.
pub fn Constraints.next_carries_differently(self, release: ReleaseId) -> Bool {
  @ends_a_carry[release] or @totals[release] != @totals[release + 1]
}

fn carried_fields(catalog: Catalog) -> List<CarriedField> {
  var carried = List<CarriedField>()
  for usage in catalog.usages {
    carriers = usage.writers.filter(writer => usage.readers.has(writer))
    if not carriers.is_empty() { carried.push(CarriedField { usage, carriers }) }
  }

  carried
}

fn CarriedField.has_installed_carrier(self, catalog: Catalog) -> Bool {
  @carriers.any(carrier => carrier == catalog.installed[catalog.program_of[carrier]])
}

fn CarriedField.has_wanted_carrier(self, catalog: Catalog) -> Bool {
  @carriers.any(carrier => catalog.is_wanted(carrier))
}

fn clauses_by_release(catalog: Catalog, clauses: [Clause]) -> List<List<ClauseId>> {
  var clauses_with = catalog.releases.map(_ => List<ClauseId>())
  for id, clause in clauses {
    for release in clause { clauses_with[release].push(id) }
  }

  clauses_with
}

fn prerequisites_by_release(catalog: Catalog, carried: [CarriedField]) -> List<List<Clause>> {
  var prerequisites = catalog.releases.map(_ => List<Clause>())
  for field in carried {
    for carrier in field.carriers { prerequisites[carrier].push_unique(field.usage.writers) }
  }

  prerequisites
}

fn heirs_by_release(catalog: Catalog, carried: [CarriedField]) -> List<List<ReleaseId>> {
  var heirs = catalog.releases.map(_ => List<ReleaseId>())
  for field in carried {
    catalog.each_pair(field.usage.writers, field.carriers, (writer, heir) => {
      heirs[writer].push_unique(heir)
    })
  }

  heirs
}

fn carry_ends_by_release(catalog: Catalog, carried: [CarriedField]) -> List<Bool> {
  var ends_a_carry = List.filled(catalog.releases.size, false)
  for field in carried {
    for writer in field.usage.writers {
      if not field.usage.writers.has(writer + 1) { ends_a_carry[writer] = true }
    }
  }

  ends_a_carry
}

fn totals_by_release(catalog: Catalog, carried: [CarriedField]) -> List<Set<Int>> {
  var totals = catalog.releases.map(_ => Set<Int>())
  for position, field in carried {
    if not field.has_installed_carrier(catalog) or not field.has_wanted_carrier(catalog) {
      continue
    }

    for carrier in field.carriers { totals[carrier].add(position) }
  }

  totals
}

fn lifelines_by_release(catalog: Catalog, carried: [CarriedField]) -> List<List<Clause>> {
  var lifelines = catalog.releases.map(_ => List<Clause>())
  for field in carried {
    if not field.has_wanted_carrier(catalog) { continue }
    lifeline = lifeline_of(catalog, field.usage)
    if is_always_met(catalog, lifeline) { continue }
    for release in lifeline { lifelines[release].push_unique(lifeline) }
  }

  lifelines
}

// Either the field has a writer, or a release that starts it afresh is still to come.
fn lifeline_of(catalog: Catalog, usage: Usage) -> Clause {
  var releases = copy usage.writers
  for writer in usage.writers {
    if usage.readers.has(writer) { continue }
    for earlier in catalog.installed[catalog.program_of[writer]]..writer { releases.push(earlier) }
  }

  clause_of(releases)
}

// Fields mostly change together, so many of them give the same clause, which is only kept once.
fn safety_clauses(catalog: Catalog) -> List<Clause> {
  var clauses = Set<Clause>()
  for usage in catalog.usages {
    // Either the program is at a release that doesn't read the field, or the field has a writer.
    for readers in usage.readers.chunks_by(reader => catalog.program_of[reader]) {
      clauses.add(clause_of(alternatives(catalog, readers) + copy usage.writers))
    }
  }

  // Of two programs whose fields share a byte, one is at a release that doesn't write its field.
  // Releases that are alike have to get the same clauses, or the search can't skip any of them.
  catalog.each_overlap((first, second) => {
    for ours in first.writers.chunks_by(writer => catalog.program_of[writer]) {
      for theirs in second.writers.chunks_by(writer => catalog.program_of[writer]) {
        if catalog.program_of[ours[0]] == catalog.program_of[theirs[0]] { continue }
        clauses.add(clause_of(alternatives(catalog, ours) + alternatives(catalog, theirs)))
      }
    }
  })

  clauses.keys().filter(clause => not is_always_met(catalog, clause))
}

// Given some releases of one program, returns the rest of them.
fn alternatives(catalog: Catalog, releases: [ReleaseId]) -> List<ReleaseId> {
  program = catalog.program_of[releases[0]]
  var others = List<ReleaseId>()
  for release in catalog.installed[program]..=catalog.wanted[program] {
    if not releases.has(release) { others.push(release) }
  }

  others
}

fn clause_of(take releases: List<ReleaseId>) -> Clause {
  releases.sort()
  releases.dedup()
  releases
}

fn is_always_met(catalog: Catalog, clause: Clause) -> Bool {
  for position, release in clause {
    is_first = release == catalog.installed[catalog.program_of[release]]
    if is_first and has_all_later(catalog, clause, position) { return true }
  }

  false
}

// Whether the release at this position is followed by all of its program's later releases. Once it
// is running, the clause is then met for good.
pub fn has_all_later(catalog: Catalog, clause: [ReleaseId], position: Int) -> Bool {
  last = catalog.wanted[catalog.program_of[clause[position]]]
  clause.get(position + last - clause[position]) == last
}
