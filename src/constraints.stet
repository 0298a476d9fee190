// Boils a site's fields down to a few short lists of releases, so that the search never has to look
// at a field.
import ./catalog { Catalog, ProgramId, ReleaseId, Usage }

// At least one of these releases has to be running. They're in ascending order.
pub type Clause = List<ReleaseId>

pub type ClauseId = Int

pub type Constraints {
  // A mixture is safe exactly if it meets all of these.
  pub readonly clauses: List<Clause>,
  // For each release, the clauses that it's in.
  pub readonly clauses_with: List<List<ClauseId>>,
  // For each release, the clauses that have to be met just before it starts. Each lists the writers
  // of a field that it carries over.
  pub readonly prerequisites: List<List<Clause>>,
  // For each release, the releases of other programs that carry over a field that it writes.
  pub readonly heirs: List<List<ReleaseId>>,
  // For each release, whether it writes a field that's carried over, and the next one doesn't.
  ends_a_carry: List<Bool>,
  // For each release, the lifelines that it's in. A mixture that doesn't meet one may be safe, but
  // no route goes on from it, since a field that a wanted release carries over is gone for good.
  pub readonly lifelines: List<List<Clause>>,
  // For each release, the lasting totals that it carries over, as positions in the usages.
  totals: List<Set<Int>>,
}

pub fn Constraints.new(catalog: Catalog) -> Constraints {
  clauses = safety_clauses(catalog)
  var clauses_with = catalog.releases.map(_ => List<ClauseId>())
  for id, clause in clauses {
    for release in clause { clauses_with[release].push(id) }
  }

  var prerequisites = catalog.releases.map(_ => List<Clause>())
  var heirs = catalog.releases.map(_ => List<ReleaseId>())
  var ends_a_carry = List.filled(catalog.releases.size, false)
  var lifelines = catalog.releases.map(_ => List<Clause>())
  var totals = catalog.releases.map(_ => Set<Int>())
  for position, usage in catalog.usages {
    carriers = keepers(usage)
    if carriers.is_empty() { continue }
    for keeper in carriers { prerequisites[keeper].push_unique(usage.writers) }
    catalog.each_pair(usage.writers, carriers, (writer, heir) => heirs[writer].push_unique(heir))
    for writer in usage.writers {
      if not usage.writers.has(writer + 1) { ends_a_carry[writer] = true }
    }

    if not carriers.any(keeper => catalog.is_wanted(keeper)) { continue }
    if carriers.any(keeper => keeper == catalog.installed[catalog.program_of[keeper]]) {
      for keeper in carriers { totals[keeper].add(position) }
    }

    lifeline = lifeline_of(catalog, usage)
    if is_always_met(catalog, lifeline) { continue }
    for release in lifeline { lifelines[release].push_unique(lifeline) }
  }

  Constraints { clauses, clauses_with, prerequisites, heirs, ends_a_carry, lifelines, totals }
}

// Returns the same constraints, for a search that takes no notice of losses.
pub fn Constraints.without_totals(self) -> Constraints {
  Constraints { ..self, totals: @totals.map(_ => Set<Int>()) }
}

// Returns how many of its lasting totals a release loses, in a step that installs these releases.
// No program that's left running can carry them over, since it would have collided with it.
pub fn Constraints.losses(self, outgoing: ReleaseId, incoming: [ReleaseId]) -> Int {
  @totals[outgoing].count(total => not incoming.any(release => @totals[release].has(total)))
}

// Whether running the next release in place of this one could leave a carried field unwritten, or
// lose a total. Even one more total could be lost, by a later bridge that starts it afresh.
pub fn Constraints.next_carries_differently(self, release: ReleaseId) -> Bool {
  @ends_a_carry[release] or @totals[release] != @totals[release + 1]
}

// Either the field has a writer, or a release that starts it afresh is still to come.
fn lifeline_of(catalog: Catalog, usage: Usage) -> Clause {
  var releases = copy usage.writers
  for writer in usage.writers {
    if usage.readers.has(writer) { continue }
    for earlier in catalog.installed[catalog.program_of[writer]]..writer { releases.push(earlier) }
  }

  clause_of(releases)
}

// Fields mostly change together, so many of them give the same clause, which is only kept once.
fn safety_clauses(catalog: Catalog) -> List<Clause> {
  var clauses = Set<Clause>()
  for usage in catalog.usages {
    // Either the program is at a release that doesn't read the field, or the field has a writer.
    for readers in usage.readers.chunks_by(reader => catalog.program_of[reader]) {
      clauses.add(clause_of(alternatives(catalog, readers) + copy usage.writers))
    }
  }

  // Of two programs whose fields share a byte, one is at a release that doesn't write its field.
  // Releases that are alike have to get the same clauses, or the search can't skip any of them.
  catalog.each_overlap((first, second) => {
    for ours in first.writers.chunks_by(writer => catalog.program_of[writer]) {
      for theirs in second.writers.chunks_by(writer => catalog.program_of[writer]) {
        if catalog.program_of[ours[0]] == catalog.program_of[theirs[0]] { continue }
        clauses.add(clause_of(alternatives(catalog, ours) + alternatives(catalog, theirs)))
      }
    }
  })

  clauses.keys().filter(clause => not is_always_met(catalog, clause))
}

// Given some releases of one program, returns the rest of them.
fn alternatives(catalog: Catalog, releases: [ReleaseId]) -> List<ReleaseId> {
  program = catalog.program_of[releases[0]]
  var others = List<ReleaseId>()
  for release in catalog.installed[program]..=catalog.wanted[program] {
    if not releases.has(release) { others.push(release) }
  }

  others
}

fn clause_of(take releases: List<ReleaseId>) -> Clause {
  releases.sort()
  releases.dedup()
  releases
}

fn is_always_met(catalog: Catalog, clause: Clause) -> Bool {
  for position, release in clause {
    is_first = release == catalog.installed[catalog.program_of[release]]
    if is_first and has_all_later(catalog, clause, position) { return true }
  }

  false
}

// Whether the release at this position is followed by all of its program's later releases. Once it
// is running, the clause is then met for good.
pub fn has_all_later(catalog: Catalog, clause: [ReleaseId], position: Int) -> Bool {
  last = catalog.wanted[catalog.program_of[clause[position]]]
  clause.get(position + last - clause[position]) == last
}

// Returns the releases that carry the field over.
fn keepers(usage: Usage) -> List<ReleaseId> {
  usage.writers.filter(writer => usage.readers.has(writer))
}
