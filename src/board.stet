// A combination of releases that the search can change a program at a time. It keeps count of the
// running releases in each clause, so a change only costs as much as the clauses that it touches.
import ./catalog { Catalog, ReleaseId }
import ./constraints { Clause, ClauseId, Constraints, has_all_later }

pub type Board {
  pub readonly catalog: read Catalog,
  pub readonly constraints: read Constraints,
  pub readonly running: List<ReleaseId>,  // For each program
  support: List<Int>,                     // For each clause
}

// Starts with what's installed.
pub fn Board.new(catalog: Catalog, constraints: Constraints) -> Board {
  var support = List.filled(constraints.clauses.size, 0)
  for release in catalog.installed {
    for clause in constraints.clauses_with[release] { support[clause] += 1 }
  }

  Board { catalog, constraints, running: catalog.installed, support }
}

// Runs a release in place of whichever one its program was running.
pub fn Board.install(edit self, release: ReleaseId) {
  program = @catalog.program_of[release]
  outgoing = @running[program]
  if outgoing == release { return }
  for clause in @constraints.clauses_with[outgoing] { @support[clause] -= 1 }
  for clause in @constraints.clauses_with[release] { @support[clause] += 1 }
  @running[program] = release
}

pub fn Board.is_met(self, clause: ClauseId) -> Bool { @support[clause] > 0 }

// Returns what would keep a release from starting, if `running` had each program's release.
pub fn Board.unmet_prerequisite(self, release: ReleaseId, running: [ReleaseId]) -> read Clause? {
  @constraints.prerequisites[release].first_where(writers => {
    not writers.any(writer => running[@catalog.program_of[writer]] == writer)
  })
}

// Returns a lifeline that this release was in, and that no running release is.
pub fn Board.cut_lifeline(self, outgoing: ReleaseId) -> read Clause? {
  @constraints.lifelines[outgoing].first_where(lifeline => {
    not lifeline.any(release => @is_running(release))
  })
}

// Whether it would be safe to install just this release.
pub fn Board.can_install(self, release: ReleaseId) -> Bool {
  outgoing = @running[@catalog.program_of[release]]
  @unmet_prerequisite(release, @running) is none
    and @constraints.clauses_with[outgoing].all(
      id => @support[id] > 1 or @constraints.clauses[id].has(release)
    )
}

// Whether a running release can give way to the next without closing off any route: the next one
// can start now, and does all that the other programs could still want of this one.
pub fn Board.is_harmless_to_leave(self, release: ReleaseId) -> Bool {
  if @catalog.is_wanted(release) or @constraints.next_carries_differently(release) { return false }

  @unmet_prerequisite(release + 1, @running) is none
    and @constraints.clauses_with[release].all(id => {
      clause = @constraints.clauses[id]
      clause.has(release + 1) or @is_met_for_good(clause)
    })
}

// Whether some program will meet the clause from now on, whichever releases it goes through.
pub fn Board.is_met_for_good(self, clause: [ReleaseId]) -> Bool {
  for position, release in clause {
    if @is_running(release) and has_all_later(@catalog, clause, position) { return true }
  }

  false
}

pub fn Board.is_running(self, release: ReleaseId) -> Bool {
  @running[@catalog.program_of[release]] == release
}
