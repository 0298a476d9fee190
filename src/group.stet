// A group of releases that the search is putting together, to install in one step. It grows and
// shrinks a release at a time, and may be unsafe on the way.
import ./board { Board }
import ./catalog { Catalog, ProgramId, ReleaseId }
import ./constraints { Clause, ClauseId, Constraints }
import ./costs { Toll }
import ./id_stack { IdStack }
import ./presolve
import ./watching { Outage, Watching }

pub type Group {
  pub readonly watching: read Watching,
  pub readonly members: List<ReleaseId> = [],
  pub readonly board: Board,                       // With the members installed
  pub readonly before: List<ReleaseId>,            // For each program, its release without them
  pub readonly combination: List<ReleaseId> = [],  // The part of `before` that may move
  // Once every group with a release has been tried, it's left out so that none is found twice.
  tried: IdStack,
  // A release that can be installed by itself, and takes nobody's field away, joins no others.
  goes_alone: List<Bool>,
  is_superseded: List<Bool>,
}

pub fn Group.new(catalog: Catalog, constraints: Constraints, watching: Watching) -> Group {
  Group {
    watching,
    board: Board(catalog, constraints),
    before: catalog.installed,
    tried: IdStack(catalog.releases.size),
    goes_alone: List.filled(catalog.releases.size, false),
    is_superseded: List.filled_by(
      catalog.releases.size,
      release => presolve.is_superseded(catalog, constraints, watching, release),
    ),
  }
}

// Sets the running releases of the programs that may move. The group has to be empty.
pub fn Group.stand_at(edit self, take combination: List<ReleaseId>) {
  for release in combination {
    @board.install(release)
    @before[@program_of(release)] = release
  }

  @combination = combination
}

// Works out which releases can go alone from this combination. It's left out of `stand_at` since a
// harmless move doesn't need it.
pub fn Group.note_lone_releases(edit self) {
  for outgoing in @combination {
    has_heirs = not @board.constraints.heirs[outgoing].is_empty()
    for release in outgoing + 1..=@board.catalog.wanted[@program_of(outgoing)] {
      @goes_alone[release] = not has_heirs and @board.can_install(release)
    }
  }
}

// Adds a member. Returns how many releases have been tried so far, which `pop` needs.
pub fn Group.push(edit self, release: ReleaseId) -> Int {
  @members.push(release)
  @board.install(release)
  @tried.ids.size
}

// Takes out the latest member, which then counts as tried. Those that were only tried along with it
// may join again.
pub fn Group.pop(edit self, tried_count: Int) {
  release = @members.pop() else panic("each pop follows a push")
  @board.install(@outgoing(release))
  @tried.truncate(tried_count)
  @tried.add(release)
}

pub fn Group.forget_tried(edit self) { @tried.truncate(0) }

pub fn Group.can_take(self, release: ReleaseId) -> Bool {
  @is_candidate(release) and not (@goes_alone[release] and not @members.is_empty())
}

fn Group.is_candidate(self, release: ReleaseId) -> Bool {
  program = @program_of(release)
  has_member = @board.running[program] != @before[program]
  release > @before[program]
    and not has_member
    and not @tried.has(release)
    and not @is_superseded[release]
}

// Of the clauses that the group leaves unmet, returns one with the fewest ways to meet it.
pub fn Group.tightest_unmet_clause(self) -> ClauseId? {
  var tightest: ClauseId? = none, fewest = Int.max_value()
  for member in @members {
    for clause in @board.constraints.clauses_with[@outgoing(member)] {
      if @board.is_met(clause) { continue }
      ways = @board.constraints.clauses[clause].count(release => @is_candidate(release))
      if ways <= 1 { return clause }
      if ways < fewest { (tightest, fewest) = (clause, ways) }
    }
  }

  tightest
}

pub fn Group.cut_lifeline(self) -> Clause? {
  for member in @members {
    if @board.cut_lifeline(@outgoing(member)) is some(lifeline) { return lifeline }
  }

  none
}

// Returns who would be out while the group was installed, with this release in it too.
pub fn Group.outages_with(self, release: ReleaseId) -> List<Outage> {
  @outages(@members + [release])
}

// Returns who would be out while these releases were installed.
pub fn Group.outages(self, releases: [ReleaseId]) -> List<Outage> {
  @watching.outages(releases.map(release => @program_of(release)), @before)
}

// Returns the toll for installing the group, if that pauses so many programs.
pub fn Group.toll(self, pauses: Int) -> Toll {
  is_reversible = @members.all(member => {
    @board.unmet_prerequisite(@outgoing(member), @board.running) is none
  })

  Toll {
    losses: @members.sum(member => @board.constraints.losses(@outgoing(member), @members)),
    bridges: @members.count(member => not @board.catalog.is_wanted(member)),
    one_way_steps: Int(not is_reversible),
    pauses,
  }
}

// Returns the release that this one would replace.
pub fn Group.outgoing(self, release: ReleaseId) -> ReleaseId { @before[@program_of(release)] }

pub fn Group.program_of(self, release: ReleaseId) -> ProgramId {
  @board.catalog.program_of[release]
}
