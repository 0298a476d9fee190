// Finds the safe moves from a combination.
//
// A move starts as one new release. While that leaves a clause unmet, one of the clause's releases
// has to join it. So programs are only grouped when something ties them together, and any other
// safe move can be split into ones that are found here.
import ./board { Board }
import ./catalog { Catalog, ProgramId, ReleaseId }
import ./constraints { ClauseId, Constraints }

// Installs these releases, of different programs, in one step.
pub data Move { releases: List<ReleaseId>, is_reversible: Bool }

// If `was_cut_short` is false, allowing larger groups wouldn't help.
pub data Choices { moves: List<Move> = [], was_cut_short: Bool = false }

pub type MoveFinder {
  board: Board,             // With the group installed
  before: List<ReleaseId>,  // For each program, its release without the group
  group: List<ReleaseId> = [],
  max_group: Int = 1,
  // Once every group with a release has been tried, it's left out so that none is found twice.
  is_tried: List<Bool>,
  tried: List<ReleaseId> = [],
  choices: Choices = Choices {},
}

pub fn MoveFinder.new(catalog: Catalog, constraints: Constraints) -> MoveFinder {
  MoveFinder {
    board: Board(catalog, constraints),
    before: catalog.installed,
    is_tried: List.filled(catalog.releases.size, false),
  }
}

// `combination` has the running releases of the programs that may move, and has to be safe.
pub fn MoveFinder.find(edit self, combination: [ReleaseId], max_group: Int) -> Choices {
  @max_group = max_group
  for release in combination {
    @board.install(release)
    @before[@program_of(release)] = release
  }

  for running in combination {
    for release in running + 1..=@board.catalog.wanted[@program_of(running)] { @try_with(release) }
  }

  @forget_tried(0)
  replace(edit @choices, Choices {})
}

// Finds the moves that have the group so far, and this release.
fn MoveFinder.try_with(edit self, release: ReleaseId) {
  if not @can_join(release) or @board.unmet_prerequisite(release, @before) is not none { return }
  if @group.size == @max_group {
    @choices.was_cut_short = true
    return
  }

  @group.push(release)
  @board.install(release)
  tried_count = @tried.size
  @complete_group()
  @forget_tried(tried_count)
  @board.install(@outgoing(release))
  @group.pop()

  @is_tried[release] = true
  @tried.push(release)
}

fn MoveFinder.complete_group(edit self) {
  constraints = @board.constraints
  if @tightest_unmet_clause() is some(clause) {
    for release in constraints.clauses[clause] { @try_with(release) }
    return
  }

  is_reversible = @group.all(release => {
    @board.unmet_prerequisite(@outgoing(release), @board.running) is none
  })

  @choices.moves.push(Move { releases: @group, is_reversible })

  // The group is safe as it is. But a release that takes over one of its fields can't come later,
  // as the field would have gone unwritten by then.
  for member in 0..@group.size {
    for heir in constraints.heirs[@outgoing(@group[member])] { @try_with(heir) }
  }
}

// Of the clauses that the group leaves unmet, returns one with the fewest ways to meet it.
fn MoveFinder.tightest_unmet_clause(self) -> ClauseId? {
  var tightest: ClauseId? = none, fewest = Int.max_value()
  for member in @group {
    for clause in @board.constraints.clauses_with[@outgoing(member)] {
      if @board.is_met(clause) { continue }
      ways = @board.constraints.clauses[clause].count(release => @can_join(release))
      if ways <= 1 { return clause }
      if ways < fewest { (tightest, fewest) = (clause, ways) }
    }
  }

  tightest
}

fn MoveFinder.can_join(self, release: ReleaseId) -> Bool {
  program = @program_of(release)
  is_in_group = @board.running[program] != @before[program]
  release > @before[program] and not is_in_group and not @is_tried[release]
}

fn MoveFinder.forget_tried(edit self, keep: Int) {
  for release in @tried[keep..] { @is_tried[release] = false }
  @tried.truncate(keep)
}

// Returns the release that this one would replace.
fn MoveFinder.outgoing(self, release: ReleaseId) -> ReleaseId { @before[@program_of(release)] }

fn MoveFinder.program_of(self, release: ReleaseId) -> ProgramId {
  @board.catalog.program_of[release]
}
