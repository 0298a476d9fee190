// Finds the moves that are worth trying from a combination.
//
// A move starts as one new release. While that leaves a clause unmet, one of the clause's releases
// has to join it. So programs are only grouped when something ties them together, and any other
// safe move can be split into ones that are found here.
//
// Trying every move would try every order of steps that have nothing to do with each other. So we
// start from one unfinished program, and *involve* each program that could change which moves the
// involved ones have. Some route has to move an involved program, and nothing that the others do
// first can help or hinder that move, so it may as well come now. The moves of the involved
// programs therefore include the start of a cheapest route. (They form a stubborn set.)
//
// With watches, the order of steps also decides whom they pause. So we involve each program that
// could go first and spare a move some pauses or a cover, and each whose own moves it could make
// worse. No part of a group takes out more than the whole, so covers give no reason to group.
import ./board { Board }
import ./catalog { Catalog, ProgramId, ReleaseId }
import ./constraints { Clause, ClauseId, Constraints }
import ./costs { Toll }
import ./foresight
import ./id_stack { IdStack }
import ./presolve
import ./sites { Cover }
import ./watching { Outage, Watching }

// Installs these releases, of different programs, in one step.
pub data Move { releases: List<ReleaseId>, toll: Toll }

// If `was_cut_short` is false, allowing larger groups wouldn't help.
pub data Choices { moves: List<Move> = [], was_cut_short: Bool = false }

pub type MoveFinder {
  watching: read Watching,
  board: Board,                       // With the group installed
  before: List<ReleaseId>,            // For each program, its release without the group
  combination: List<ReleaseId> = [],  // The part of `before` that may move
  group: List<ReleaseId> = [],
  max_group: Int = 1,
  // Once every group with a release has been tried, it's left out so that none is found twice.
  tried: IdStack,
  // A release that can be installed by itself, and takes nobody's field away, is kept out of
  // groups.
  goes_alone: List<Bool>,
  is_superseded: List<Bool>,
  involved: IdStack,
  // A program that a cover has blocked once is likely to be blocked again, so it's tried first.
  last_blocked: ProgramId? = none,
  choices: Choices = Choices {},
}

pub fn MoveFinder.new(
  catalog: Catalog,
  constraints: Constraints,
  watching: Watching,
) -> MoveFinder {
  MoveFinder {
    watching,
    board: Board(catalog, constraints),
    before: catalog.installed,
    tried: IdStack(catalog.releases.size),
    goes_alone: List.filled(catalog.releases.size, false),
    is_superseded: List.filled_by(
      catalog.releases.size,
      release => presolve.is_superseded(catalog, constraints, watching, release),
    ),
    involved: IdStack(catalog.installed.size),
  }
}

// Sets the running releases of the programs that may move. They have to be safe, and unfinished.
pub fn MoveFinder.stand_at(edit self, take combination: List<ReleaseId>) {
  for release in combination {
    @board.install(release)
    @before[@program_of(release)] = release
  }

  @combination = combination
}

// Returns a move that can't add to the stops or losses that are needed, though it may be needless.
pub fn MoveFinder.harmless_move(self) -> Move? {
  outgoing = try @combination.first_where(release => {
    @board.is_harmless_to_leave(release)
      and not @watching.is_riskier(release + 1, release)
      and (@watching.covers.is_empty()
        or @watching.lost_cover(@outages([release + 1]), @before) is none)
  })

  // The next release writes all that this one carries over, or leaving it wouldn't be harmless.
  next = outgoing + 1
  Move { releases: [next], toll: Toll { bridges: Int(not @board.catalog.is_wanted(next)) } }
}

pub fn MoveFinder.find(edit self, max_group: Int) -> Choices {
  if foresight.is_dead_end(@watching, @combination, @before) { return Choices {} }

  @max_group = max_group
  for outgoing in @combination {
    has_heirs = not @board.constraints.heirs[outgoing].is_empty()
    for release in outgoing + 1..=@board.catalog.wanted[@program_of(outgoing)] {
      @goes_alone[release] = not has_heirs and @board.can_install(release)
    }
  }

  unfinished = @combination.first_where(release => not @board.catalog.is_wanted(release)) else {
    panic("the search doesn't go on from the wanted combination")
  }

  blocked = @combination.first_where(release => {
    @program_of(release) == @last_blocked and not @board.catalog.is_wanted(release)
  })

  @find_from(@program_of(blocked else unfinished))
}

// If `find` starts from a program that many depend on, it involves them all. So this also starts
// from the last one that it found a move for. A route then has its steps in an odder order.
pub fn MoveFinder.find_fewer(edit self, max_group: Int) -> Choices {
  first = @find(max_group)
  [_, .., last] = first.moves else return first
  second = @find_from(@program_of(last.releases[0]))
  if second.moves.size < first.moves.size { second } else { first }
}

fn MoveFinder.find_from(edit self, start: ProgramId) -> Choices {
  @involved.add(start)
  var done = 0
  while done < @involved.ids.size {  // The list grows as we go.
    program = @involved.ids[done]
    for release in @before[program] + 1..=@board.catalog.wanted[program] { @try_with(release) }
    done += 1
  }

  if @choices.moves.is_empty() and not @watching.covers.is_empty() { @last_blocked = start }
  @involved.truncate(0)
  @tried.truncate(0)
  replace(edit @choices, Choices {})
}

// Finds the moves that have the group so far, and this release.
fn MoveFinder.try_with(edit self, release: ReleaseId) {
  @involve_if_ahead(release)
  if not @can_join(release) or (@goes_alone[release] and not @group.is_empty()) { return }
  if @board.unmet_prerequisite(release, @before) is some(writers) {
    for writer in copy writers { @involve_if_ahead(writer) }
    return
  }

  if not @keeps_covers_with(release) { return }
  if @group.size == @max_group {
    @choices.was_cut_short = true
    return
  }

  @group.push(release)
  @board.install(release)
  tried_count = @tried.ids.size
  @complete_group()
  @tried.truncate(tried_count)
  @board.install(@outgoing(release))
  @group.pop()

  @tried.add(release)
}

fn MoveFinder.complete_group(edit self) {
  constraints = @board.constraints
  if @tightest_unmet_clause() is some(clause) {
    for release in constraints.clauses[clause] { @try_with(release) }
    return
  }

  is_reversible = @group.all(release => {
    @board.unmet_prerequisite(@outgoing(release), @board.running) is none
  })

  var pauses = 0
  if @watching.counts_pauses {
    outages = @outages(@group)
    for outage in outages { @keep_paused(outage) }
    pauses = outages.size - @group.size
  }

  losses = @group.sum(release => constraints.losses(@outgoing(release), @group))
  cut = @cut_lifeline()
  if cut is none {
    bridges = @group.count(release => not @board.catalog.is_wanted(release))
    toll = Toll { losses, bridges, one_way_steps: Int(not is_reversible), pauses }
    @choices.moves.push(Move { releases: @group, toll })
  }

  for member in 0..@group.size {
    outgoing = @outgoing(@group[member])
    if @watching.adds_link(@group[member], outgoing) { @shield(@program_of(outgoing)) }
    if @watching.leaves_covers(@group[member], outgoing) { @shield_covers(@program_of(outgoing)) }
    for clause in constraints.clauses_with[outgoing] { @keep_met(constraints.clauses[clause]) }

    // The group is safe as it is. But a release that takes over one of its fields can't come later,
    // as the field would have gone unwritten by then. If a lifeline is cut, one of its releases has
    // to join, so the other heirs can wait until it has.
    for heir in constraints.heirs[outgoing] {
      can_wait = cut is some(lifeline) and not lifeline.has(heir)
      if can_wait { @involve_if_ahead(heir) } else { @try_with(heir) }
    }
  }
}

fn MoveFinder.cut_lifeline(self) -> Clause? {
  for member in @group {
    if @board.cut_lifeline(@outgoing(member)) is some(lifeline) { return lifeline }
  }

  none
}

// Returns who would be out while these releases were installed.
fn MoveFinder.outages(self, releases: [ReleaseId]) -> List<Outage> {
  @watching.outages(releases.map(release => @program_of(release)), @before)
}

// Whether the group keeps every cover with this release in it. If not, nor does any larger one.
fn MoveFinder.keeps_covers_with(edit self, release: ReleaseId) -> Bool {
  watching = @watching
  if watching.covers.is_empty() { return true }

  outages = @outages(@group + [release])
  cover = watching.lost_cover(outages, @before) else return true
  @keep_lost(cover, outages)
  false
}

// Makes sure that programs which aren't involved can't save a cover from these outages.
fn MoveFinder.keep_lost(edit self, cover: Cover, outages: [Outage]) {
  for program in cover.programs {
    if @watching.is_empty(@before[program]) { @involved.add(program) }
  }

  var to_blame = copy cover.programs
  for outage in reverse outages {
    if not to_blame.has(outage.program) { continue }
    @keep_paused(outage)
    if outage.cause is some(source) { to_blame.push(source) }
  }
}

// Makes sure that a watch can't be ended by programs that aren't involved.
fn MoveFinder.keep_paused(edit self, outage: Outage) {
  source = outage.cause else return
  if @involved.has(outage.program) and @involved.has(source) { return }
  watcher = @before[outage.program]
  if not @watching.is_lasting(watcher, source) { @involved.add(outage.program) }
  if not @watching.is_sure(watcher, source) { @involved.add(source) }
}

// Makes sure that, after the group, this program can't be taken out by any that aren't involved.
fn MoveFinder.shield(edit self, program: ProgramId) {
  if @involved.ids.size == @combination.size { return }
  for source in @watching.upstream(program, @board.running) { @involved.add(source) }
}

// Shields a program that's still in service, in each cover that this one leaves.
fn MoveFinder.shield_covers(edit self, leaver: ProgramId) {
  watching = @watching
  for cover in watching.covers {
    if not cover.programs.has(leaver) { continue }
    survivor = cover.programs.first_where(program => not watching.is_empty(@board.running[program]))
    @shield(survivor else panic("the group keeps every cover"))
  }
}

// Makes sure that a clause which is met now can't be broken by programs that aren't involved.
fn MoveFinder.keep_met(edit self, clause: [ReleaseId]) {
  if @board.is_met_for_good(clause) { return }
  if clause.any(release => @board.is_running(release) and @involved.has(@program_of(release))) {
    return
  }

  supporter = clause.first_where(release => @board.is_running(release)) else {
    panic("the group leaves every clause met")
  }

  @involved.add(@program_of(supporter))
}

// Involves a release's program, unless that has already reached or passed it.
fn MoveFinder.involve_if_ahead(edit self, release: ReleaseId) {
  if release > @outgoing(release) { @involved.add(@program_of(release)) }
}

// Of the clauses that the group leaves unmet, returns one with the fewest ways to meet it.
fn MoveFinder.tightest_unmet_clause(self) -> ClauseId? {
  var tightest: ClauseId? = none, fewest = Int.max_value()
  for member in @group {
    for clause in @board.constraints.clauses_with[@outgoing(member)] {
      if @board.is_met(clause) { continue }
      ways = @board.constraints.clauses[clause].count(release => @can_join(release))
      if ways <= 1 { return clause }
      if ways < fewest { (tightest, fewest) = (clause, ways) }
    }
  }

  tightest
}

fn MoveFinder.can_join(self, release: ReleaseId) -> Bool {
  program = @program_of(release)
  is_in_group = @board.running[program] != @before[program]
  release > @before[program]
    and not is_in_group
    and not @tried.has(release)
    and not @is_superseded[release]
}

// Returns the release that this one would replace.
fn MoveFinder.outgoing(self, release: ReleaseId) -> ReleaseId { @before[@program_of(release)] }

fn MoveFinder.program_of(self, release: ReleaseId) -> ProgramId {
  @board.catalog.program_of[release]
}
