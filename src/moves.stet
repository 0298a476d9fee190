// Finds the moves that are worth trying from a combination: those of the involved programs.
//
// A move starts as one new release. While that leaves a clause unmet, one of the clause's releases
// has to join it. So programs are only grouped when they depend on each other, and any other safe
// move can be split into ones that are found here. No part of a group takes out more than the
// whole, so covers give no reason to group.
import ./catalog { Catalog, ProgramId, ReleaseId }
import ./constraints { Clause, Constraints }
import ./costs { Toll }
import ./foresight
import ./group { Group }
import ./involvement { Involvement }
import ./watching { Watching }

// Installs these releases, of different programs, in one step.
pub data Move { releases: List<ReleaseId>, toll: Toll }

// If `was_cut_short` is false, allowing larger groups wouldn't help.
pub data Choices { moves: List<Move> = [], was_cut_short: Bool = false }

pub type MoveFinder {
  group: Group,
  involved: Involvement,
  max_group: Int = 1,
  // A program that a cover has blocked once is likely to be blocked again, so it's tried first.
  last_blocked: ProgramId? = none,
  choices: Choices = Choices {},
}

pub fn MoveFinder.new(
  catalog: Catalog,
  constraints: Constraints,
  watching: Watching,
) -> MoveFinder {
  MoveFinder {
    group: Group(catalog, constraints, watching),
    involved: Involvement(catalog.installed.size),
  }
}

// Sets the running releases of the programs that may move. They have to be safe, and unfinished.
pub fn MoveFinder.stand_at(edit self, take combination: List<ReleaseId>) {
  @group.stand_at(combination)
}

// Returns a move that can't add to the stops or losses that are needed, though it may be needless.
// Its pauses aren't counted.
pub fn MoveFinder.harmless_move(self) -> Move? {
  watching = @group.watching
  outgoing = try @group.combination.first_where(release => {
    @group.board.is_harmless_to_leave(release)
      and not watching.is_riskier(release + 1, release)
      and (watching.covers.is_empty()
        or watching.lapsed_cover(@group.outages([release + 1]), @group.before) is none)
  })

  // The next release writes all that this one carries over, or leaving it wouldn't be harmless.
  next = outgoing + 1
  Move { releases: [next], toll: Toll { bridges: Int(not watching.catalog.is_wanted(next)) } }
}

pub fn MoveFinder.find_moves(edit self, max_group: Int) -> Choices {
  if foresight.is_dead_end(@group.watching, @group.combination, @group.before) { return Choices {} }

  @max_group = max_group
  @group.note_lone_releases()
  @find_moves_from(@first_to_involve())
}

// If `find_moves` starts from a program that many depend on, it involves them all. So this also
// starts from the last one that it found a move for, and returns the shorter list of moves. A route
// then has its steps in an odder order.
pub fn MoveFinder.find_fewer_moves(edit self, max_group: Int) -> Choices {
  first = @find_moves(max_group)
  [_, .., last] = first.moves else return first
  second = @find_moves_from(@group.program_of(last.releases[0]))
  if second.moves.size < first.moves.size { second } else { first }
}

fn MoveFinder.first_to_involve(self) -> ProgramId {
  catalog = @group.board.catalog
  unfinished = @group.combination.first_where(release => not catalog.is_wanted(release)) else {
    panic("the search doesn't go on from the wanted combination")
  }

  blocked = @group.combination.first_where(release => {
    catalog.program_of[release] == @last_blocked and not catalog.is_wanted(release)
  })

  catalog.program_of[blocked else unfinished]
}

fn MoveFinder.find_moves_from(edit self, start: ProgramId) -> Choices {
  @involved.start_from(start)
  var done = 0
  while done < @involved.programs.ids.size {  // The list grows as we go.
    program = @involved.programs.ids[done]
    for release in @group.before[program] + 1..=@group.board.catalog.wanted[program] {
      @try_with(release)
    }

    done += 1
  }

  if @choices.moves.is_empty() and not @group.watching.covers.is_empty() { @last_blocked = start }
  @group.forget_tried()
  replace(edit @choices, Choices {})
}

// Finds the moves that have the group so far, and this release. If something stands in its way,
// this involves those that could change that.
fn MoveFinder.try_with(edit self, release: ReleaseId) {
  @involved.add_if_ahead(@group, release)
  if not @group.can_take(release) { return }
  if @group.board.unmet_prerequisite(release, @group.before) is some(writers) {
    for writer in writers { @involved.add_if_ahead(@group, writer) }
    return
  }

  if not @group.watching.covers.is_empty() {
    outages = @group.outages_with(release)
    if @group.watching.lapsed_cover(outages, @group.before) is some(cover) {
      @involved.add_for_cover(@group, cover, outages)
      return
    }
  }

  if @group.members.size == @max_group {
    @choices.was_cut_short = true
    return
  }

  tried_count = @group.push(release)
  if @group.tightest_unmet_clause() is some(clause) {
    constraints = @group.board.constraints
    for next in constraints.clauses[clause] { @try_with(next) }
  } else {
    @visit_safe_group()
  }

  @group.pop(tried_count)
}

// The group meets every clause, so it's a move unless it cuts a lifeline.
fn MoveFinder.visit_safe_group(edit self) {
  var pauses = 0
  if @group.watching.counts_pauses {
    outages = @group.outages(@group.members)
    for outage in outages { @involved.add_for_pause(@group, outage) }
    pauses = outages.size - @group.members.size
  }

  cut = @group.cut_lifeline()
  if cut is none {
    @choices.moves.push(Move { releases: @group.members, toll: @group.toll(pauses) })
  }

  // The order in which programs are involved decides between equally good routes.
  for position in 0..@group.members.size {
    member = @group.members[position]
    @involved.add_for_member(@group, member)
    @try_heirs(@group.outgoing(member), cut)
  }
}

// A release that takes over one of the outgoing one's fields can't come later, as the field would
// have gone unwritten by then. If a lifeline is cut, one of its releases has to join, so the other
// heirs can wait until it has.
fn MoveFinder.try_heirs(edit self, outgoing: ReleaseId, cut: Clause?) {
  constraints = @group.board.constraints
  for heir in constraints.heirs[outgoing] {
    can_wait = cut is some(lifeline) and not lifeline.has(heir)
    if can_wait { @involved.add_if_ahead(@group, heir) } else { @try_with(heir) }
  }
}
