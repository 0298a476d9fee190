// Decides whose moves the search has to try from a combination.
//
// Trying every move would try every order of steps that have nothing to do with each other. So we
// start from one unfinished program, and *involve* each program that could change which moves the
// involved ones have. Some route has to move an involved program, and nothing that the others do
// first can help or hinder that move, so it may as well come now. The moves of the involved
// programs therefore include the start of a cheapest route. (They form a stubborn set.)
//
// With watches, the order of steps also decides whom they pause. So we involve each program that
// could go first and spare a move some pauses or a cover, and each whose own moves it could make
// worse.
import ./catalog { ProgramId, ReleaseId }
import ./group { Group }
import ./id_stack { IdStack }
import ./sites { Cover }
import ./watching { Outage }

pub type Involvement { pub readonly programs: IdStack }

pub fn Involvement.new(program_count: Size) -> Involvement {
  Involvement { programs: IdStack(program_count) }
}

pub fn Involvement.start_from(edit self, program: ProgramId) {
  @programs.truncate(0)
  @programs.add(program)
}

// Involves a release's program, unless that has already reached or passed it.
pub fn Involvement.add_if_ahead(edit self, group: Group, release: ReleaseId) {
  if release > group.outgoing(release) { @programs.add(group.program_of(release)) }
}

// Makes sure that programs which aren't involved can't save a cover from these outages.
pub fn Involvement.add_for_cover(edit self, group: Group, cover: Cover, outages: [Outage]) {
  for program in cover.programs {
    if group.watching.is_empty(group.before[program]) { @programs.add(program) }
  }

  var to_blame = copy cover.programs
  for outage in reverse outages {
    if not to_blame.has(outage.program) { continue }
    @add_for_pause(group, outage)
    if outage.cause is some(source) { to_blame.push(source) }
  }
}

// Makes sure that a watch can't be ended by programs that aren't involved.
pub fn Involvement.add_for_pause(edit self, group: Group, outage: Outage) {
  source = outage.cause else return
  if @programs.has(outage.program) and @programs.has(source) { return }
  watcher = group.before[outage.program]
  if not group.watching.is_lasting(watcher, source) { @programs.add(outage.program) }
  if not group.watching.is_sure(watcher, source) { @programs.add(source) }
}

// Makes sure that programs which aren't involved can't make it unsafe to install this member of a
// safe group, and that installing it first can't make their moves worse.
pub fn Involvement.add_for_member(edit self, group: Group, member: ReleaseId) {
  (program, outgoing) = (group.program_of(member), group.outgoing(member))
  if group.watching.adds_link(member, outgoing) { @shield(group, program) }
  if group.watching.leaves_covers(member, outgoing) { @shield_covers(group, program) }

  constraints = group.board.constraints
  for clause in constraints.clauses_with[outgoing] { @keep_met(group, constraints.clauses[clause]) }
}

// Makes sure that, after the group, this program can't be taken out by any that aren't involved.
fn Involvement.shield(edit self, group: Group, program: ProgramId) {
  if @programs.ids.size == group.combination.size { return }
  for source in group.watching.upstream(program, group.board.running) { @programs.add(source) }
}

// Shields a program that's still in service, in each cover that this one leaves.
fn Involvement.shield_covers(edit self, group: Group, leaver: ProgramId) {
  for cover in group.watching.covers {
    if not cover.programs.has(leaver) { continue }
    survivor = cover.programs.first_where(program => {
      not group.watching.is_empty(group.board.running[program])
    })

    @shield(group, survivor else panic("the group keeps every cover"))
  }
}

// Makes sure that a clause which is met now can't be broken by programs that aren't involved.
fn Involvement.keep_met(edit self, group: Group, clause: [ReleaseId]) {
  board = group.board
  if board.is_met_for_good(clause) { return }
  if clause.any(release => board.is_running(release) and @programs.has(group.program_of(release))) {
    return
  }

  supporter = clause.first_where(release => board.is_running(release)) else {
    panic("the group leaves every clause met")
  }

  @programs.add(group.program_of(supporter))
}
