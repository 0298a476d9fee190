// The proof that the steps can be done in any order that `--early` allows. None of this runs.
//
// Steps that take out the same program are tied, so they stay in order, and each program is always
// at some point of the route. The steps that take it out between there and the next step to be done
// have changed places with that step, so they make no difference to it or to its covers.
import ./covers { is_kept_between, is_kept_in, is_kept_through, is_running, keeps }
import ./one_step_proof { applied, are_alike, does_the_same, fits, is_same_step }
import ./safety { is_safe }
import ./sites { Cover, Release, Site }
import ./steps { Step, is_route }
import ./ties { are_tied, has_one_out, holds_back, installs, retires }

// Whether none of the steps from `place` on holds back the one at `from`.
pub spec fn is_free_from(site: Site, route: [Step], from: Int, place: Int) -> Bool {
  0 <= place <= from < route.size
    and every passed in place..from { not holds_back(site, route[passed], route[from]) }
}

// An order has the positions of some or all of a route's steps. It's allowed if each comes just
// once, after as many of the route's first steps as its place says.
pub spec fn is_allowed(places: [Int], order: [Int]) -> Bool {
  every turn, at in order {
    0 <= at < places.size
      and not is_done(order, turn, at)
      and every earlier in 0..places[at] { is_done(order, turn, earlier) }
  }
}

spec fn is_done(order: [Int], turn: Int, at: Int) -> Bool {
  any earlier, done in order { earlier < turn and done == at }
}

// Whether each step is as it was on the route, and keeps every cover.
pub spec fn is_as_safe(site: Site, route: [Step], order: [Int]) -> Bool {
  every turn in 0..order.size { is_safe_turn(site, route, order, turn) }
}

spec fn is_safe_turn(site: Site, route: [Step], order: [Int], turn: Int) -> Bool {
  order.get(turn) is some(at)
    and route.get(at) is some(step)
    and keeps_all(site, step, mixture_at(route, order, turn), mixture_at(route, order, turn + 1))
}

spec fn keeps_all(
  site: Site,
  step: Step,
  before: [Frozen<Release>],
  after: [Frozen<Release>],
) -> Bool {
  is_same_step(step, before, after)
    and every cover in site.covers { is_kept_between(before, after, cover) }
}

// Returns what's running once so many of the order's steps are done.
spec fn mixture_at(route: [Step], order: [Int], turn: Int) -> [Frozen<Release>] {
  if turn <= 0 or turn > order.size { return on_route(route, 0) }
  step = route.get(order[turn - 1]) else return []
  applied(step, mixture_at(route, order, turn - 1))
}

// Returns what's running once so many of the route's first steps are done.
spec fn on_route(route: [Step], point: Int) -> [Frozen<Release>] {
  if route.is_empty() { return [] }
  if 0 < point <= route.size { route[point - 1].after } else { route[0].before }
}

// Returns the point of the route that the program has reached, by the latest step to take it out.
spec fn point_of(route: [Step], order: [Int], turn: Int, program: Int) -> Int {
  claim 0 <= result <= route.size

  if turn <= 0 or turn > order.size { return 0 }
  at = order[turn - 1]
  if route.get(at) is some(step) and step.out.has(program) { return at + 1 }
  point_of(route, order, turn - 1, program)
}

spec fn is_on_track(route: [Step], order: [Int], turn: Int, program: Int) -> Bool {
  point = point_of(route, order, turn, program)
  mixture_at(route, order, turn).get(program) == on_route(route, point).get(program)
    and every at, step in route {
      if step.out.has(program) { is_done(order, turn, at) == (at < point) }
    }
}

spec fn is_sound(site: Site, route: [Step], order: [Int], turn: Int) -> Bool {
  mixture = mixture_at(route, order, turn)
  mixture.size == site.programs.size
    and is_safe(mixture)
    and (every cover in site.covers { is_kept_in(mixture, cover) })
    and every program in 0..site.programs.size { is_on_track(route, order, turn, program) }
}

// Whether the steps form a chain that keeps every cover.
spec fn is_chain(site: Site, route: [Step]) -> Bool {
  every at, step in route {
    step.before == on_route(route, at)
      and step.before.size == site.programs.size
      and every cover in site.covers { is_kept_through(step, cover) }
  }
}

// Whether no step is done before one that holds it back.
spec fn is_patient(site: Site, route: [Step], order: [Int]) -> Bool {
  every turn, at in order {
    0 <= at < route.size and not is_done(order, turn, at) and every earlier in 0..at {
      is_done(order, turn, earlier) or not holds_back(site, route[earlier], route[at])
    }
  }
}

pub proof fn any_allowed_order_is_safe(site: Site, route: [Step], places: [Int], order: [Int]) {
  require is_route(site, route), every cover in site.covers { keeps(site, route, cover) }
  require places.size == route.size,
    every at, place in places { is_free_from(site, route, at, place) }
  claim if is_allowed(places, order) { is_as_safe(site, route, order) }

  if is_allowed(places, order) {
    prove every turn in 0..order.size { is_safe_turn(site, route, order, turn) } by {
      stays_sound(site, route, order, turn)
      next_step_is_safe(site, route, order, turn)
    }
  }
}

proof fn stays_sound(site: Site, route: [Step], order: [Int], turn: Int) {
  require is_chain(site, route), is_patient(site, route, order), 0 <= turn < order.size
  claim is_sound(site, route, order, turn)

  if turn > 0 {
    stays_sound(site, route, order, turn - 1)
    next_step_is_safe(site, route, order, turn - 1)
    prove every program in 0..site.programs.size { is_on_track(route, order, turn, program) } by {
      stays_on_track(site, route, order, turn - 1, program)
    }
  }
}

proof fn stays_on_track(site: Site, route: [Step], order: [Int], turn: Int, program: Int) {
  require is_chain(site, route), is_patient(site, route, order), 0 <= turn < order.size
  require 0 <= program < site.programs.size, is_on_track(route, order, turn, program)
  require does_the_same(
    route[order[turn]],
    mixture_at(route, order, turn),
    mixture_at(route, order, turn + 1),
  )
  claim is_on_track(route, order, turn + 1, program)

  has_changed_places(site, route, order, turn, program)
}

// Whether the step at `at` may change places with each step between it and the point that takes the
// program out.
spec fn may_pass_between(site: Site, route: [Step], at: Int, program: Int, point: Int) -> Bool {
  0 <= at < route.size and every other, step in route {
    if step.out.has(program) {
      (if point <= other < at { not holds_back(site, step, route[at]) })
        and if at <= other < point { not holds_back(site, route[at], step) }
    }
  }
}

proof fn has_changed_places(site: Site, route: [Step], order: [Int], turn: Int, program: Int) {
  require is_patient(site, route, order), 0 <= turn < order.size
  require is_on_track(route, order, turn, program)
  claim may_pass_between(site, route, order[turn], program, point_of(route, order, turn, program))
}

proof fn next_step_is_safe(site: Site, route: [Step], order: [Int], turn: Int) {
  require is_chain(site, route), is_patient(site, route, order), 0 <= turn < order.size
  require is_sound(site, route, order, turn)
  claim is_safe_turn(site, route, order, turn)

  spec step = route[order[turn]]
  spec before = mixture_at(route, order, turn)
  prove every program in 0..before.size { is_as_good(site, step, before, program) } by {
    spec point = point_of(route, order, turn, program)
    has_changed_places(site, route, order, turn, program)
    makes_no_difference(site, route, order[turn], program, point)
    the_same_is_as_good(site, step, on_route(route, point), before, program)
  }

  is_safe_from(site, step, before)
}

// Whether the program's release in the mixture suits the step, as the one in its own does.
spec fn is_as_good(site: Site, step: Step, mixture: [Frozen<Release>], program: Int) -> Bool {
  0 <= program < mixture.size
    and mixture.size == step.before.size
    and are_alike(step, program, mixture[program], step.before[program])
    and every cover in site.covers {
      if cover.programs.has(program)
          and has_one_out(step, cover)
          and is_running(step.before, program) {
        is_running(mixture, program)
      }
    }
}

proof fn is_safe_from(site: Site, step: Step, before: [Frozen<Release>]) {
  require before.size == step.before.size, is_safe(before)
  require every program in 0..before.size { is_as_good(site, step, before, program) }
  require every cover in site.covers { is_kept_through(step, cover) and is_kept_in(before, cover) }
  claim keeps_all(site, step, before, applied(step, before))

  one_step_proof.replaced_are_out(step)
  one_step_proof.strangers_change_nothing(step, before, applied(step, before))
}

proof fn makes_no_difference(site: Site, route: [Step], at: Int, program: Int, point: Int) {
  require is_chain(site, route), 0 <= program < site.programs.size, 0 <= point <= route.size
  require may_pass_between(site, route, at, program, point)
  claim is_as_good(site, route[at], on_route(route, point), program)
  decreases if point < at { at - point } else { point - at }

  if point != at {
    spec nearer = if point < at { point + 1 } else { point - 1 }
    spec passed = route[min(point, nearer)]
    makes_no_difference(site, route, at, program, nearer)
    one_step_proof.replaced_are_out(passed)
    if passed.out.has(program) {
      one_step_proof.untied_are_strangers(route[at], passed)
    } else {
      the_same_is_as_good(site, route[at], on_route(route, nearer), on_route(route, point), program)
    }
  }
}

proof fn the_same_is_as_good(
  site: Site,
  step: Step,
  one: [Frozen<Release>],
  other: [Frozen<Release>],
  program: Int,
) {
  require is_as_good(site, step, one, program),
    one.size == other.size,
    one[program] == other[program]
  claim is_as_good(site, step, other, program)

  prove one[program].reads == other[program].reads
    and one[program].writes == other[program].writes
    and one[program].watches == other[program].watches
}
