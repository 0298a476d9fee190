// How far each step of a route can be brought forward, with the others kept in their order.
import ./covers { holds_between, holds_through, keeps }
import ./reordering { applied, can_go_ahead }
import ./sites { Cover, Site }
import ./steps { Step, is_route }
import ./ties { Footprint, are_tied }

// Whether the step at `from` can be done at any point from `place` on, and no sooner.
spec fn is_earliest(site: Site, route: [Step], from: Int, place: Int) -> Bool {
  0 <= place <= from < route.size
    and (every passed in place..from {
      may_pass(site, route[from], route[passed]) and can_go_ahead(route[from], route[passed])
    })
    and (place == 0 or not may_pass(site, route[from], route[place - 1]))
}

spec fn may_pass(site: Site, step: Step, passed: Step) -> Bool {
  not are_tied(passed, step) and every cover in site.covers { holds_if_ahead(cover, step, passed) }
}

spec fn holds_if_ahead(cover: Cover, step: Step, passed: Step) -> Bool {
  holds_between(passed.before, applied(step, passed.before), cover)
    and holds_between(applied(step, passed.before), applied(step, passed.after), cover)
}

// For each step, returns how many of the route's first steps have to stay ahead of it.
pub fn earliest_places(site: Site, route: [Step]) -> List<Int> {
  proved require is_route(site, route), every cover in site.covers { keeps(site, route, cover) }
  claim result.size == route.size
  claim every at, place in result { is_earliest(site, route, at, place) }

  footprints = route.map(step => Footprint(step))
  List.filled_by(route.size, at => earliest_place(site, route, footprints, at))
}

fn earliest_place(site: Site, route: [Step], footprints: [Footprint], at: Int) -> Int {
  proved require is_route(site, route), every cover in site.covers { keeps(site, route, cover) }
  proved require 0 <= at < route.size, footprints.size == route.size
  proved require every i, footprint in footprints { identical(footprint.step, route[i]) }
  claim is_earliest(site, route, at, result)

  step = route[at]
  at_stake = site.covers.filter(cover => cover.programs.any(program => step.out.has(program)))
  for earlier in reverse 0..at {
    invariant every passed in earlier..at {
      may_pass(site, step, route[passed]) and can_go_ahead(step, route[passed])
    }

    if footprints[earlier].is_tied_to(footprints[at]) { return earlier + 1 }
    proof reordering.untied_steps_can_be_passed(site, route, at, earlier)
    if not keeps_covers(at_stake, step, route[earlier]) { return earlier + 1 }
    prove every cover in site.covers { holds_if_ahead(cover, step, route[earlier]) } by {
      others_are_kept(cover, step, route[earlier])
    }
  }

  0
}

// Steps that aren't tied can still lose a cover if they change places, where either of them
// installs or retires one of its programs.
fn keeps_covers(at_stake: [Cover], step: Step, passed: Step) -> Bool {
  proved require can_go_ahead(step, passed)
  claim result == every cover in at_stake { holds_if_ahead(cover, step, passed) }

  at_stake.all(cover => {
    cover.programs.any(
      program => not step.out.has(program) and not passed.before[program].is_empty()
    )
      and cover.programs.any(program => {
        release = if step.out.has(program) { step.after[program] } else { passed.before[program] }
        not passed.out.has(program) and not release.is_empty()
      })
  })
}

// A step can't lose a cover by going early, if it leaves all of that cover's programs running.
proof fn others_are_kept(cover: Cover, step: Step, passed: Step) {
  require can_go_ahead(step, passed), holds_through(passed, cover)
  claim (any program in cover.programs { step.out.has(program) })
    or holds_if_ahead(cover, step, passed)
}
