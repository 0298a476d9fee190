// How far each step of a route can be brought forward, whichever others are too.
import ./covers { keeps }
import ./any_order_proof { is_allowed, is_as_safe, is_free_from }
import ./one_step_proof
import ./sites { Site }
import ./steps { Step, is_route }
import ./ties {
  Footprint, has_one_out, holds_back, installs, is_held_for_cover, retires, retires_one,
}

// Whether the step at `from` waits for the latest step that holds it back, and no longer.
spec fn is_earliest(site: Site, route: [Step], from: Int, place: Int) -> Bool {
  is_free_from(site, route, from, place)
    and (place == 0 or holds_back(site, route[place - 1], route[from]))
}

// For each step, returns how many of the route's first steps have to be done before it.
pub fn earliest_places(site: Site, route: [Step]) -> List<Int> {
  proved require is_route(site, route), every cover in site.covers { keeps(site, route, cover) }
  claim result.size == route.size
  claim every at, place in result { is_earliest(site, route, at, place) }

  // However many steps are brought forward, each is as it was, and keeps every cover.
  claim every order: List<Int> {
    if is_allowed(result, order) { is_as_safe(site, route, order) }
  } by {
    any_order_proof.any_allowed_order_is_safe(site, route, result, order)
  }

  footprints = route.map(step => Footprint(step))
  List.filled_by(route.size, at => earliest_place(site, route, footprints, at))
}

fn earliest_place(site: Site, route: [Step], footprints: [Footprint], at: Int) -> Int {
  proved require 0 <= at < route.size, footprints.size == route.size
  proved require every i, footprint in footprints { identical(footprint.step, route[i]) }
  claim is_earliest(site, route, at, result)

  stakes = Stakes(site, route[at])
  for earlier in reverse 0..at {
    invariant every passed in earlier..at { not holds_back(site, route[passed], route[at]) }

    if footprints[earlier].is_tied_to(footprints[at]) or stakes.are_held_by(route[earlier]) {
      return earlier + 1
    }
  }

  0
}

// The covers that a step bears on, as the programs that are in them.
type Stakes {
  site: ProofOnly<Site>,
  step: ProofOnly<Step>,
  with_one_out: Set<Int>,
  with_one_retired: Set<Int>,
}
  claim every member: Int {
    @with_one_out.has(member)
      == any cover in @site.covers { cover.programs.has(member) and has_one_out(@step, cover) }
  }

  claim every member: Int {
    @with_one_retired.has(member)
      == any cover in @site.covers { cover.programs.has(member) and retires_one(@step, cover) }
  }

fn Stakes.new(site: Site, step: Step) -> Stakes {
  claim identical(result.site, site) and identical(result.step, step)

  retired = step.replaced().filter(program => step.retires(program))
  prove every program: Int { retired.has(program) == retires(step, program) }
  Stakes {
    site: proof_only(site),
    step: proof_only(step),
    with_one_out: covered_with(site, step.out),
    with_one_retired: covered_with(site, retired),
  }
}

fn Stakes.are_held_by(self, earlier: Step) -> Bool {
  claim result == is_held_for_cover(@site, earlier, @step)

  proof one_step_proof.replaced_are_out(earlier)
  has_install = earlier.out.any(program => @with_one_out.has(program) and earlier.installs(program))
  prove has_install == any program in @with_one_out { installs(earlier, program) }
  has_install or earlier.out.any(program => @with_one_retired.has(program))
}

// Returns all the programs of each cover that has one of these.
fn covered_with(site: Site, programs: [Int]) -> Set<Int> {
  claim every member: Int {
    result.has(member) == any cover in site.covers {
      cover.programs.has(member) and any program in cover.programs { programs.has(program) }
    }
  }

  at_stake = site.covers.filter(cover => cover.programs.any(program => programs.has(program)))
  Set.of(at_stake.flat_map(cover => cover.programs))
}
