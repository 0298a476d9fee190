// How far each step of a route can be brought forward, with the others kept in their order.
import ./sites { Cover, Site }
import ./steps { Step }
import ./ties { Footprint }

// For each step, returns how many of the route's first steps have to stay ahead of it.
pub fn earliest_places(site: Site, route: [Step]) -> List<Int> {
  footprints = route.map(step => Footprint(step))
  List.filled_by(route.size, at => earliest_place(site, route, footprints, at))
}

fn earliest_place(site: Site, route: [Step], footprints: [Footprint], at: Int) -> Int {
  step = route[at]
  at_stake = site.covers.filter(cover => cover.programs.any(program => step.out.has(program)))
  for earlier in reverse 0..at {
    if footprints[earlier].is_tied_to(footprints[at])
        or not at_stake.all(cover => survives_swap(cover, route[earlier], step)) {
      return earlier + 1
    }
  }

  0
}

// Whether the cover holds through both steps, if `later` is done just ahead of `earlier`. Steps
// that aren't tied can still lose one that way, if either installs or retires one of its programs.
fn survives_swap(cover: Cover, earlier: Step, later: Step) -> Bool {
  cover.programs.any(program => {
    not later.out.has(program) and not earlier.before[program].is_empty()
  })
    and cover.programs.any(program => {
      release = if later.out.has(program) { later.after[program] } else { earlier.before[program] }
      not earlier.out.has(program) and not release.is_empty()
    })
}
