// How far each step of a route can be brought forward, with the others kept in their order.
import ./steps { Step }
import ./ties { Footprint }

// For each step, returns how many of the route's first steps have to stay ahead of it.
pub fn earliest_places(route: [Step]) -> List<Int> {
  footprints = route.map(step => Footprint(step))
  List.filled_by(route.size, at => {
    latest = footprints[..at].find_last_where(earlier => earlier.is_tied_to(footprints[at]))
    if latest is some(position) { position + 1 } else { 0 }
  })
}
