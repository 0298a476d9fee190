import ./model
import ./site_file

// The meter's total moves to a wider field, and its bridge reads the old one to fill in the new.
const widening = """
  layout feeder v1
    field total 0 u32le kWh
  layout feeder v2
    field total 8 u64le Wh
  program meter
    release old
      reads  feeder v1 total
      writes feeder v1 total
    release bridge
      reads  feeder v1 total
      writes feeder v1 total
      writes feeder v2 total
    release new
      reads  feeder v2 total
      writes feeder v2 total
  program display
    release old
      reads feeder v1 total
    release new
      reads feeder v2 total
  """

fn check_route(combinations: [List<Int>]) -> List<Step>? {
  site = site_file.parse(widening)
  check(site, combinations.map(combination => model.mixture_of(site, combination)))
}

test "a step is one-way if the old release would miss what it carries over" {
  steps = check_route([[1, 0], [1, 1], [2, 1]]) else panic("the route is safe")
  expect steps.map(step => step.is_reversible) == [true, true, false]
  expect steps.map(step => step.replaced()) == [[0], [1], [0]]
}

test "a route is refused if it has an unsafe mixture" {
  expect check_route([[0, 1], [1, 1], [2, 1]]) is none
  expect check_route([[1, 0], [2, 0], [2, 1]]) is none
}

test "a route is refused if a release starts without what it carries over" {
  expect check_route([[2, 1]]) is none
}

test "a route is refused if it ends early" {
  expect check_route([]) is none and check_route([[1, 0], [1, 1]]) is none
}

test "a route is refused if it mixes up its programs" {
  site = site_file.parse(widening)
  expect check(site, [site.installed().reversed(), site.wanted()]) is none
}

// Every mixture here is safe, and every release finds what it carries over.
test "a route is refused if it goes back to an older release" {
  expect check_route([[1, 0], [0, 0], [1, 0], [1, 1], [2, 1]]) is none
  expect check_route([[1, 0], [1, 1], [1, 0], [1, 1], [2, 1]]) is none
}

test "a route is refused if a step replaces nothing" {
  expect check_route([[0, 0], [1, 0], [1, 1], [2, 1]]) is none
  expect check_route([[1, 0], [1, 1], [2, 1], [2, 1]]) is none
}

test "a route is refused if it starts from an unsafe mixture" {
  site = site_file.parse("layout a 1\nfield x 0 u8 m\nprogram p\nrelease 1\nreads a 1 x\nrelease 2")
  expect check(site, [site.wanted()]) is none
}
