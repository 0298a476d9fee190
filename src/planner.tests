import random
import ./model { Price }
import ./samples
import ./shapes { bridged, migrating, plain }
import ./site_file
import ./sites { Program }

fn planned_price(site: Site) -> Price? {
  route = plan(site) catch refusal {
    expect refusal is :stuck([_, ..])
      or (refusal is :uncovered(_, _) and not site.covers.is_empty())
    return none
  }

  var price = Price {}
  for step in route {
    expect model.is_safe(step.after)
    expect step.after.all(release => model.can_start(release, step.before))
    expect step.is_reversible == step.before.all(release => model.can_start(release, step.after))
    expect site.covers.all(cover => model.keeps(cover, step.before, step.after))
    price = price.with_step(site, step.before, step.after)
  }

  price
}

test "a route is safe, and as cheap as the model's" (seed: Int) {
  site = each(
    samples.random_site(seed),
    samples.watching_site(seed),
    samples.covered_site(seed),
    samples.lossy_bridge_site(seed),
  )
  expect planned_price(site) == model.lowest_price(site)
}

test "releases that change nothing don't change the price" (seed: Int) {
  site = each(
    samples.random_site(seed),
    samples.watching_site(seed),
    samples.covered_site(seed),
    samples.lossy_bridge_site(seed),
  )
  expect planned_price(samples.with_repeats(site, 2)) == model.lowest_price(site)
}

// The fixed seeds make sure that every kind of answer is compared, on every run.
test "it matches the model on three thousand sites, of every kind" {
  set_time_limit(120s)
  var kinds = Set<Text>()
  for seed in 1000..4000 {
    site = samples.random_site(seed)
    expected = model.lowest_price(site)
    expect (seed, planned_price(site)) == (seed, expected)

    if has_array_over_a_later_field(site) { kinds.add("array") }
    price = expected else {
      kinds.add("no route")
      continue
    }

    kinds.add(if price.stops.size > 1 { "several stops" } else { "{price.stops.size} stops" })
    if price.steps > site.programs.size { kinds.add("bridge") }
    if price.one_way_steps > 0 { kinds.add("one-way") }
  }

  expect kinds
    == Set.of(["no route", "0 stops", "1 stops", "several stops", "bridge", "one-way", "array"])
}

test "it matches the model on three thousand sites with watches and covers" {
  set_time_limit(120s)
  var kinds = Set<Text>()
  for seed in 10_000..13_000 {
    site = samples.covered_site(seed)
    expected = model.lowest_price(site)
    expect (seed, planned_price(site)) == (seed, expected)

    price = expected else continue
    uncovered = planned_price(Site { programs: site.programs }) else panic("it has a route")
    if price.stops > uncovered.stops { kinds.add("stop for cover") }
    if price.steps > uncovered.steps { kinds.add("bridge for cover") }
    if price.pauses > uncovered.pauses { kinds.add("pause for cover") }
  }

  expect kinds == Set.of(["stop for cover", "bridge for cover", "pause for cover"])
}

// Whether a field starts within an array, past its first item.
fn has_array_over_a_later_field(site: Site) -> Bool {
  slots = Catalog(site).usages.map(usage => usage.slot)
  slots.any(array => {
    slots.any(other => array.overlaps(other) and other.offset >= array.offset + array.scalar.size)
  })
}

// North takes over east's total, and south takes over west's. North can only start once west has
// left its bytes, and south once east has. North, east and west would be safe without south, but
// west's total would then go unwritten before south had taken it over.
test "a release that takes over a field joins the group that gives it up" {
  site = site_file.parse("""
    layout site v1
      field import 0 u32le kWh in
      field export 4 u32le kWh out
      field left   8 u8    state
      field right  9 u8    state
    program east
      release 1
        writes site v1 import left
      release 2
    program west
      release 1
        writes site v1 export right
      release 2
    program north
      release 1
      release 2
        reads  site v1 import
        writes site v1 import right
    program south
      release 1
      release 2
        reads  site v1 export
        writes site v1 export left
    """)
  expect planned_price(site) == Price { stops: [4], steps: 1 }
}

// The sites from here on have far too many combinations to try them all.
test "forty meters feed one display, and only those with no bridge stop with it" {
  meters = List.filled_by(40, id => migrating(id, if id % 2 == 0 { bridged } else { plain }))
  display = migrating(40, plain, sources: List.filled_by(40, id => id))
  expect planned_price(Site { programs: meters + [display] }) == Price { stops: [21], steps: 41 }
}

test "forty programs in a chain each need their bridge, except the last" {
  expect planned_price(Site { programs: shapes.chain(40) }) == Price { steps: 79 }
}

// Nobody can drop its old layout until its readers have, so the bridges are no help.
test "twenty programs in a ring must all stop, and skip their bridges" {
  programs = List.filled_by(20, id => migrating(id, bridged, sources: [(id + 1) % 20]))
  expect planned_price(Site { programs }) == Price { stops: [20], steps: 1 }
}

test "forty readers skip the releases that change nothing" {
  history = ["1/1", "1/1.1", "2/2", "2/2.1", "2/2.2"]
  readers = List.filled_by(40, id => migrating(id + 1, history, sources: [0]))
  expect planned_price(Site { programs: readers + [migrating(0, plain)] })
    == Price { stops: [41], steps: 1 }
}

// Each of the first twenty is read by another, so it needs one of its three bridges.
test "forty programs whose releases each make one change need no stop, and no long search" {
  expect planned_price(Site { programs: shapes.staged_tree(40) }) == Price { steps: 60 }
}

// No program feeds one that feeds it, so the price is known. One that's read needs a bridge for
// each change of layout, and one that only reads needs to stop at each layout on the way.
test "any such site is planned quickly, if its readings flow one way" {
  for seed in 0..20 {
    var rng = random.new(seed)
    changes = rng.between(1, 3)
    sources = List.filled_by(30, id => {
      Set.of(List.filled_by(min(id, rng.below(4)), _ => rng.below(id))).keys()
    })

    var programs = List<Program>(), steps = 0
    for id, own in sources {
      programs.push(shapes.changing_in_stages(id, own, layout_count: changes + 1))
      is_read = sources.any(others => others.has(id))
      steps += if is_read { changes + 1 } else if own.is_empty() { 1 } else { changes }
    }

    rng.shuffle(edit programs)
    expect (seed, planned_price(Site { programs })) == (seed, Price { steps })
  }
}

test "six programs that trade places all stop, and skip the releases that change nothing" {
  expect planned_price(shapes.trading_places(6)) == Price { stops: [6], steps: 1 }
}

test "thirty programs in a chain of watches each pause all that come after them" {
  site = samples.watching_all(Site { programs: shapes.chain(30) })
  expect planned_price(site) == Price { steps: 59, pauses: 870 }
}

test "a dozen programs in covered bays take one bridge for each bay, or are refused" {
  expect planned_price(shapes.covered_bays(last_bay: "second")) == Price { steps: 17, pauses: 5 }

  site = shapes.covered_bays(last_bay: "first")
  _ = plan(site) catch refusal {
    expect refusal is :uncovered(cover, :on(step))
      and cover == site.covers[4]
      and step.replaced() == [0]
    return
  }

  panic("the last bay goes out with the first meter")
}

// The relay's field changes hands, and only one of its two writers watches the meter.
test "a meter is replaced while the relay's field is with the writer that doesn't watch it" {
  watch = "watches feeder 1 current"
  (giver_watch, taker_watch) = each((watch, ""), ("", watch))
  meter = "program meter\nrelease 1\nwrites feeder 1 current\nrelease 2\nwrites feeder 1 current"
  (above, below) = each((meter, ""), ("", meter))
  site = site_file.parse("""
    layout feeder 1
      field current 0 u8 amps
      field fault   1 u8 faulted
    {above}
    program giver
      release 1
        {giver_watch}
        writes feeder 1 fault
      release 2
        {giver_watch}
    program taker
      release 1
        {taker_watch}
      release 2
        {taker_watch}
        writes feeder 1 fault
    program relay
      release 1
        watches feeder 1 fault
    {below}
    """)
  expect planned_price(site) == Price { stops: [2], steps: 2, pauses: 2 }
}

// A bay's meters have to stop together, between the clock's two steps, so the price is known.
test "any site whose totals change hands is planned quickly, however they're shared out" {
  for seed in 0..20 {
    var rng = random.new(seed)
    (bay_count, most_meters) = [(40, 2), (20, 3), (1, 40)][seed % 3]
    var programs: List<Program> = [migrating(0, bridged)], stops = List<Int>()
    for bay in 0..bay_count {
      meters = rng.between(max(most_meters - 1, 2), most_meters)
      old_count = [1, meters / 2, meters - 1][rng.below(3)]
      programs += shapes.handing_over(bay, old_count, new_count: meters - old_count)
      stops.push(meters)
    }

    if rng.chance(0.5) { rng.shuffle(edit programs) }
    expected = Price { stops: stops.sorted().reversed(), steps: bay_count + 2 }
    expect (seed, planned_price(Site { programs })) == (seed, expected)
  }
}

// The larger the groups, the more bays the clock's last step involves.
test "thirty bays that each share a meter's totals among six new ones stop a bay at a time" {
  meters = List.filled_by(30, bay => shapes.handing_over(bay, old_count: 1, new_count: 6))
  expect planned_price(Site { programs: [migrating(0, bridged)] + meters.flat_map(bay => bay) })
    == Price { stops: List.filled(30, 7), steps: 32 }
}

test "thirty bays lose just the totals that they must, though no two programs show which" {
  helpless = each(0, 1, 15, 30)
  programs = [shapes.changing_in_stages(0, [], layout_count: 2)] + shapes.metered_bays(30, helpless)
  expect planned_price(Site { programs }) == Price { losses: helpless, steps: 122 }
}

test "such a loss doesn't set off a long search among forty programs with many bridges" {
  programs = shapes.staged_tree(40) + shapes.metered_bays(1, helpless: 1)
  expect planned_price(Site { programs }) == Price { losses: 1, steps: 64 }
}
