import ./model
import ./samples
import ./shapes { changing_in_stages, migrating }
import ./site_file
import ./sites { Site }

fn first_toll(site: Site, places: Int) -> Toll? {
  catalog = Catalog(site)
  watching = Watching(catalog, site.covers)
  Outlook(catalog, Constraints(catalog), watching).least_toll(catalog.installed, places)
}

// If it were, the search could pass over the best route.
test "the toll is never more than the best route pays" (seed: Int) {
  site = each(
    samples.random_site(seed),
    samples.watching_site(seed),
    samples.covered_site(seed),
    samples.lossy_bridge_site(seed),
  )
  price = model.lowest_price(site) else return
  places = price.stops.sum()
  installs = price.steps - price.stops.size + places
  bridges = installs - site.programs.count(program => program.releases.size > 1)
  expect first_toll(site, places) is some(toll)
    and toll <= Toll {
      losses: price.losses,
      bridges,
      one_way_steps: price.one_way_steps,
      pauses: price.pauses,
    }
}

test "a writer can't skip a layout that's read, nor a reader one that's written" {
  site = Site { programs: [changing_in_stages(0, [], 3), changing_in_stages(1, [0], 3)] }
  expect first_toll(site, places: 0) == Toll { bridges: 3 }
}

test "programs with no bridge between them need places in a stop" {
  site = Site { programs: [migrating(0, ["1/1", "2/2"]), migrating(1, ["1/1", "2/2"], [0])] }
  expect first_toll(site, places: 1) is none
  expect first_toll(site, places: 2) == Toll {}
}

test "a bridge that keeps a cover may also save a one-way step" {
  site = site_file.parse("""
    layout feeder 1
      field current 0 u8 amps
      field trips   1 u8 trips
    program meter
      release 1
        writes feeder 1 current
      release 2
        writes feeder 1 current
    program relay
      release 1
        watches feeder 1 current trips
        writes  feeder 1 trips
      release 1.5
        writes feeder 1 trips
      release 2
        watches feeder 1 current
    cover meter relay
    """)
  expect model.lowest_price(site) == model.Price { steps: 3 }
  expect first_toll(site, places: 0) is some(toll) and toll <= Toll { bridges: 1 }
}
