import ./samples
import ./shapes { migrating }
import ./site_file
import ./sites { Site }

test "programs are in one cluster only if a change links them" {
  catalog = Catalog(Site {
    programs: [
      migrating(0, ["1/1", "2/2"]),
      migrating(1, ["1/1", "12/1"]),
      migrating(2, ["1/1", "2/2"], sources: [0]),
      migrating(3, ["1/1", "2/1"], sources: [1]),  // What it reads is always written.
    ],
  })

  expect clusters(catalog, Constraints(catalog), Watching(catalog)) == [[0, 2], [1], [3]]
}

test "a program that never gives up a field is still in one cluster with its heir" {
  catalog = Catalog(site_file.parse("""
    layout totals v1
      field import 0 u32le kWh in
    program owner
      release 1
        writes totals v1 import
      release 2
        writes totals v1 import
    program heir
      release 1
      release 2
        reads  totals v1 import
        writes totals v1 import
      release 3
    """))
  expect clusters(catalog, Constraints(catalog), Watching(catalog)) == [[0, 1]]
}

test "a program is stranded if its bridge can't start either" {
  catalog = Catalog(site_file.parse("""
    layout totals v1
      field import 0 u32le kWh in
      field export 4 u32le kWh out
    program bridged
      release 1
      release 2
        writes totals v1 import
      release 3
        reads  totals v1 import
        writes totals v1 import
    program stranded
      release 1
      release 2
        reads  totals v1 export
        writes totals v1 export
      release 3
        reads  totals v1 export
        writes totals v1 export
    """))
  expect stranded_programs(catalog, Constraints(catalog)) == [1]
}

fn bridges_to_try(site: Site) -> Int {
  catalog = Catalog(site)
  constraints = Constraints(catalog)
  watching = Watching(catalog)
  List.filled_by(catalog.releases.size, release => release).count(release => {
    not catalog.installed.has(release)
      and not catalog.is_wanted(release)
      and not is_superseded(catalog, constraints, watching, release)
  })
}

test "more releases that change nothing give the search no more to try" (seed: Int) {
  site = each(samples.random_site(seed), samples.watching_site(seed))
  expect bridges_to_try(samples.with_repeats(site, 5))
    == bridges_to_try(samples.with_repeats(site, 1))
}
