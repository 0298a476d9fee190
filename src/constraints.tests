import ./model
import ./samples
import ./site_file

fn meets_all(catalog: Catalog, combination: [Int], clauses: [Clause]) -> Bool {
  clauses.all(clause => clause.any(release => {
    program = catalog.program_of[release]
    release == catalog.installed[program] + combination[program]
  }))
}

test "the clauses are met by exactly the safe mixtures" (seed: Int) {
  site = samples.random_site(seed)
  catalog = Catalog(site)
  constraints = Constraints(catalog)
  for combination in model.combinations(site) {
    mixture = model.mixture_of(site, combination)
    expect meets_all(catalog, combination, constraints.clauses) == model.is_safe(mixture)
    for id, release in catalog.releases {
      expect meets_all(catalog, combination, constraints.prerequisites[id])
        == model.can_start(release, mixture)
    }
  }
}

test "fields that change together give one clause, and those that don't change give none" {
  site = site_file.parse("""
    layout feeder v1
      field a 0 u8 amps
      field b 1 u8 volts
      field c 2 u8 watts
    program meter
      release 1
        writes feeder v1 a b c
      release 2
        writes feeder v1 c
    program display
      release 1
        reads feeder v1 a b c
      release 2
        reads feeder v1 c
    """)
  expect Constraints(Catalog(site)).clauses == [[0, 3]]
}
