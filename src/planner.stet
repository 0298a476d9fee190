// Has the search propose a route, and then checks it against the fields themselves.
import ./catalog { Catalog }
import ./fields { Slot }
import ./safety { Access, Hazard, is_safe, is_unprepared, writes_slot }
import ./search
import ./sites { Mixture, Site, has_slot }
import ./steps { Step, is_route }

pub type NoRoute =
  | unsafe_start(List<Hazard>)
  | unsafe_end(List<Hazard>)
  | stuck(List<Access>)  // No route prepares all of these fields, which wanted releases carry over.

pub fn plan(site: Site) -> List<Step> {
  claim if succeeds { is_route(site, result) }

  // An unsafe end is always reported, and a refusal only gives reasons that are true.
  claim (fails :unsafe_start(_)) == not is_safe(site.installed())
  claim (fails :unsafe_end(_)) == (is_safe(site.installed()) and not is_safe(site.wanted()))
  claim if fails :unsafe_start(hazards) { hazards == safety.hazards(site.installed()) }
  claim if fails :unsafe_end(hazards) { hazards == safety.hazards(site.wanted()) }
  claim if fails :stuck(causes) {
    every cause in causes { is_cause(site, cause) }
  }

  // If any fields can't be prepared, the refusal lists just those.
  spec has_safe_ends = is_safe(site.installed()) and is_safe(site.wanted())
  claim if has_safe_ends and any access: Access { is_unpreparable_cause(site, access) } {
    fails :stuck(causes)
      and every access: Access { causes.has(access) == is_unpreparable_cause(site, access) }
  }

  at_start = safety.hazards(site.installed())
  if not at_start.is_empty() { fail NoRoute.unsafe_start(at_start) }
  at_end = safety.hazards(site.wanted())
  if not at_end.is_empty() { fail NoRoute.unsafe_end(at_end) }

  catalog = Catalog(site)
  route = search.find_route(catalog) catch stuck {
    fail NoRoute.stuck(unprepared(site, stuck.programs))
  }

  var mixtures = List<Mixture>(), mixture = site.installed()
  for installed in route {
    for release in installed {
      mixture[catalog.program_of[release]] = catalog.releases[release]
    }

    mixtures.push(mixture)
  }

  steps.check(site, mixtures) else panic("the search proposed an unsafe route")
}

spec fn is_cause(site: Site, cause: Access) -> Bool {
  any release in site.wanted() {
    cause.release == release and is_unprepared(site.installed(), release, cause.field)
  }
}

spec fn is_unpreparable_cause(site: Site, cause: Access) -> Bool {
  is_cause(site, cause) and is_always_carried(site, cause.field.slot)
}

// Whether every release that writes the field also carries it over.
spec fn is_always_carried(site: Site, slot: Slot) -> Bool {
  every program in site.programs {
    every release in program.releases {
      if writes_slot(release, slot) { has_slot(release.reads, slot) }
    }
  }
}

// Stopping the programs all at once would be a route, if it weren't for these fields.
fn unprepared(site: Site, programs: [Int]) -> List<Access> {
  claim every cause in result { is_cause(site, cause) }

  installed = site.installed()
  wanted = site.wanted()
  programs.flat_map(program => {
    release = wanted[program]
    safety.unprepared(installed, release).map(field => Access { release, field })
  })
}
