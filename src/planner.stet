// Has the search propose a route, and then checks it against the fields themselves.
import ./catalog { Catalog }
import ./covers { Lapse, is_first_lapse, keeps }
import ./fields { Slot }
import ./safety { Access, Hazard, is_safe, is_unprepared, is_written }
import ./search
import ./sites { Cover, Mixture, Site, has_slot }
import ./steps { Step, is_route }

pub type NoRoute =
  | unsafe_start(List<Hazard>)
  | unsafe_end(List<Hazard>)
  | stuck(List<Access>)  // No route prepares all of these fields, which wanted releases carry over.
  | uncovered(Cover, Lapse)  // No route keeps this cover along with those above it.

pub fn plan(site: Site) -> List<Step> {
  claim if succeeds { is_route(site, result) }
  claim if succeeds {
    every cover in site.covers { keeps(site, result, cover) }
  }

  // An unsafe end is always reported, and a refusal only gives reasons that are true.
  claim (fails :unsafe_start(_)) == not is_safe(site.installed())
  claim (fails :unsafe_end(_)) == (is_safe(site.installed()) and not is_safe(site.wanted()))
  claim if fails :unsafe_start(hazards) { hazards == safety.hazards(site.installed()) }
  claim if fails :unsafe_end(hazards) { hazards == safety.hazards(site.wanted()) }
  claim if fails :stuck(causes) {
    every cause in causes { is_cause(site, cause) }
  }

  claim if fails :uncovered(cover, lapse) {
    any route: List<Step> {
      is_route(site, route) and is_first_to_lapse(site, route, cover, lapse)
    }
  }

  // If any fields can't be prepared, the refusal lists just those.
  spec has_safe_ends = is_safe(site.installed()) and is_safe(site.wanted())
  claim if has_safe_ends and any access: Access { is_unpreparable_cause(site, access) } {
    fails :stuck(causes)
      and every access: Access { causes.has(access) == is_unpreparable_cause(site, access) }
  }

  at_start = safety.hazards(site.installed())
  if not at_start.is_empty() { fail NoRoute.unsafe_start(at_start) }
  at_end = safety.hazards(site.wanted())
  if not at_end.is_empty() { fail NoRoute.unsafe_end(at_end) }
  hopeless = unpreparable(site)
  if not hopeless.is_empty() { fail NoRoute.stuck(hopeless) }

  catalog = Catalog(site)
  proposal = search.find_route(catalog, site.covers) catch stuck {
    fail NoRoute.stuck(unprepared(site, stuck.programs))
  }

  var mixtures = List<Mixture>(), mixture = site.installed()
  for installed in proposal.route {
    for release in installed {
      mixture[catalog.program_of[release]] = catalog.releases[release]
    }

    mixtures.push(mixture)
  }

  route = steps.check(site, mixtures) else panic("the search proposed an unsafe route")
  if site.covers[..proposal.covers_kept].any(
    cover => covers.first_lapse(site, route, cover) is not none
  ) {
    panic("the search proposed a route on which a cover lapses")
  }

  refused = site.covers.get(proposal.covers_kept) else return route
  lapse = covers.first_lapse(site, route, refused)
    else panic("the search gave up on a cover that it kept")
  fail NoRoute.uncovered(refused, lapse)
}

// Whether the route keeps the covers above this one, and this one first lapses there.
spec fn is_first_to_lapse(site: Site, route: [Step], cover: Cover, lapse: Lapse) -> Bool {
  is_first_lapse(site, route, cover, lapse) and any above, listed in site.covers {
    listed == cover and every kept in site.covers[..above] { keeps(site, route, kept) }
  }
}

spec fn is_cause(site: Site, cause: Access) -> Bool {
  any release in site.wanted() {
    cause.release == release and is_unprepared(site.installed(), release, cause.field)
  }
}

spec fn is_unpreparable_cause(site: Site, cause: Access) -> Bool {
  is_cause(site, cause) and is_always_carried(site, cause.field.slot)
}

// Whether every release that writes the field also carries it over.
spec fn is_always_carried(site: Site, slot: Slot) -> Bool {
  every program in site.programs {
    every release in program.releases {
      if has_slot(release.writes, slot) { has_slot(release.reads, slot) }
    }
  }
}

// The harm in refusing before the search would be to miss a route. But there's none, since the
// first release to write such a field would have to find it written already.
pub proof fn no_route_is_missed(site: Site, route: [Step], cause: Access) {
  require is_unpreparable_cause(site, cause)
  claim not is_route(site, route)

  if is_route(site, route) and not route.is_empty() {
    stays_unwritten(site, route, cause.field.slot, route.size - 1)
  }
}

proof fn stays_unwritten(site: Site, route: [Step], slot: Slot, at: Int) {
  require is_route(site, route), 0 <= at < route.size
  require is_always_carried(site, slot), not is_written(site.installed(), slot)
  claim not is_written(route[at].after, slot)

  if at > 0 { stays_unwritten(site, route, slot, at - 1) }
  prove not is_written(route[at].before, slot)
  prove every id, release in route[at].after {
    site.programs[id].releases.has(release)
      and if has_slot(release.writes, slot) { has_slot(release.reads, slot) }
  }
}

// Returns the fields that wanted releases carry over, and that can't be prepared.
fn unpreparable(site: Site) -> List<Access> {
  claim every access: Access { result.has(access) == is_unpreparable_cause(site, access) }

  preparable = preparable_slots(site)
  site.wanted().flat_map(release => {
    release.reads
      .filter(field => not preparable.has(field.slot) and release.is_writer_of(field.slot))
      .map(field => Access { release, field })
  })
}

// Returns the slots that something installed writes, or that some release starts afresh.
fn preparable_slots(site: Site) -> Set<Slot> {
  claim every slot: Slot {
    result.has(slot) == (is_written(site.installed(), slot) or not is_always_carried(site, slot))
  }

  installed = site.installed().flat_map(release => release.writes.map(field => field.slot))
  afresh = site.programs.flat_map(program => {
    program.releases.flat_map(release => release.started_afresh())
  })

  prove every program in site.programs {
    every release in program.releases {
      every field in release.writes {
        afresh.has(field.slot) or has_slot(release.reads, field.slot)
      }
    }
  }

  Set.of(installed + afresh)
}

// Stopping the programs all at once would be a route, if it weren't for these fields. A bridge may
// prepare some of them, so they only show where to look.
fn unprepared(site: Site, programs: [Int]) -> List<Access> {
  claim every cause in result { is_cause(site, cause) }

  installed = site.installed()
  wanted = site.wanted()
  programs.flat_map(program => {
    release = wanted[program]
    safety.unprepared(installed, release).map(field => Access { release, field })
  })
}
