// Has the search propose a route, and then checks it against the fields themselves.
import ./catalog { Catalog }
import ./safety { Access, Hazard }
import ./search
import ./sites { Mixture, Site }
import ./steps { Step, is_route }

pub type NoRoute =
  | unsafe_start(List<Hazard>)
  | unsafe_end(List<Hazard>)
  | stuck(List<Access>)  // No route prepares all of these fields, which wanted releases carry over.

pub fn plan(site: Site) -> List<Step> {
  claim if succeeds { is_route(site, result) }

  at_start = safety.hazards(site.installed())
  if not at_start.is_empty() { fail NoRoute.unsafe_start(at_start) }
  at_end = safety.hazards(site.wanted())
  if not at_end.is_empty() { fail NoRoute.unsafe_end(at_end) }

  catalog = Catalog(site)
  route = search.find_route(catalog) catch stuck {
    fail NoRoute.stuck(unprepared(site, stuck.programs))
  }

  var mixtures = List<Mixture>(), mixture = site.installed()
  for installed in route {
    for release in installed {
      mixture[catalog.program_of[release]] = catalog.releases[release]
    }

    mixtures.push(mixture)
  }

  steps.check(site, mixtures) else panic("the search proposed an unsafe route")
}

// Stopping the programs all at once would be a route, if it weren't for these fields.
fn unprepared(site: Site, programs: [Int]) -> List<Access> {
  installed = site.installed()
  wanted = site.wanted()
  programs.flat_map(program => {
    release = wanted[program]
    safety.unprepared(installed, release).map(field => Access { release, field })
  })
}
