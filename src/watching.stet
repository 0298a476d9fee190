// Boils a site's watches down to links between releases, so that the search can tell whom a move
// pauses, and which covers lapse, without looking at a field. The links are only true of safe
// combinations.
import graph
import ./catalog { Catalog, ProgramId, ReleaseId }
import ./constraints { has_all_later }
import ./sites { Cover }

pub type Watching {
  pub readonly catalog: read Catalog,
  // For each release, the releases of other programs that it watches, and those that watch it.
  sources: List<Set<ReleaseId>>,
  watchers: List<Set<ReleaseId>>,
  // For each program, the releases that watch it whichever release it runs, in ascending order.
  pub readonly sure_watchers: List<List<ReleaseId>>,
  pub readonly counts_pauses: Bool = false,
  pub readonly covers: List<Cover>,
  is_in_a_cover: List<Bool>,  // For each program
}

// A program that's out, and the one whose field it watches, unless it's replaced.
pub data Outage { program: ProgramId, cause: ProgramId? = none }

pub fn Watching.new(catalog: Catalog, covers: [Cover] = []) -> Watching {
  var watching = Watching.of_programs(catalog, covers, _ => true)
  watching.counts_pauses = watching.sources.any(writers => not writers.is_empty())
  watching
}

// Only takes notice of the watches that could take out a cover's program.
pub fn Watching.for_covers(catalog: Catalog, covers: [Cover]) -> Watching {
  var sources = List.filled(catalog.installed.size, List<ProgramId>())
  Watching(catalog).each_link((watcher, source) => sources[watcher].push_unique(source))
  members = covers.flat_map(cover => cover.programs)
  upstream = graph.reachable(members, program => sources[program])
  Watching.of_programs(catalog, covers, program => upstream.has(program))
}

fn Watching.of_programs(
  catalog: Catalog,
  covers: [Cover],
  matters: fn(ProgramId) -> Bool,
) -> Watching {
  links = List.filled(catalog.releases.size, Set<ReleaseId>())
  var watching = Watching {
    catalog,
    sources: links,
    watchers: links,
    sure_watchers: List.filled(catalog.installed.size, List<ReleaseId>()),
    covers: copy covers,
    is_in_a_cover: List.filled(catalog.installed.size, false),
  }

  for cover in covers {
    for program in cover.programs { watching.is_in_a_cover[program] = true }
  }

  for usage in catalog.usages {
    for watcher in usage.watchers {
      if usage.writers.has(watcher) or not matters(catalog.program_of[watcher]) { continue }
      watching.add(watcher, usage.writers)
    }
  }

  for edit watchers in watching.sure_watchers { watchers.sort() }
  watching
}

fn Watching.add(edit self, watcher: ReleaseId, writers: [ReleaseId]) {
  catalog = @catalog
  others = writers.filter(writer => catalog.program_of[writer] != catalog.program_of[watcher])
  source = catalog.program_of[others.first() else return]
  if others.any(writer => catalog.program_of[writer] != source) {
    for writer in others { @link(watcher, writer) }
  } else if not @is_sure(watcher, source) {
    // Linking all of its releases keeps a mere change of layout from looking like a new watch.
    @sure_watchers[source].push(watcher)
    for writer in catalog.installed[source]..=catalog.wanted[source] { @link(watcher, writer) }
  }
}

fn Watching.link(edit self, watcher: ReleaseId, writer: ReleaseId) {
  @sources[watcher].add(writer)
  @watchers[writer].add(watcher)
}

// Visits each two programs of which the first may watch the second, or that share a cover.
pub fn Watching.each_link(self, visit: fn(ProgramId, ProgramId)) {
  for watcher, writers in @sources {
    for writer in writers {
      visit(@catalog.program_of[watcher], @catalog.program_of[writer])
    }
  }

  for cover in @covers {
    for program in cover.programs { visit(cover.programs[0], program) }
  }
}

// Returns who is out while these programs are replaced, if `running` has each program's release.
pub fn Watching.outages(self, replaced: [ProgramId], running: [ReleaseId]) -> List<Outage> {
  @spread(@watchers, replaced, running)
}

// Returns the programs whose replacing would take this one out, including itself.
pub fn Watching.upstream(self, program: ProgramId, running: [ReleaseId]) -> List<ProgramId> {
  @spread(@sources, [program], running).map(outage => outage.program)
}

fn Watching.spread(
  self,
  links: [Set<ReleaseId>],
  starts: [ProgramId],
  running: [ReleaseId],
) -> List<Outage> {
  var reached = starts.map(program => Outage { program })
  var is_reached = List.filled(running.size, false), done = 0
  for program in starts { is_reached[program] = true }
  while done < reached.size {  // The list grows as we go.
    cause = reached[done].program
    for release in links[running[cause]] {
      program = @catalog.program_of[release]
      if running[program] != release or is_reached[program] { continue }
      is_reached[program] = true
      reached.push(Outage { program, cause })
    }

    done += 1
  }

  reached
}

// Returns a cover that has no program in service during these outages.
pub fn Watching.lapsed_cover(self, outages: [Outage], running: [ReleaseId]) -> read Cover? {
  @covers.first_where(cover => cover.programs.all(program => {
    @is_empty(running[program]) or outages.any(outage => outage.program == program)
  }))
}

pub fn Watching.is_empty(self, release: ReleaseId) -> Bool { @catalog.releases[release].is_empty() }

// Whether running `incoming` in place of `outgoing` could make any later step worse.
pub fn Watching.is_riskier(self, incoming: ReleaseId, outgoing: ReleaseId) -> Bool {
  @adds_link(incoming, outgoing) or @leaves_covers(incoming, outgoing)
}

// Whether it would take a cover's program out of service.
pub fn Watching.leaves_covers(self, incoming: ReleaseId, outgoing: ReleaseId) -> Bool {
  @is_in_a_cover[@catalog.program_of[incoming]] and @is_empty(incoming) and not @is_empty(outgoing)
}

// Whether it would watch a release, or be watched by one, that `outgoing` isn't linked to.
pub fn Watching.adds_link(self, incoming: ReleaseId, outgoing: ReleaseId) -> Bool {
  not @sources[outgoing].has_all(@sources[incoming])
    or not @watchers[outgoing].has_all(@watchers[incoming])
}

// Whether the release watches the program, whichever release that runs.
pub fn Watching.is_sure(self, watcher: ReleaseId, source: ProgramId) -> Bool {
  @sure_watchers[source].has(watcher)
}

// Whether its later releases do too.
pub fn Watching.is_lasting(self, watcher: ReleaseId, source: ProgramId) -> Bool {
  watchers = @sure_watchers[source]
  watchers.find(watcher) is some(position) and has_all_later(@catalog, watchers, position)
}
