// Numbers a site's releases, and lists who reads and writes each slot.
import ./fields { Slot }
import ./sites { Release, Site }

// A program's position in the site.
pub type ProgramId = Int

// Releases are numbered through the whole site, so a program's are consecutive, oldest first.
pub type ReleaseId = Int

// The lists are in ascending order, and the watchers are among the readers.
pub data Usage {
  slot: Slot,
  readers: List<ReleaseId> = [],
  watchers: List<ReleaseId> = [],
  writers: List<ReleaseId> = [],
}

pub type Catalog {
  pub readonly releases: List<Frozen<Release>> = [],
  pub readonly program_of: List<ProgramId> = [],  // For each release
  pub readonly installed: List<ReleaseId> = [],   // For each program
  pub readonly wanted: List<ReleaseId> = [],      // For each program
  pub readonly usages: List<Usage> = [],          // Sorted by record, and then by offset
}

pub fn Catalog.new(site: Site) -> Catalog {
  var catalog = Catalog {}, usages = Map<Slot, Usage>()
  for program_id, program in site.programs {
    catalog.installed.push(catalog.releases.size)
    for release in program.releases {
      id = catalog.releases.size
      catalog.releases.push(release)
      catalog.program_of.push(program_id)
      for field in release.reads { usage_of(edit usages, field.slot).readers.push(id) }
      for field in release.watches { usage_of(edit usages, field.slot).watchers.push(id) }
      for field in release.writes { usage_of(edit usages, field.slot).writers.push(id) }
    }

    catalog.wanted.push(catalog.releases.size - 1)
  }

  catalog.usages = usages.values().sorted_by(usage => (usage.slot.record[..], usage.slot.offset))
  catalog
}

fn usage_of(edit usages: Map<Slot, Usage>, slot: Slot) -> edit Usage {
  usages.get_or_insert_by(slot, () => Usage { slot })
}

pub fn Catalog.is_wanted(self, release: ReleaseId) -> Bool {
  release == @wanted[@program_of[release]]
}

// Visits each two slots that share a byte, once, and also each slot with itself.
pub fn Catalog.each_overlap(self, visit: fn(Usage, Usage)) {
  for position, first in @usages {
    for second in @usages[position..] {
      if not first.slot.overlaps(second.slot) { break }  // The rest start later still.
      visit(first, second)
    }
  }
}

// Visits each release of one list with each of the other, unless they're of the same program.
pub fn Catalog.each_pair(
  self,
  firsts: [ReleaseId],
  seconds: [ReleaseId],
  visit: fn(ReleaseId, ReleaseId),
) {
  for first in firsts {
    for second in seconds {
      if @program_of[first] != @program_of[second] { visit(first, second) }
    }
  }
}
