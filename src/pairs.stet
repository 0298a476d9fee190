// Finds the releases that can't run together, or at all, whatever else is installed.
import ./catalog { Catalog, ProgramId, ReleaseId, Usage }
import ./fields { Field, Slot }
import ./safety { Access }
import ./sites { Release }

pub type Conflict =
  | collision(Access, Access)  // Both write one byte.
  | misread(Access, Access)  // The first reads bytes that the second writes as something else.
  | dropped(Access, Frozen<Release>)  // Only the second's program could write it, and this doesn't.

// Returns one reason for each pair, in the order of the site file. If a pair has several, it's one
// of the kind that's listed first above.
pub fn incompatible(catalog: Catalog) -> List<Conflict> {
  var found: Found = Map()
  catalog.each_overlap((first, second) => {
    catalog.each_pair(first.writers, second.writers, (a, b) => {
      note(edit found, a, b, () => {
        :collision(writing(catalog, a, first.slot), writing(catalog, b, second.slot))
      })
    })
  })

  catalog.each_overlap((first, second) => {
    if first.slot == second.slot { return }
    note_misreads(edit found, catalog, first, second)
    note_misreads(edit found, catalog, second, first)
  })

  for usage in catalog.usages {
    for reader in usage.readers { note_drops(edit found, catalog, usage, reader) }
  }

  found.entry_list().sorted_by(entry => entry.key).map(entry => entry.value)
}

// Returns a read that could never have a writer, for each release that has one, in the order of the
// site file.
pub fn hopeless_reads(catalog: Catalog) -> List<Access> {
  var found = Map<ReleaseId, Access>()
  for usage in catalog.usages {
    for reader in usage.readers {
      if usage.writers.has(reader) or not sources(catalog, usage, reader).is_empty() { continue }
      _ = found.get_or_insert_by(reader, () => reading(catalog, reader, usage.slot))
    }
  }

  found.entry_list().sorted_by(entry => entry.key).map(entry => entry.value)
}

type Found = Map<(ReleaseId, ReleaseId), Conflict>

fn note(edit found: Found, a: ReleaseId, b: ReleaseId, conflict: fn() -> Conflict) {
  _ = found.get_or_insert_by((min(a, b), max(a, b)), conflict)
}

fn note_misreads(edit found: Found, catalog: Catalog, wanted: Usage, written: Usage) {
  catalog.each_pair(wanted.readers, written.writers, (reader, writer) => {
    note(edit found, reader, writer, () => {
      :misread(reading(catalog, reader, wanted.slot), writing(catalog, writer, written.slot))
    })
  })
}

// If two programs can write the slot then no single release is to blame, so there's no pair.
fn note_drops(edit found: Found, catalog: Catalog, usage: Usage, reader: ReleaseId) {
  if usage.writers.has(reader) { return }
  [source] = sources(catalog, usage, reader) else return

  for release in catalog.installed[source]..=catalog.wanted[source] {
    if usage.writers.has(release) { continue }
    note(edit found, reader, release, () => {
      :dropped(reading(catalog, reader, usage.slot), catalog.releases[release])
    })
  }
}

// Returns the programs, besides the reader's own, that have a release which writes the slot.
fn sources(catalog: Catalog, usage: Usage, reader: ReleaseId) -> List<ProgramId> {
  var programs = usage.writers.map(writer => catalog.program_of[writer])
  programs.retain(program => program != catalog.program_of[reader])
  programs.dedup()
  programs
}

fn reading(catalog: Catalog, reader: ReleaseId, slot: Slot) -> Access {
  release = catalog.releases[reader]
  Access { release, field: field_in(release.reads, slot) }
}

fn writing(catalog: Catalog, writer: ReleaseId, slot: Slot) -> Access {
  release = catalog.releases[writer]
  Access { release, field: field_in(release.writes, slot) }
}

fn field_in(accessed: [Field], slot: Slot) -> Field {
  accessed.first_where(field => field.slot == slot) else panic("the catalog lists this access")
}
