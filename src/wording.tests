// Says all that's true of a site, in the words that the program prints. Like the model, it goes
// byte by byte and calls none of the program's rules, nor its report.
import ./fields { Field, Slot }
import ./sites { Mixture, Release, Site }

// Returns the reasons that `--pairs` may give for two releases, which are of the first kind that
// they have. There are none if it mustn't list them.
pub fn pair_reasons(site: Site, one: Release, other: Release) -> List<Text> {
  kinds = [
    collisions(one, other) + collisions(other, one),
    misreads(one, other) + misreads(other, one),
    drops(site, one, other) + drops(site, other, one),
  ]

  reasons = kinds.first_where(kind => not kind.is_empty()) else return []
  reasons.map(((first, second)) => "{first}\n  but {second}")
}

// Returns the reasons that `--pairs` may give why a release can't run at all.
pub fn hopeless_reads(site: Site, reader: Release) -> List<Text> {
  reader.reads.filter(field => not could_be_written(site, field.slot, [reader])).map(field => {
    "{says(reader, "reads", field)}\n  but neither it nor any other program's release writes it"
  })
}

// Returns all that's wrong with one program of a mixture.
pub fn faults(mixture: Mixture, program: Int) -> List<Text> {
  release = mixture[program]
  unwritten = release.reads.filter(field => not mixture.any(writer => writes(writer, field.slot)))
  rivals = mixture.filter(other => other.program != release.program)
  unwritten.map(field => "{says(release, "reads", field)}, with no writer that agrees")
    + rivals
      .flat_map(rival => collisions(release, rival))
      .map(((own, theirs)) => "{own}, and {theirs}")
}

// Names each field that the release would start without, after this mixture.
pub fn missed_carries(release: Release, before: Mixture) -> List<Text> {
  missed = release.reads.filter(field => {
    writes(release, field.slot) and not before.any(writer => writes(writer, field.slot))
  })

  missed.map(field => says(release, "carries over", field))
}

// Names each of these slots that the release carries over.
pub fn carries_among(release: Release, slots: [Slot]) -> List<Text> {
  carried = release.reads.filter(field => slots.has(field.slot) and writes(release, field.slot))
  carried.map(field => says(release, "carries over", field))
}

// Names each field that the release carries over, and that can't be prepared.
pub fn hopeless_carries(site: Site, release: Release) -> List<Text> {
  hopeless = release.reads.filter(field => {
    writes(release, field.slot) and site.programs.all(program => {
      writers = program.releases.filter(writer => writes(writer, field.slot))
      not writers.has(program.releases[0])
        and writers.all(writer => writer.reads.any(own => own.slot == field.slot))
    })
  })

  hopeless.map(field => says(release, "carries over", field))
}

// Forbids each read that would find nothing yet, and each watch of another program that's starting.
// Says who in `after` will write the field.
pub fn early_reads(
  reader: Release,
  have_written: Mixture,
  starting: Mixture,
  after: Mixture,
) -> List<Text> {
  early = reader.reads.filter(field => {
    not have_written.any(writer => writes(writer, field.slot))
      or (reader.watches.any(watched => watched.slot == field.slot)
        and starting.any(writer => writer.program != reader.program and writes(writer, field.slot)))
  })

  early.flat_map(field => {
    after.filter(writer => writes(writer, field.slot)).map(writer => {
      "{says(reader, "mustn't read", field)} until {writer.program} {writer.version} has written it"
    })
  })
}

// Names each field that the release watches, and that one of these writes.
pub fn watches_of(watcher: Release, writers: Mixture) -> List<Text> {
  watcher.watches.flat_map(field => {
    writers
      .filter(writer => writes(writer, field.slot))
      .map(writer => "it watches {described(field)}, which {writer.program} writes")
  })
}

pub fn reads_from(reader: Release, writer: Release) -> Bool {
  reader.reads.any(field => writes(writer, field.slot))
}

// Whether either release uses a byte that the other writes.
pub fn are_linked(one: Release, other: Release) -> Bool {
  (one.reads + one.writes).any(field => not written_over(other, field.slot).is_empty())
    or other.reads.any(field => not written_over(one, field.slot).is_empty())
}

fn collisions(one: Release, other: Release) -> List<(Text, Text)> {
  one.writes.flat_map(own => {
    written_over(other, own.slot)
      .map(theirs => (says(one, "writes", own), says(other, "writes", theirs)))
  })
}

fn misreads(reader: Release, writer: Release) -> List<(Text, Text)> {
  reader.reads.flat_map(wanted => {
    others = written_over(writer, wanted.slot).filter(field => field.slot != wanted.slot)
    others.map(field => (says(reader, "reads", wanted), says(writer, "writes", field)))
  })
}

// The reader could have had a writer, but can't once this other release is running.
fn drops(site: Site, reader: Release, other: Release) -> List<(Text, Text)> {
  dropped = reader.reads.filter(field => {
    could_be_written(site, field.slot, [reader])
      and not could_be_written(site, field.slot, [reader, other])
  })

  dropped.map(
    field => (says(reader, "reads", field), "{other.program} {other.version} doesn't write it")
  )
}

fn could_be_written(site: Site, slot: Slot, running: [Release]) -> Bool {
  running.any(release => writes(release, slot)) or site.programs.any(program => {
    running.all(release => release.program != program.name)
      and program.releases.any(release => writes(release, slot))
  })
}

fn writes(release: Release, slot: Slot) -> Bool { release.writes.any(field => field.slot == slot) }

fn written_over(release: Release, slot: Slot) -> List<Field> {
  release.writes.filter(field => {
    field.slot.record == slot.record and bytes_of(field.slot).any(byte => bytes_of(slot).has(byte))
  })
}

fn bytes_of(slot: Slot) -> List<Int> {
  List.filled_by(slot.count * slot.scalar.size, index => slot.offset + index)
}

fn says(release: Release, verb: Str, field: Field) -> Text {
  "{release.program} {release.version} {verb} {described(field)}"
}

fn described(field: Field) -> Text {
  slot = field.slot
  bytes = bytes_of(slot)
  place = if bytes is [only] { "byte {only}" } else { "bytes {bytes[0]}-{bytes[bytes.size - 1]}" }
  type_name = if slot.count > 1 { "{slot.scalar.name}[{slot.count}]" } else { "{slot.scalar.name}" }
  "{slot.record}.{field.name} ({place}, {type_name}, \"{slot.meaning}\")"
}
