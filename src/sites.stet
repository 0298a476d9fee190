// The programs of a substation, and what each of their releases reads and writes.
import ./fields { Field, Slot, share_a_byte }

pub type Release {
  pub readonly program: Text,
  pub readonly version: Text,
  pub readonly reads: List<Field> = [],
  pub readonly writes: List<Field> = [],
  // The reads that the release can't go on without, in the order of its `watches` lines.
  pub readonly watches: List<Field> = [],
  // Most releases have nothing to do with most records, so this saves looking through their fields.
  records: Set<Text> = Set(),
}
  claim every field in @reads { @records.has(field.slot.record) }
  claim every field in @writes { @records.has(field.slot.record) }
  claim every field in @watches { has_slot(@reads, field.slot) }

  // A release never writes one of its own fields over another.
  claim every a in @writes {
    every b in @writes { a.slot == b.slot or not share_a_byte(a.slot, b.slot) }
  }

// The releases are in order of age. The first is installed, the last is wanted, and any between
// them are bridging releases.
pub data Program { name: Text, releases: List<Frozen<Release>> } where releases.size > 0

// At least one of these programs always has to be in service. They're positions in the site, in the
// order that the line names them.
pub data Cover { programs: List<Int>, line_number: Int }

pub data Site { programs: List<Program>, covers: List<Cover> = [] }

// One release of each program, in the order of the site's programs.
pub type Mixture = List<Frozen<Release>>

pub data Overwrites { earlier: Field }

pub fn Release.new(program: Str, version: Str) -> Release {
  claim result.program == program and result.version == version
  claim result.reads.is_empty() and result.writes.is_empty() and result.watches.is_empty()

  Release { program, version }
}

pub spec fn has_slot(accessed: [Field], slot: Slot) -> Bool {
  any field in accessed { field.slot == slot }
}

// Whether `later` is `earlier`, with nothing done to it but to add fields.
pub spec fn grows_into(earlier: Release, later: Release) -> Bool {
  later.program == earlier.program
    and later.version == earlier.version
    and earlier.reads.is_prefix_of(later.reads)
    and earlier.writes.is_prefix_of(later.writes)
    and earlier.watches.is_prefix_of(later.watches)
}

// A field that's in two of a release's layouts is only kept once, here and below.
pub fn Release.add_read(edit self, field: Field) {
  claim has_slot(@reads, field.slot) and grows_into(old self, self)
  claim @reads == old @reads or @reads == old @reads + [field]
  claim @writes == old @writes and @watches == old @watches

  if @read_of(field.slot) is not none { return }

  @records.add(field.slot.record)
  @reads.push(field)
}

pub fn Release.add_watch(edit self, field: Field) {
  claim has_slot(@watches, field.slot) and grows_into(old self, self)
  claim @watches == old @watches or @watches == old @watches + [field]
  claim @reads == old @reads or @reads == old @reads + [field]
  claim @writes == old @writes

  @add_read(field)
  if not @is_watcher_of(field.slot) { @watches.push(field) }
}

pub fn Release.add_write(edit self, field: Field) {
  claim if succeeds { has_slot(@writes, field.slot) }
  claim grows_into(old self, self)
  claim @writes == old @writes or @writes == old @writes + [field]
  claim @reads == old @reads and @watches == old @watches
  claim fails == any own in old @writes {
    own.slot != field.slot and share_a_byte(own.slot, field.slot)
  }

  if @is_writer_of(field.slot) { return }
  if @write_over(field.slot) is some(earlier) { fail Overwrites { earlier } }

  @records.add(field.slot.record)
  @writes.push(field)
}

pub fn Release.read_of(self, slot: Slot) -> read Field? {
  claim (result is none) == not has_slot(@reads, slot)

  if not @records.has(slot.record) { return none }
  @reads.first_where(field => field.slot == slot)
}

// Finds a field that the release writes to any of the slot's bytes.
pub fn Release.write_over(self, slot: Slot) -> read Field? {
  claim (result is none) == every field in @writes { not share_a_byte(field.slot, slot) }

  if not @records.has(slot.record) { return none }
  @writes.first_where(field => field.slot.overlaps(slot))
}

pub fn Release.is_writer_of(self, slot: Slot) -> Bool {
  claim result == has_slot(@writes, slot)

  @records.has(slot.record) and @writes.any(field => field.slot == slot)
}

pub fn Release.is_watcher_of(self, slot: Slot) -> Bool {
  claim result == has_slot(@watches, slot)

  @watches.any(field => field.slot == slot)
}

// Returns the fields whose values the release takes over from whoever wrote them before it started.
pub fn Release.carried_over(self) -> List<Field> {
  claim result == @reads.filter(field => has_slot(@writes, field.slot))

  written_slots = Set.of(@writes.map(field => field.slot))
  @reads.filter(field => written_slots.has(field.slot))
}

// Returns the slots that the release writes, and doesn't carry over.
pub fn Release.started_afresh(self) -> List<Slot> {
  claim every slot: Slot {
    result.has(slot) == (has_slot(@writes, slot) and not has_slot(@reads, slot))
  }

  read_slots = Set.of(@reads.map(field => field.slot))
  @writes.map(field => field.slot).filter(slot => not read_slots.has(slot))
}

// An empty release stands for a program that isn't running.
pub fn Release.is_empty(self) -> Bool { @reads.is_empty() and @writes.is_empty() }

pub fn Release.title(self) -> Text { "{@program} {@version}" }

pub fn Site.installed(self) -> Mixture {
  claim result.size == @programs.size
  claim every id, program in @programs { program.releases.first() == result[id] }

  @programs.map(program => program.releases[0])
}

pub fn Site.wanted(self) -> Mixture {
  claim result.size == @programs.size
  claim every id, program in @programs { program.releases.last() == result[id] }

  @programs.map(program => program.releases[program.releases.size - 1])
}

// Whether the mixture has one of each program's own releases.
pub fn Site.offers(self, mixture: Mixture) -> Bool {
  claim result
    == (mixture.size == @programs.size
      and every id, program in @programs { program.releases.has(mixture[id]) })

  if mixture.size != @programs.size { return false }
  for id, program in @programs {
    if not program.releases.has(mixture[id]) { return false }
  }

  true
}

// Whether a program stays as it is, or moves to a release that's listed later.
pub spec fn never_goes_back(program: Program, from: Frozen<Release>, to: Frozen<Release>) -> Bool {
  from == to
    or (program.releases.find(from) is some(older)
      and program.releases.find(to) is some(newer)
      and older < newer)
}

// Whether each program that changes is given a newer release.
pub fn Site.is_upgrade(self, before: Mixture, after: Mixture) -> Bool {
  require before.size == @programs.size, after.size == @programs.size
  claim result == every id, program in @programs { never_goes_back(program, before[id], after[id]) }

  for id, program in @programs {
    if before[id] == after[id] { continue }
    older = program.releases.find(before[id]) else return false
    newer = program.releases.find(after[id]) else return false
    if newer <= older { return false }
  }

  true
}
