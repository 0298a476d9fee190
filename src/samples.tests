// Draws small sites for the tests, crowded enough that their programs get in each other's way.
import random { Rng }
import ./fields { Field, Slot }
import ./shapes { migrating, reading_of, total_of, write_if_free }
import ./sites { Cover, Mixture, Program, Release, Site }

// What's installed is safe. So is what's wanted, but the bridging releases may be anything.
pub fn random_site(seed: Int) -> Site {
  var rng = random.new(seed)
  if rng.chance(0.5) { rewritten_site(edit rng) } else { evolved_site(edit rng) }
}

// Now and then a program's releases are shuffled, so either end may be unsafe.
pub fn careless_site(seed: Int) -> Site {
  var rng = random.new(seed)
  var programs = random_site(rng.below(1 << 32)).programs
  for edit program in programs {
    var releases = copy program.releases
    if rng.chance(0.1) { rng.shuffle(edit releases) }
    program = Program { name: program.name, releases }
  }

  Site { programs }
}

// The wanted releases are drawn afresh, and bridges are mixed from the two ends.
fn rewritten_site(edit rng: Rng) -> Site {
  program_count = rng.between(2, 6)
  place_count = rng.between(2, 8)
  carry_chance = [0.0, 0.1, 0.4][rng.below(3)]
  installed = safe_mixture(edit rng, "old", program_count, place_count, carry_chance)
  wanted = safe_mixture(edit rng, "new", program_count, place_count, carry_chance / 2.0)

  var programs = List<Program>()
  for id, first in installed {
    var releases: Mixture = [first]
    for number in 0..rng.below(3) {
      releases.push(bridge(edit rng, "bridge{number}", first, wanted[id], place_count))
    }

    releases.push(wanted[id])
    programs.push(Program { name: first.program, releases })
  }

  Site { programs }
}

fn safe_mixture(
  edit rng: Rng,
  version: Str,
  program_count: Int,
  place_count: Int,
  carry_chance: F64,
) -> Mixture {
  var releases = List.filled_by(program_count, id => Release.new("program{id}", version))
  for place in 0..place_count {
    if rng.chance(0.4) { continue }
    field = random_field(edit rng, place)
    if releases.any(release => release.write_over(field.slot) is not none) { continue }
    owner = if rng.chance(0.85) { place % program_count } else { rng.below(program_count) }
    write_if_free(edit releases[owner], field)
    for id, edit release in releases {
      if rng.chance(if id == owner { carry_chance } else { 0.4 }) { release.add_read(field) }
    }
  }

  releases.map(release => Frozen.of(release))
}

// A bridge has some of what its neighbors read and write, and now and then a field of its own.
fn bridge(
  edit rng: Rng,
  version: Str,
  first: Release,
  last: Release,
  place_count: Int,
) -> Frozen<Release> {
  var release = Release.new(first.program, version)
  stray = random_field(edit rng, rng.below(place_count))
  for field in first.reads + last.reads {
    if rng.chance(0.3) { release.add_read(field) }
  }

  for field in first.writes + last.writes {
    if rng.chance(0.8) { write_if_free(edit release, field) }
  }

  if rng.chance(0.2) { write_if_free(edit release, stray) }
  Frozen.of(release)
}

data Assignment { field: Field, writer: Int, readers: List<Int> }

// A safe mixture changes a field at a time, and each program that's affected makes a release. So
// fields are often handed from one program to another, and some programs never change.
fn evolved_site(edit rng: Rng) -> Site {
  program_count = rng.between(2, 5)
  var places: List<Assignment?> = List.filled(rng.between(1, 4), none)
  for place in 0..places.size { reassign(edit rng, edit places, place, program_count) }
  var histories = List.filled_by(program_count, id => List.filled(1, release_for(id, 0, places)))
  for version in 1..=rng.between(1, 7) {
    place = rng.below(places.size)
    reassign(edit rng, edit places, place, program_count)
    for id, edit history in histories {
      release = release_for(id, version, places)
      latest = history[history.size - 1]
      if release.reads == latest.reads and release.writes == latest.writes { continue }
      if history.size == 4 or (history.size > 1 and rng.chance(0.3)) { history.pop() }
      history.push(release)
    }
  }

  Site {
    programs: histories.map(history => Program {
      name: history[0].program,
      releases: history.map(release => Frozen.of(release)),
    }),
  }
}

// The place's new field, if it gets one, ousts any that it overlaps.
fn reassign(edit rng: Rng, edit places: List<Assignment?>, place: Int, program_count: Int) {
  places[place] = none
  if rng.chance(0.25) { return }

  field = random_field(edit rng, place)
  for edit other in places {
    if other is some(taken) and taken.field.slot.overlaps(field.slot) { other = none }
  }

  places[place] = Assignment {
    field,
    writer: rng.below(program_count),
    readers: List.filled_by(rng.below(3), _ => rng.below(program_count)),
  }
}

fn release_for(id: Int, version: Int, places: [Assignment?]) -> Release {
  var release = Release.new("program{id}", "{version}")
  for place in places {
    assignment = place else continue
    if assignment.writer == id { write_if_free(edit release, assignment.field) }
    if assignment.readers.has(id) { release.add_read(assignment.field) }
  }

  release
}

// Each place is four bytes, of one of two records. Its fields are mostly the same from one mixture
// to the next, but may differ in name, position, type, length or meaning. A long array runs on over
// the places after it.
fn random_field(edit rng: Rng, place: Int) -> Field {
  record = if place % 2 == 0 { "feeder" } else { "breaker" }
  usual = Slot { offset: place / 2 * 4, count: 1, scalar: :u16le, record, meaning: "usual" }
  slot = match rng.below(20) {
    0 => Slot { ..usual, offset: usual.offset + 1 }
    1 => Slot { ..usual, offset: usual.offset + 2 }
    2 => Slot { ..usual, scalar: :u32le }
    3 => Slot { ..usual, meaning: "other" }
    4 => Slot { ..usual, count: 2 }
    5 => Slot { ..usual, count: 2, scalar: :u8 }
    6 => Slot { ..usual, count: 3 }
    7 => Slot { ..usual, count: 9, scalar: :u8 }
    else => usual
  }

  Field { name: if rng.chance(0.2) { "alias{place}" } else { "field{place}" }, slot }
}

// Every field is a running total, and no layout changes. Totals begin, end and change hands, often
// several at a time, so it tests handovers and fields that can't be prepared. Both ends are safe.
pub fn handover_site(seed: Int) -> Site {
  var rng = random.new(seed)
  program_count = rng.between(2, 5)
  totals = List.filled_by(rng.between(1, 6), place => Field {
    name: "total{place}",
    slot: Slot { offset: place * 4, count: 1, scalar: :u32le, record: "feeder", meaning: "kWh" },
  })

  installed = totals_shared_out(edit rng, "old", program_count, totals)
  bridges = totals_shared_out(edit rng, "bridge", program_count, totals)
  wanted = totals_shared_out(edit rng, "new", program_count, totals)
  Site {
    programs: List.filled_by(program_count, id => {
      var releases: Mixture = [installed[id], wanted[id]]
      if rng.chance(0.4) { releases.insert(1, bridges[id]) }
      Program { name: "program{id}", releases }
    }),
  }
}

// Most totals get a writer, which mostly carries them over. They're read in any order.
fn totals_shared_out(edit rng: Rng, version: Str, program_count: Int, totals: [Field]) -> Mixture {
  var releases = List.filled_by(program_count, id => Release.new("program{id}", version))
  var written = totals.filter(_ => rng.chance(0.75))
  for field in written {
    write_if_free(edit releases[rng.below(program_count)], field)
  }

  for edit release in releases {
    rng.shuffle(edit written)
    for field in written {
      chance = if release.is_writer_of(field.slot) { 0.8 } else { 0.05 }
      if rng.chance(chance) { release.add_read(field) }
    }
  }

  releases.map(release => Frozen.of(release))
}

// Programs need their bridges to change layout, and some of those start a running total afresh. So
// it tests the choice of the bridges that lose the fewest totals.
pub fn lossy_bridge_site(seed: Int) -> Site {
  var rng = random.new(seed)
  count = rng.between(2, 4)
  var programs = List.filled_by(count, id => {
    bridges = List.filled_by(rng.below(if id == 0 { 4 } else { 3 }), number => {
      "{["12/1", "12/1", "12/2", "12/2", "1/2", "2/1"][rng.below(6)]}.{number}"
    })

    others = List.filled_by(count, source => source).filter(source => source != id)
    sources = others.filter(source => rng.chance(if source < id { 0.7 } else { 0.15 }))
    migrating(id, ["1/1"] + bridges + ["2/2"], sources)
  })

  for place in 0..rng.between(1, 4) { add_total(edit rng, edit programs, total_of(0, place)) }
  rng.shuffle(edit programs)
  site = watching_some(edit rng, Site { programs }, [0.0, 0.0, 0.5][rng.below(3)])
  if rng.chance(0.2) { with_covers(edit rng, site.programs) } else { site }
}

// The total mostly stays with one program. Bridges may start it afresh, or leave it out.
fn add_total(edit rng: Rng, edit programs: List<Program>, total: Field) {
  giver = rng.below(rng.between(1, programs.size))
  taker = if rng.chance(0.25) { rng.below(programs.size) } else { giver }
  for id, edit program in programs {
    if id != giver and id != taker { continue }
    last = program.releases.size - 1
    releases = List.filled_by(last + 1, version => {
      var release: Release = copy program.releases[version]
      is_end = version == 0 or version == last
      owner = if version == 0 { giver } else { taker }
      if (is_end and id == owner) or (not is_end and rng.chance(0.8)) {
        write_if_free(edit release, total)
        if rng.chance(if is_end { 0.9 } else { 0.5 }) { release.add_read(total) }
      }

      Frozen.of(release)
    })

    program = Program { name: program.name, releases }
  }
}

// Any of the small sites, with some of its reads made into watches.
pub fn watching_site(seed: Int) -> Site {
  var rng = random.new(seed)
  site = match rng.below(4) {
    0 => handover_site(seed)
    1 => random_site(seed)
    else => rewired_site(edit rng)
  }

  chance = [0.3, 0.7, 1.0][rng.below(3)]
  watching_some(edit rng, site, chance)
}

// Most mixtures are safe, but releases differ in whom they read, and some are empty. Now and then a
// field changes hands while others read it.
fn rewired_site(edit rng: Rng) -> Site {
  program_count = rng.between(3, 6)
  writer_count = rng.between(2, program_count)
  (giver, taker) = (rng.below(program_count), rng.below(program_count))
  has_handover = giver != taker and rng.chance(0.3)
  chance = [0.2, 0.4][rng.below(2)]
  Site {
    programs: List.filled_by(program_count, id => {
      count = rng.between(if has_handover and (id == giver or id == taker) { 2 } else { 1 }, 3)
      releases = List.filled_by(count, version => {
        var release = Release.new("program{id}", "{version}")
        if id < writer_count { write_if_free(edit release, reading_of(id, 1)) }
        if has_handover and id == (if version == 0 { giver } else { taker }) {
          write_if_free(edit release, reading_of(program_count, 1))
        }

        for source in 0..writer_count {
          if source != id and rng.chance(chance) { release.add_read(reading_of(source, 1)) }
        }

        if has_handover and rng.chance(chance) { release.add_read(reading_of(program_count, 1)) }
        Frozen.of(release)
      })

      Program { name: "program{id}", releases }
    }),
  }
}

pub fn watching_all(site: Site) -> Site {
  var rng = random.new(0)
  watching_some(edit rng, site, 1.0)
}

fn watching_some(edit rng: Rng, site: Site, chance: F64) -> Site {
  Site {
    programs: site.programs.map(program => Program {
      name: program.name,
      releases: program.releases.map(release => with_watches(edit rng, release, chance)),
    }),
  }
}

fn with_watches(edit rng: Rng, release: Release, chance: F64) -> Frozen<Release> {
  var watched = release.reads.filter(_ => rng.chance(chance)), watcher = copy release
  rng.shuffle(edit watched)
  for field in watched { watcher.add_watch(field) }
  Frozen.of(watcher)
}

// Adds up to three covers, of two or three programs as a rule. They have no line until written.
pub fn covered_site(seed: Int) -> Site {
  var rng = random.new(seed)
  programs = watching_site(rng.below(1 << 32)).programs
  with_covers(edit rng, programs)
}

// Relays are installed and retired under covers. They only read, so their steps are seldom tied.
pub fn relay_site(seed: Int) -> Site {
  var rng = random.new(seed)
  meter = migrating(0, ["1/1", "1/2"][..rng.between(1, 2)])
  relays = List.filled_by(rng.between(2, 5), position => {
    name = "program{position + 1}"
    releases = List.filled_by(rng.between(2, 3), version => {
      var release = Release.new(name, "{version}")
      if rng.chance(0.6) { release.add_read(reading_of(0, 1)) }
      with_watches(edit rng, release, 0.3)
    })

    Program { name, releases }
  })

  with_covers(edit rng, [meter] + relays)
}

fn with_covers(edit rng: Rng, programs: [Program]) -> Site {
  covers = List.filled_by(rng.between(1, 3), _ => {
    var members = List.filled_by(programs.size, id => id)
    rng.shuffle(edit members)
    members.truncate([1, 2, 2, 2, 3, 3, 3, 3][rng.below(8)])
    Cover { programs: members, line_number: 0 }
  })

  Site { programs, covers }
}

// Follows each release of a program that's upgraded with some that change nothing that's shared.
pub fn with_repeats(site: Site, repeats: Int) -> Site {
  Site {
    programs: site.programs.map(program => {
      count = if program.releases.size == 1 { 1 } else { 1 + repeats }
      releases = program.releases.flat_map(release => {
        List.filled_by(count, number => renamed(release, "{release.version}.{number}"))
      })

      Program { name: program.name, releases }
    }),
    covers: site.covers,
  }
}

fn renamed(release: Release, version: Str) -> Frozen<Release> {
  var twin = Release.new(release.program, version)
  for field in release.reads { twin.add_read(field) }
  for field in release.watches { twin.add_watch(field) }
  for field in release.writes { write_if_free(edit twin, field) }
  Frozen.of(twin)
}
