// Sites of a regular shape, for the tests whose best route is known, and the parts that they're
// made of. Most are far too large for the model.
import ./fields { Field, Slot }
import ./site_file
import ./sites { Mixture, Program, Release, Site }

// Each program has a record of its own, with one field. Layouts are numbered from 1, and layout n
// has the field at byte n, so a release can write several layouts at once.
pub fn reading_of(program: Int, layout: Size) -> Field {
  slot = Slot { offset: layout, count: 1, scalar: :u8, record: "record{program}", meaning: "volts" }
  Field { name: "reading", slot }
}

pub fn total_of(bay: Int, place: Int) -> Field {
  slot = Slot { offset: place * 4, count: 1, scalar: :u32le, record: "bay{bay}", meaning: "kWh" }
  Field { name: "total{place}", slot }
}

pub fn write_if_free(edit release: Release, field: Field) {
  if release.write_over(field.slot) is none {
    release.add_write(field) catch _ { panic("the bytes are free") }
  }
}

// A program that moves a record of its own, and those that it reads, from one layout to the next.
// Each release is named by the layouts that it uses: "12/1" writes both, and reads the first.
pub fn migrating(id: Int, versions: [Str], sources: [Int] = []) -> Program {
  name = "program{id}"
  releases = versions.map(version => {
    var release = Release.new(name, version)
    (written, some(wanted)) = version.cut('/') else panic("a version has a slash")
    for digit in written.bytes {
      write_if_free(edit release, reading_of(id, layout_named(digit)))
    }

    for source in sources {
      release.add_read(reading_of(source, layout_named(wanted[0])))
    }

    Frozen.of(release)
  })

  Program { name, releases }
}

fn layout_named(digit: u8) -> Size {
  digit.to_digit(10) else panic("a layout is named by a digit")
}

// The releases of a program that migrates without a bridge, and with one.
pub const plain: List<Text> = ["1/1", "2/2"]
pub const bridged: List<Text> = ["1/1", "12/1", "2/2"]

// Each program has a bridge, and reads the one before it.
pub fn chain(count: Int) -> List<Program> {
  List.filled_by(count, id => migrating(id, bridged, if id == 0 { [] } else { [id - 1] }))
}

// A program whose releases each make one change. For each new layout, it first writes that beside
// the old one, then reads it from one source after another, and then drops the old one.
pub fn changing_in_stages(id: Int, sources: [Int], layout_count: Int) -> Program {
  var wanted = sources.map(source => reading_of(source, 1)), releases: Mixture = []
  add_release(edit releases, id, [1], wanted)
  for layout in 2..=layout_count {
    add_release(edit releases, id, [layout - 1, layout], wanted)
    for position, source in sources {
      wanted[position] = reading_of(source, layout)
      add_release(edit releases, id, [layout - 1, layout], wanted)
    }

    add_release(edit releases, id, [layout], wanted)
  }

  Program { name: "program{id}", releases }
}

fn add_release(edit releases: Mixture, id: Int, layouts: [Int], wanted: [Field]) {
  var release = Release.new("program{id}", "{releases.size}")
  for layout in layouts { write_if_free(edit release, reading_of(id, layout)) }
  for field in wanted { release.add_read(field) }
  releases.push(Frozen.of(release))
}

// Each program changes in stages. All but the first two read two others, all in the first half.
pub fn staged_tree(count: Int) -> List<Program> {
  List.filled_by(count, id => {
    changing_in_stages(id, if id < 2 { [] } else { [id / 2 - 1, id / 2] }, layout_count: 2)
  })
}

// Each program moves its field into the next one's old byte, halfway through its ten releases.
pub fn trading_places(count: Int) -> Site {
  var text = ""
  for id in 0..count {
    text.add("layout bus old{id}\nfield reading {id} u8 volts\n")
    text.add("layout bus new{id}\nfield reading {(id + 1) % count} u8 volts\n")
    text.add("program program{id}\n")
    for version in 0..10 {
      layout = if version < 5 { "old" } else { "new" }
      text.add("release {version}\nwrites bus {layout}{id} reading\n")
    }
  }

  site_file.parse(text)
}

// Two meters feed five bays, and each relay has a bridge that watches the second meter. In the
// last bay, the bridges watch the meter that's named.
pub fn covered_bays(last_bay: Str) -> Site {
  var text = ""
  for meter in ["first", "second"] {
    text.add("layout {meter} 1\nfield current 0 u8 amps\nprogram {meter}\n")
    for version in 0..2 { text.add("release {version}\nwrites {meter} 1 current\n") }
  }

  for bay in 0..5 {
    for relay in ["main", "backup"] {
      text.add("program {relay}{bay}\n")
      for version, meter in ["first", if bay == 4 { last_bay } else { "second" }, "first"] {
        text.add("release {version}\nwatches {meter} 1 current\n")
      }
    }

    text.add("cover main{bay} backup{bay}\n")
  }

  site_file.parse(text)
}

// The meters of one bay, which all read the clock that's program 0. The old ones are retired, and
// the new ones take over their totals, of which each old meter has one for each new one.
pub fn handing_over(bay: Int, old_count: Int, new_count: Int) -> List<Program> {
  retired = List.filled_by(old_count, giver => {
    name = "old{bay}.{giver}"
    totals = List.filled_by(new_count, taker => total_of(bay, giver * new_count + taker))
    Program { name, releases: [metering(name, totals, clock_layout: 1), absent(name)] }
  })

  retired + List.filled_by(new_count, taker => {
    name = "new{bay}.{taker}"
    totals = List.filled_by(old_count, giver => total_of(bay, giver * new_count + taker))
    Program { name, releases: [absent(name), metering(name, totals, clock_layout: 2)] }
  })
}

fn metering(program: Str, totals: [Field], clock_layout: Size) -> Frozen<Release> {
  var release = Release.new(program, "1")
  release.add_read(reading_of(0, clock_layout))
  for field in totals {
    release.add_read(field)
    write_if_free(edit release, field)
  }

  Frozen.of(release)
}

fn absent(program: Str) -> Frozen<Release> { Frozen.of(Release.new(program, "absent")) }

// Each meter needs a bridge for its display's sake. Release 1.4 keeps its total and 1.5 doesn't.
// But in the first few bays, 1.4 needs a helper's release that can't run. The caller adds program
// 0, which the meters read as a clock, and which has to go from layout 1 to layout 2.
pub fn metered_bays(count: Int, helpless: Int) -> List<Program> {
  var text = ""
  for layout in 1..=2 {
    clock = reading_of(0, layout).slot
    text.add("layout {clock.record} {layout}\n")
    text.add("field time {clock.offset} {clock.scalar.name} {clock.meaning}\n")
  }

  for bay in 0..count {
    text.add("""
      layout bay{bay} 1
        field total   0 u32le kWh
        field old     4 u8    volts
        field new     5 u8    volts
        field help    6 u8    help
        field missing 7 u8    missing
      program meter{bay}
        release 1
          reads  record0 1 time
          reads  bay{bay} 1 total
          writes bay{bay} 1 total old
        release 1.4
          reads  record0 2 time
          reads  bay{bay} 1 total {if bay < helpless { "help" } else { "" }}
          writes bay{bay} 1 total old new
        release 1.5
          reads  record0 2 time
          writes bay{bay} 1 total old new
        release 2
          reads  record0 2 time
          reads  bay{bay} 1 total
          writes bay{bay} 1 total new
      program display{bay}
        release 1
          reads bay{bay} 1 old
        release 2
          reads bay{bay} 1 new
      program helper{bay}
        release 1
        release 2
          reads  bay{bay} 1 missing
          writes bay{bay} 1 help
        release 3

      """)
  }

  site_file.parse(text).programs
}
