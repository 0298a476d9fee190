import ./samples
import ./site_writer

pub const sample = """
  # Every kind of line is here.
  layout feeder v1
    field voltage 0    u16le    feeder #1,   tenths of a volt
    field phases  0x10 f32be[3] degrees

  program meter
    release 1.0
      writes feeder v1 voltage phases
    release 2.0
      reads feeder v1 voltage
  """

pub fn refusal(input: [u8]) -> Text {
  _ = parse(input) catch mistake { return "{mistake.line_number}: {mistake.message}" }
  "accepted"
}

test "it reads layouts, programs and releases" {
  site = parse(sample)
  expect site.programs.map(program => program.releases.map(release => release.title()))
    == [["meter 1.0", "meter 2.0"]]
  expect site.installed()[0].writes.map(field => field.description()) == [
    `feeder.voltage (bytes 0-1, u16le, "feeder #1, tenths of a volt")`,
    `feeder.phases (bytes 16-27, f32be[3], "degrees")`,
  ]
  expect site.installed()[0].reads.is_empty() and site.wanted()[0].writes.is_empty()
  expect site.wanted()[0].reads == site.installed()[0].writes[..1]
}

test "a byte-order mark, CR LF and tabs make no difference" {
  expect parse("\u{feff}" + sample.replace("\n", "\r\n").replace("  ", "\t")) == parse(sample)
}

test "a drawn site reads back as it was written" (seed: Int, style: Int) {
  site = each(samples.random_site(seed), samples.covered_site(seed))
  text = site_writer.text_of(site, style)
  expect parse(text) == site_writer.numbered(site, text)
}

test "a watch is also a read, and a field on both kinds of line is watched" {
  lines = each(
    "watches feeder v1 phases voltage",
    "watches feeder v1 phases voltage phases\nreads feeder v1 phases",
  )
  release = parse("{sample}\n{lines}").wanted()[0]
  expect release.reads.map(field => field.name) == ["voltage", "phases"]
  expect release.watches.map(field => field.name) == ["phases", "voltage"]
}

test "so does a field of any type, place and length" (
  scalar: Scalar,
  offset: Size,
  count: Count,
  style: Int,
) {
  slot = Slot { offset, count, scalar, record: "Zähler", meaning: "Phase #2, décalée, in °" }
  var release = Release.new("meter", "1")
  release.add_read(Field { name: "in", slot })
  release.add_write(Field { name: "out", slot })
  site = Site { programs: [Program { name: "meter", releases: [Frozen.of(release)] }] }
  expect parse(site_writer.text_of(site, style)) == site
}

test "a cover keeps its line, and its programs in the order that it names them" {
  site = parse("{sample}\ncover meter\nprogram relay\nrelease 1\n\ncover relay meter")
  expect site.covers
    == [Cover { programs: [0], line_number: 11 }, Cover { programs: [1, 0], line_number: 15 }]
}

test "a cover names programs above it, once each" {
  expect refusal("{sample}\ncover") == "11: expected `cover PROGRAM...`"
  expect refusal("{sample}\ncover meter relay\nprogram relay\nrelease 1")
    == "11: there's no program relay above this line"
  expect refusal("{sample}\ncover meter meter") == "11: the cover names meter twice"
}

test "a cover ends the program or layout above it" {
  expect refusal("{sample}\ncover meter\nrelease 3") == "12: a release has to be in a program"
  expect refusal("{sample}\ncover meter\nwatches feeder v1 phases")
    == "12: `watches` has to be in a release"
  expect refusal("{sample}\nlayout a 1\ncover meter\nfield x 0 u8 m")
    == "13: a field has to be in a layout"
}

test "a line that's malformed or out of place is refused" {
  expect refusal("") == "1: the file ends without listing a program"
  expect refusal("\nrecord a")
    == "2: expected layout, field, program, release, reads, watches, writes or cover, but found record"
  expect refusal("program a b") == "1: expected `program NAME`"
  expect refusal("layout a 1\nfield x 0 u8") == "2: expected `field NAME OFFSET TYPE MEANING...`"
  expect refusal("program a\nfield x 0 u8 volts") == "2: a field has to be in a layout"
  expect refusal("program a\nlayout a 1\nrelease 1") == "3: a release has to be in a program"
  expect refusal("{sample}\nprogram b\nreads feeder v1 phases")
    == "12: `reads` has to be in a release"
  expect refusal("{sample}\nlayout a 1\nwrites feeder v1 phases")
    == "12: `writes` has to be in a release"
  expect refusal("{sample}\nprogram b\nwatches feeder v1 phases")
    == "12: `watches` has to be in a release"
  expect refusal("{sample}\nwatches feeder v1") == "11: expected `watches RECORD VERSION FIELD...`"
  expect refusal("program a\nprogram b\nrelease 1") == "1: program a has no release"
  expect refusal("program a\u{1b}[0m") == "1: the line has a control character"
  expect refusal([0xff]) == "1: the line isn't UTF-8"
}

test "a name that's repeated or unknown is refused" {
  expect refusal("{sample}\nlayout feeder v1") == "11: layout feeder v1 is listed twice"
  expect refusal("{sample}\nprogram meter") == "11: program meter is listed twice"
  expect refusal("{sample}\nrelease 1.0") == "11: release meter 1.0 is listed twice"
  expect refusal("layout a 1\nfield x 0 u8 m\nfield x 1 u8 m") == "3: field x is listed twice"
  expect refusal("{sample}\nreads feeder v2 phases")
    == "11: there's no layout feeder v2 above this line"
  expect refusal("{sample}\nreads feeder v1 amps") == "11: layout feeder v1 has no field amps"
}

test "a bad offset is refused" {
  offset = each("-1", "+1", "0x", "1.5", "0x100000000000001", "99999999999999999999")
  expect refusal("layout a 1\nfield x {offset} u8 m")
    == "2: {offset} isn't an offset, such as 16 or 0x10"
}

test "a bad type is refused" {
  name = each("u16", "u8[0]", "u8[]", "u8[2", "u8[2][2]", "u8[99999999999999999999]")
  expect refusal("layout a 1\nfield x 0 {name} m")
    == "2: {name} isn't a type, such as u8, i16be, f32le or u32le[4]"
}

test "a release that writes over its own field is refused, however far out it is" {
  layout = "layout a 1\nfield x 0x100000000000000 u64le[0x100000000000000] m\nfield y 0 u8 m"
  expect refusal("{layout}\nprogram p\nrelease 1\nwrites a 1 x y") == "accepted"
  expect refusal("layout a 1\nfield x 0 u8 m\nfield y 0 i8 m\nprogram p\nrelease 1\nwrites a 1 x y")
    == `6: p 1 writes a.y (byte 0, i8, "m") over a.x (byte 0, u8, "m")`
}

test "damaged input is read or refused, without a panic" (position: u16, new_byte: u8?) {
  var input = copy sample.bytes
  index = Int(position) % input.size
  if new_byte is some(byte) { input[index] = byte } else { input.truncate(index) }
  _ = refusal(input)
}
