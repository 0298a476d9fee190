import random
import ./samples
import ./site_writer

const sample = """
  # Every kind of line is here.
  layout feeder v1
    field voltage 0    u16le    feeder #1,   tenths of a volt
    field phases  0x10 f32be[3] degrees

  program meter
    release 1.0
      writes feeder v1 voltage phases
    release 2.0
      reads feeder v1 voltage
  """

fn refusal(input: [u8]) -> Text {
  _ = parse(input) catch mistake { return "{mistake.line_number}: {mistake.message}" }
  "accepted"
}

test "it reads layouts, programs and releases" {
  site = parse(sample)
  expect site.programs.map(program => program.releases.map(release => release.title()))
    == [["meter 1.0", "meter 2.0"]]
  expect site.installed()[0].writes.map(field => field.description()) == [
    `feeder.voltage (bytes 0-1, u16le, "feeder #1, tenths of a volt")`,
    `feeder.phases (bytes 16-27, f32be[3], "degrees")`,
  ]
  expect site.installed()[0].reads.is_empty() and site.wanted()[0].writes.is_empty()
  expect site.wanted()[0].reads == site.installed()[0].writes[..1]
}

test "a byte-order mark, CR LF and tabs make no difference" {
  expect parse("\u{feff}" + sample.replace("\n", "\r\n").replace("  ", "\t")) == parse(sample)
}

test "a drawn site reads back as it was written" (seed: Int, style: Int) {
  site = each(samples.random_site(seed), samples.covered_site(seed))
  text = site_writer.text_of(site, style)
  expect parse(text) == site_writer.numbered(site, text)
}

test "a watch is also a read, and a field on both kinds of line is watched" {
  lines = each(
    "watches feeder v1 phases voltage",
    "watches feeder v1 phases voltage phases\nreads feeder v1 phases",
  )
  release = parse("{sample}\n{lines}").wanted()[0]
  expect release.reads.map(field => field.name) == ["voltage", "phases"]
  expect release.watches.map(field => field.name) == ["phases", "voltage"]
}

test "so does a field of any type, place and length" (
  scalar: Scalar,
  offset: Size,
  count: Count,
  style: Int,
) {
  slot = Slot { offset, count, scalar, record: "Zähler", meaning: "Phase #2, décalée, in °" }
  var release = Release.new("meter", "1")
  release.add_read(Field { name: "in", slot })
  release.add_write(Field { name: "out", slot })
  site = Site { programs: [Program { name: "meter", releases: [Frozen.of(release)] }] }
  expect parse(site_writer.text_of(site, style)) == site
}

test "a cover keeps its line, and its programs in the order that it names them" {
  site = parse("{sample}\ncover meter\nprogram relay\nrelease 1\n\ncover relay meter")
  expect site.covers
    == [Cover { programs: [0], line_number: 11 }, Cover { programs: [1, 0], line_number: 15 }]
}

test "a cover names programs above it, once each" {
  expect refusal("{sample}\ncover") == "11: expected `cover PROGRAM...`"
  expect refusal("{sample}\ncover meter relay\nprogram relay\nrelease 1")
    == "11: there's no program relay above this line"
  expect refusal("{sample}\ncover meter meter") == "11: the cover names meter twice"
}

test "a cover ends the program or layout above it" {
  expect refusal("{sample}\ncover meter\nrelease 3") == "12: a release has to be in a program"
  expect refusal("{sample}\ncover meter\nwatches feeder v1 phases")
    == "12: `watches` has to be in a release"
  expect refusal("{sample}\nlayout a 1\ncover meter\nfield x 0 u8 m")
    == "13: a field has to be in a layout"
}

test "a line that's malformed or out of place is refused" {
  expect refusal("") == "1: the file ends without listing a program"
  expect refusal("\nrecord a")
    == "2: expected layout, field, program, release, reads, watches, writes or cover, but found record"
  expect refusal("program a b") == "1: expected `program NAME`"
  expect refusal("layout a 1\nfield x 0 u8") == "2: expected `field NAME OFFSET TYPE MEANING...`"
  expect refusal("program a\nfield x 0 u8 volts") == "2: a field has to be in a layout"
  expect refusal("program a\nlayout a 1\nrelease 1") == "3: a release has to be in a program"
  expect refusal("{sample}\nprogram b\nreads feeder v1 phases")
    == "12: `reads` has to be in a release"
  expect refusal("{sample}\nlayout a 1\nwrites feeder v1 phases")
    == "12: `writes` has to be in a release"
  expect refusal("{sample}\nprogram b\nwatches feeder v1 phases")
    == "12: `watches` has to be in a release"
  expect refusal("{sample}\nwatches feeder v1") == "11: expected `watches RECORD VERSION FIELD...`"
  expect refusal("program a\nprogram b\nrelease 1") == "1: program a has no release"
  expect refusal("program a\u{1b}[0m") == "1: the line has a control character"
  expect refusal([0xff]) == "1: the line isn't UTF-8"
}

test "a comment can't swallow what looks like the next line" {
  expect refusal("{sample}\n# It has phases now.\rreads feeder v1 phases")
    == "11: the line has a control character"
  expect refusal("{sample}\n# It has phases now.\u{2028}reads feeder v1 phases")
    == "11: the line has a control character"
}

// These are all that Unicode says must break a line, apart from LF.
test "a comment may have any character but one that breaks a line" {
  var refused = List<u32>()
  for code in u32(0)..0x10000 {
    char = Char.of(code) else continue
    if refusal("# a{char}# b\nprogram p\nrelease 1") != "accepted" { refused.push(code) }
  }

  expect refused == [0x0b, 0x0c, 0x0d, 0x85, 0x2028, 0x2029]
  expect refusal(concat(["# Z", [u8(0xe4)], "hler\nprogram p\nrelease 1"])) == "accepted"
}

test "a name that's repeated or unknown is refused" {
  expect refusal("{sample}\nlayout feeder v1") == "11: layout feeder v1 is listed twice"
  expect refusal("{sample}\nprogram meter") == "11: program meter is listed twice"
  expect refusal("{sample}\nrelease 1.0") == "11: release meter 1.0 is listed twice"
  expect refusal("layout a 1\nfield x 0 u8 m\nfield x 1 u8 m") == "3: field x is listed twice"
  expect refusal("{sample}\nreads feeder v2 phases")
    == "11: there's no layout feeder v2 above this line"
  expect refusal("{sample}\nreads feeder v1 amps") == "11: layout feeder v1 has no field amps"
}

// Each letter is given small and as a capital. An accent makes another letter, but an i's dot
// doesn't. Unicode's small İ is an i with a second dot.
const letters: List<List<Text>> = [
  ["u", "U"],
  ["ü", "Ü"],
  ["ß", "SS"],
  ["ς", "Σ"],
  ["д", "Д"],
  ["i", "I", "İ", "ı", "i\u{307}"],
  ["ż", "Ż"],
  ["z", "Z"],
]

// The right answer comes from how the names were drawn, and not from Unicode's tables.
test "a file is refused at the first layout that has an earlier record in another case" {
  var refused = 0
  for seed in 0..1000 {
    var rng = random.new(seed), lines = List<Text>(), expected = "accepted"
    var first_spellings = Map<List<Int>, Text>()
    for version in 0..rng.between(2, 8) {
      record = List.filled_by(rng.between(1, 2), _ => rng.below(letters.size))
      name = record.map(letter => letters[letter][rng.below(letters[letter].size)]).join("")
      lines.push("layout {site_writer.look_alike(edit rng, name)} v{version}")
      first = first_spellings.get_or_insert(record, name)
      if first != name and expected == "accepted" {
        expected = "{lines.size}: records {first} and {name} differ only in case"
        refused += 1
      }

      if rng.chance(0.5) { lines += ["program p{version}", "release 1"] }
    }

    expect (seed, refusal("{lines.join("\n")}\nprogram last\nrelease 1")) == (seed, expected)
  }

  expect 100 < refused < 900
}

fn is_refused_with(one: Str, other: Str) -> Bool {
  refusal("layout {one} 1\nlayout {other} 2\nprogram p\nrelease 1") != "accepted"
}

test "no letter's capital or small form makes a separate record" {
  for code in u32(0)..0x20000 {
    char = Char.of(code) else continue
    if not unicode.is_upper(char) and not unicode.is_lower(char) { continue }
    for other in [
      unicode.upper("{char}"),
      unicode.lower("{char}"),
      unicode.lower_simple("{char}"),
    ] {
      is_respelled = unicode.nfc(other) != unicode.nfc("{char}")
      expect (char, other, is_refused_with("{char}", other)) == (char, other, is_respelled)
    }
  }
}

test "the Turkish i, with a dot or without, clashes with its own capital" {
  expect is_refused_with("ışık", "IŞIK") and is_refused_with("İzmir", "izmir")
}

test "i, I, İ and ı are one letter, wherever each is in a name and whatever accent it has" {
  forms = ["i", "I", "İ", "ı"]
  accent = each("", "\u{302}", "\u{328}")
  names = forms.flat_map(first => forms.map(second => "k{first}{accent}r_{second}o"))
  for one in names {
    for other in names {
      expect (one, other, is_refused_with(one, other)) == (one, other, one != other)
    }
  }

  expect not is_refused_with("kir", "kîr")
}

test "a bad offset is refused" {
  offset = each("-1", "+1", "0x", "1.5", "0x100000000000001", "99999999999999999999")
  expect refusal("layout a 1\nfield x {offset} u8 m")
    == "2: {offset} isn't an offset, such as 16 or 0x10"
}

test "a bad type is refused" {
  name = each("u16", "u8[0]", "u8[]", "u8[2", "u8[2][2]", "u8[99999999999999999999]")
  expect refusal("layout a 1\nfield x 0 {name} m")
    == "2: {name} isn't a type, such as u8, i16be, f32le or u32le[4]"
}

test "a release that writes over its own field is refused, however far out it is" {
  layout = "layout a 1\nfield x 0x100000000000000 u64le[0x100000000000000] m\nfield y 0 u8 m"
  expect refusal("{layout}\nprogram p\nrelease 1\nwrites a 1 x y") == "accepted"
  expect refusal("layout a 1\nfield x 0 u8 m\nfield y 0 i8 m\nprogram p\nrelease 1\nwrites a 1 x y")
    == `6: p 1 writes a.y (byte 0, i8, "m") over a.x (byte 0, u8, "m")`
}

test "damaged input is read or refused, without a panic" (position: u16, new_byte: u8?) {
  var input = copy sample.bytes
  index = Int(position) % input.size
  if new_byte is some(byte) { input[index] = byte } else { input.truncate(index) }
  _ = refusal(input)
}

test "a program can't be its own backup by being typed in two ways" {
  expect refusal("program relé\nrelease 1\nprogram rele\u{301}\nrelease 1\ncover relé rele\u{301}")
    == "3: program rele\u{301} is listed twice"
  expect refusal("program relé\nrelease 1\ncover relé rele\u{301}")
    == "3: the cover names rele\u{301} twice"
}

test "a record is printed as it's seen, and any other name as it was typed" {
  site = parse("""
    layout za\u{308}hler\u{200b} 1
      field höhe 0 u8 amps
    program rele\u{301}
      release 1\u{200b}
        writes zähler 1 ho\u{308}he
    """)
  release = site.installed()[0]
  expect site.programs[0].name == "rele\u{301}" and release.title() == "rele\u{301} 1\u{200b}"
  expect release.writes[0].description() == "zähler.ho\u{308}he (byte 0, u8, \"amps\")"
}

test "no invisible character makes a separate name, and only those that reorder text are refused" {
  var refused = List<u32>()
  for code in u32(0)..0xe1000 {
    char = Char.of(code) else continue
    if not unicode.is_default_ignorable(char) { continue }
    answer = refusal("program ab\nprogram a{char}b")
    if answer == "2: program a{char}b is listed twice" { continue }
    expect answer == "2: the line has a control character"
    refused.push(code)
  }

  expect refused == [0x202a, 0x202b, 0x202c, 0x202d, 0x202e, 0x2066, 0x2067, 0x2068, 0x2069]
}
