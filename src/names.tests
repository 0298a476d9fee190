import random
import ./site_file { parse, refusal }
import ./site_writer

test "a program can't be its own backup by being typed in two ways" {
  expect refusal("program relé\nrelease 1\nprogram rele\u{301}\nrelease 1\ncover relé rele\u{301}")
    == "3: program rele\u{301} is listed twice"
  expect refusal("program relé\nrelease 1\ncover relé rele\u{301}")
    == "3: the cover names rele\u{301} twice"
}

test "a record is printed as it's seen, and any other name as it was typed" {
  site = parse("""
    layout za\u{308}hler\u{200b} 1
      field höhe 0 u8 amps
    program rele\u{301}
      release 1\u{200b}
        writes zähler 1 ho\u{308}he
    """)
  release = site.installed()[0]
  expect site.programs[0].name == "rele\u{301}" and release.title() == "rele\u{301} 1\u{200b}"
  expect release.writes[0].description() == "zähler.ho\u{308}he (byte 0, u8, \"amps\")"
}

test "no invisible character makes a separate name, and only those that reorder text are refused" {
  var refused = List<u32>()
  for code in u32(0)..0xe1000 {
    char = Char.of(code) else continue
    if not unicode.is_default_ignorable(char) { continue }
    answer = refusal("program ab\nprogram a{char}b")
    if answer == "2: program a{char}b is listed twice" { continue }
    expect answer == "2: the line has a control character"
    refused.push(code)
  }

  expect refused == [0x202a, 0x202b, 0x202c, 0x202d, 0x202e, 0x2066, 0x2067, 0x2068, 0x2069]
}

// Each letter is given small and as a capital. An accent makes another letter, but an i's dot
// doesn't. Unicode's small İ is an i with a second dot.
const letters: List<List<Text>> = [
  ["u", "U"],
  ["ü", "Ü"],
  ["ß", "SS"],
  ["ς", "Σ"],
  ["д", "Д"],
  ["i", "I", "İ", "ı", "i\u{307}"],
  ["ż", "Ż"],
  ["z", "Z"],
]

// The right answer comes from how the names were drawn, and not from Unicode's tables.
test "a file is refused at the first layout that has an earlier record in another case" {
  var refused = 0
  for seed in 0..1000 {
    var rng = random.new(seed), lines = List<Text>(), expected = "accepted"
    var first_spellings = Map<List<Int>, Text>()
    for version in 0..rng.between(2, 8) {
      record = List.filled_by(rng.between(1, 2), _ => rng.below(letters.size))
      name = record.map(letter => letters[letter][rng.below(letters[letter].size)]).join("")
      lines.push("layout {site_writer.look_alike(edit rng, name)} v{version}")
      first = first_spellings.get_or_insert(record, name)
      if first != name and expected == "accepted" {
        expected = "{lines.size}: records {first} and {name} differ only in case"
        refused += 1
      }

      if rng.chance(0.5) { lines += ["program p{version}", "release 1"] }
    }

    expect (seed, refusal("{lines.join("\n")}\nprogram last\nrelease 1")) == (seed, expected)
  }

  expect 100 < refused < 900
}

fn is_refused_with(one: Str, other: Str) -> Bool {
  refusal("layout {one} 1\nlayout {other} 2\nprogram p\nrelease 1") != "accepted"
}

test "no letter's capital or small form makes a separate record" {
  for code in u32(0)..0x20000 {
    char = Char.of(code) else continue
    if not unicode.is_upper(char) and not unicode.is_lower(char) { continue }
    for other in [
      unicode.upper("{char}"),
      unicode.lower("{char}"),
      unicode.lower_simple("{char}"),
    ] {
      is_respelled = unicode.nfc(other) != unicode.nfc("{char}")
      expect (char, other, is_refused_with("{char}", other)) == (char, other, is_respelled)
    }
  }
}

test "the Turkish i, with a dot or without, clashes with its own capital" {
  expect is_refused_with("ışık", "IŞIK") and is_refused_with("İzmir", "izmir")
}

test "i, I, İ and ı are one letter, wherever each is in a name and whatever accent it has" {
  forms = ["i", "I", "İ", "ı"]
  accent = each("", "\u{302}", "\u{328}")
  names = forms.flat_map(first => forms.map(second => "k{first}{accent}r_{second}o"))
  for one in names {
    for other in names {
      expect (one, other, is_refused_with(one, other)) == (one, other, one != other)
    }
  }

  expect not is_refused_with("kir", "kîr")
}
