// Writes a site as a site file, for the tests that go through the file's text. Wherever the format
// leaves a choice, the seed makes it.
import random { Rng }
import unicode
import ./fields { Field, Slot }
import ./sites { Cover, Release, Site }

// Its version is its position among the layouts of its record, and `title` is how lines name it.
data Layout { record: Text, title: Text, first_user: Int, slots: Map<Text, Slot> = Map() }

pub fn text_of(site: Site, seed: Int) -> Text {
  var rng = random.new(seed), layouts = List<Layout>(), sections = List<List<Text>>()
  for id, program in site.programs {
    var section: List<Text> = ["program {program.name}"]
    for release in program.releases {
      section += release_lines(edit rng, edit layouts, id, release)
    }

    sections.push(section)
  }

  var lines = List<Text>()
  for id, section in sections {
    for layout in layouts {
      if layout.first_user == id { lines += layout_lines(edit rng, layout) }
    }

    lines += section
  }

  for cover in site.covers {
    lines.push("cover {cover.programs.map(id => site.programs[id].name).join(" ")}")
  }

  lines.map(line => disguised(edit rng, line)).join(if rng.chance(0.2) { "\r\n" } else { "\n" })
}

// Gives each of a site's covers the line that it has in the site's text.
pub fn numbered(site: Site, text: Str) -> Site {
  var covers = List<Cover>()
  for index, line in text.lines() {
    if not line.trim().starts_with("cover") { continue }
    covers.push(Cover { ..site.covers[covers.size], line_number: index + 1 })
  }

  Site { programs: site.programs, covers }
}

// Reads and writes are interleaved, a few to a line, and some lines come twice. Watches come last,
// and stand in for the reads if that leaves them in the same order.
fn release_lines(
  edit rng: Rng,
  edit layouts: List<Layout>,
  user: Int,
  release: Release,
) -> List<Text> {
  var reads = access_lines(edit rng, edit layouts, user, "reads", release.reads)
  if release.reads == release.watches and not reads.is_empty() and rng.chance(0.7) { reads.clear() }
  var writes = access_lines(edit rng, edit layouts, user, "writes", release.writes)
  var lines: List<Text> = ["release {release.version}"]
  while reads.size + writes.size > 0 {
    is_read = rng.below(reads.size + writes.size) < reads.size
    line = if is_read { reads.remove(0) } else { writes.remove(0) }
    lines += List.filled(if rng.chance(0.1) { 2 } else { 1 }, line)
  }

  lines + access_lines(edit rng, edit layouts, user, "watches", release.watches)
}

fn access_lines(
  edit rng: Rng,
  edit layouts: List<Layout>,
  user: Int,
  keyword: Str,
  accessed: [Field],
) -> List<Text> {
  var lines = List<Text>(), previous: Int? = none
  for field in accessed {
    position = file_field(edit rng, edit layouts, user, field)
    if previous != position or rng.chance(0.2) { lines.push("{keyword} {layouts[position].title}") }

    lines[lines.size - 1].add(" {field.name}")
    previous = position
  }

  lines
}

// Puts the field in the first layout that has no other field of its name, and returns its position.
fn file_field(edit rng: Rng, edit layouts: List<Layout>, user: Int, field: Field) -> Int {
  record = field.slot.record
  position = layouts.find_where(layout => {
    layout.record == record and (layout.slots.get(field.name) else field.slot) == field.slot
  }) else layouts.size

  if position == layouts.size {
    version = layouts.count(layout => layout.record == record)
    layouts.push(Layout {
      record,
      title: "{look_alike(edit rng, record)} v{version}",
      first_user: user,
    })
  }

  layouts[position].slots[field.name] = field.slot
  position
}

fn layout_lines(edit rng: Rng, layout: Layout) -> List<Text> {
  var lines: List<Text> = ["layout {layout.title}"]
  for name, slot in layout.slots {
    length = if slot.count == 1 and rng.chance(0.8) {
      ""
    } else {
      "[{number(edit rng, slot.count)}]"
    }

    meaning = look_alike(edit rng, slot.meaning)
    lines.push("field {name} {number(edit rng, slot.offset)} {slot.scalar.name}{length} {meaning}")
  }

  lines
}

const unseen: List<Text> = ["\u{ad}", "\u{200b}", "\u{200d}", "\u{2060}", "\u{fe0f}", "\u{feff}"]
const odd_spaces: List<Text> = ["\u{a0}", "\u{2009}", "\u{202f}", "\u{3000}"]

// Text that's pasted from a document often has other characters than it seems to.
pub fn look_alike(edit rng: Rng, text: Str) -> Text {
  space = odd_spaces[rng.below(odd_spaces.size)]
  match rng.below(10) {
    0 => unicode.nfd(text)
    1 => text.replace(" ", space)
    2 => "{text}{space}"
    3 => unicode.nfd(text)
      .char_list()
      .map(char => "{char}{unseen[rng.below(unseen.size)]}")
      .join("")
    else => "{text}"
  }
}

// Gives an accent to each name and version in a file, and has `typed` type it afresh each time.
pub fn with_accents(text: Str, typed: fn(Str) -> Text) -> Text {
  var accented = ""
  for line in text.lines() {
    words = line.words().list()
    for position, word in words {
      is_name = position == 1 or (position > 1 and words[0] != "field")
      accented.add(if is_name { "{typed("ệ{word}")} " } else { "{word} " })
    }

    accented.add("\n")
  }

  accented
}

// Undoes `look_alike`, for a word or for text that has such words in it.
pub fn undisguised(text: Str) -> Text {
  var plain = "{text}"
  for extra in unseen + odd_spaces { plain = plain.replace(extra, "") }
  unicode.nfc(plain)
}

fn number(edit rng: Rng, value: Size) -> Text {
  if rng.chance(0.3) { "0x{value.hex(2)}" } else { "{value}" }
}

fn disguised(edit rng: Rng, line: Str) -> Text {
  match rng.below(10) {
    0 => "\n{line}"
    1 => "  # reads feeder v0 field0\n{line}"
    2 => "\t{line.replace(" ", " \t ")} "
    3 => "{line}\n"
    else => "{line}"
  }
}
