// Reads a site file, whose format README.md describes. Each line starts with a keyword, and belongs
// to the layout, program or release that was begun last. Indentation is only for people.
import unicode
import ./characters
import ./fields { Count, Field, Scalar, Slot }
import ./names { Name, Spellings, as_seen, is_spelled, name_of }
import ./sites { Cover, Overwrites, Program, Release, Site, grows_into, has_slot }

pub data Mistake { line_number: Int, message: Text }

table Keyword | operands: Str {
  layout      | "RECORD VERSION"
  field       | "NAME OFFSET TYPE MEANING..."
  program     | "NAME"
  release     | "VERSION"
  reads       | "RECORD VERSION FIELD..."
  watches     | "RECORD VERSION FIELD..."
  writes      | "RECORD VERSION FIELD..."
  cover       | "PROGRAM..."
}

data LayoutName { record: Name, version: Name }

data ProgramDraft { typed_name: Text, line_number: Int, releases: List<Release> = [] }

type Section = top | layout(LayoutName) | program(Name)

type Parser {
  line_number: Int = 0,
  section: Section = :top,
  layouts: Map<LayoutName, Map<Name, Slot>> = Map(),
  programs: Map<Name, ProgramDraft> = Map(),
  versions: Set<Name> = Set(),  // Of the program that was begun last
  covers: List<Cover> = [],
  spellings: Spellings = Spellings(),
}
  // Each record has just the one spelling, wherever it's used.
  claim every layout, slots in @layouts {
    is_spelled(@spellings, Text(layout.record))
      and every _, slot in slots { is_spelled(@spellings, slot.record) }
  }

  claim every _, draft in @programs {
    every release in draft.releases {
      (every field in release.reads { is_spelled(@spellings, field.slot.record) })
        and every field in release.writes { is_spelled(@spellings, field.slot.record) }
    }
  }

  claim every name, draft in @programs { name == name_of(draft.typed_name) }

pub fn parse(input: [u8]) -> Site {
  // Every line is read, once and in order.
  spec lines = (input.strip_prefix("\u{feff}") else input).parts('\n')
  claim if succeeds { Parser.read_line.calls.size == lines.size }
  claim before Parser.read_line(_, bytes) {
    lines.get(Parser.read_line.calls.size) is some(line) and bytes == line.trim()
  }

  // No two fields are put in separate records whose names differ only in case.
  claim if succeeds {
    every one: Text {
      every other: Text {
        if uses_record(result, one) and uses_record(result, other) {
          one == other or unicode.name_key(one) != unicode.name_key(other)
        }
      }
    }
  }

  // Nor are two programs taken as separate if their names were only typed differently.
  claim if succeeds {
    every id, program in result.programs {
      every other in result.programs[..id] { name_of(other.name) != name_of(program.name) }
    }
  }

  var parser = Parser {}
  for line in (input.strip_prefix("\u{feff}") else input).split('\n') {
    invariant Parser.read_line.calls.size <= lines.size
      and _rest.remaining() == lines[Parser.read_line.calls.size..]

    parser.line_number += 1
    parser.read_line(line.trim())
  }

  parser.finish()
}

spec fn uses_record(site: Site, record: Text) -> Bool {
  any program in site.programs {
    any release in program.releases {
      any field in release.reads + release.writes { field.slot.record == record }
    }
  }
}

fn Parser.read_line(edit self, bytes: [u8]) {
  // No line takes away a program, a release, a field or a cover that an earlier line gave.
  claim all_grow_into(old @programs, @programs) and (old @covers).is_prefix_of(@covers)

  // Every field that a `reads`, `watches` or `writes` line names is in the release afterward.
  claim if succeeds and not bytes.starts_with("#") {
    every keyword: Keyword {
      if keyword is :reads | :watches | :writes
          and bytes.word_list().first() == keyword.name.bytes {
        every i in 3..bytes.word_list().size { has_named(self, keyword, bytes.word_list(), i) }
      }
    }
  }

  // A `cover` line adds a cover, with as many programs as it names.
  claim if succeeds and not bytes.starts_with("#") and bytes.word_list().first() == "cover".bytes {
    @covers.size == (old @covers).size + 1
      and @covers[@covers.size - 1].programs.size == bytes.word_list().size - 1
  }

  screened = characters.screen(bytes) catch flaw { fail @mistake(flaw.message) }
  line = screened else return
  words = line.words().list()
  keyword = Keyword.from_name(words[0]) else fail @mistake(
    "expected layout, field, program, release, reads, watches, writes or cover, but found {words[0]}"
  )

  match (keyword, words[1..]) {
    (:layout, [record, version]) => @begin_layout(record, version)
    (:field, [name, offset, type_name, _, ..]) =>
      @add_field(name, offset, type_name, words[4..].join(" "))
    (:program, [name]) => @begin_program(name)
    (:release, [version]) => @begin_release(version)
    (:reads | :watches | :writes, [record, version, _, ..]) =>
      @add_accesses(keyword, @look_up(record, version, words[3..]))
    (:cover, [_, ..]) => @add_cover(words[1..])
    else => fail @mistake("expected `{keyword.name} {keyword.operands}`")
  }
}

spec fn all_grow_into(earlier: Map<Name, ProgramDraft>, later: Map<Name, ProgramDraft>) -> Bool {
  every name, draft in earlier {
    later.get(name) is some(grown)
      and draft.releases.size <= grown.releases.size
      and every i, release in draft.releases { grows_into(release, grown.releases[i]) }
  }
}

// Whether the latest release has the field that word `i` of a line names.
spec fn has_named(parser: Parser, keyword: Keyword, words: [[u8]], i: Int) -> Bool {
  words[1].utf8() is some(record)
    and words[2].utf8() is some(version)
    and words[i].utf8() is some(field)
    and parser.layouts.get(layout_name(record, version)) is some(slots)
    and slots.get(name_of(field)) is some(slot)
    and latest_has(parser, keyword, slot)
}

spec fn latest_has(parser: Parser, keyword: Keyword, slot: Slot) -> Bool {
  parser.section is :program(name)
    and parser.programs.get(name) is some(draft)
    and draft.releases.last() is some(latest)
    and has_access(latest, keyword, slot)
}

spec fn has_access(release: Release, keyword: Keyword, slot: Slot) -> Bool {
  match keyword {
    :reads => has_slot(release.reads, slot)
    :watches => has_slot(release.watches, slot) and has_slot(release.reads, slot)
    else => has_slot(release.writes, slot)
  }
}

fn Parser.begin_layout(edit self, typed_record: Str, version: Str) {
  name = layout_name(typed_record, version)
  if @layouts.has(name) {
    fail @mistake("layout {typed_record} {version} is listed twice")
  }

  record = Text(name.record)
  if @spellings.add(record) is some(first) {
    fail @mistake("records {first} and {record} differ only in case")
  }

  @layouts[name] = Map()
  @section = :layout(name)
}

fn Parser.add_field(edit self, name: Str, offset: Str, type_name: Str, meaning: Str) {
  :layout(layout) = @section else fail @mistake("a field has to be in a layout")
  key = name_of(name)
  if @layouts[layout].has(key) { fail @mistake("field {name} is listed twice") }

  start = parse_size(offset) else fail @mistake("{offset} isn't an offset, such as 16 or 0x10")
  (scalar, count) = parse_type(type_name)
    else fail @mistake("{type_name} isn't a type, such as u8, i16be, f32le or u32le[4]")

  @layouts[layout][key] = Slot {
    offset: start,
    count,
    scalar,
    record: Text(layout.record),
    meaning: as_seen(meaning),
  }
}

fn layout_name(record: Str, version: Str) -> LayoutName {
  LayoutName { record: name_of(record), version: name_of(version) }
}

fn Parser.begin_program(edit self, name: Str) {
  key = name_of(name)
  if @programs.has(key) { fail @mistake("program {name} is listed twice") }
  @programs[key] = ProgramDraft { typed_name: name, line_number: @line_number }
  @versions = Set()
  @section = :program(key)
}

fn Parser.begin_release(edit self, version: Str) {
  :program(program) = @section else fail @mistake("a release has to be in a program")
  release = Release.new(@programs[program].typed_name, version)
  if not @versions.add(name_of(version)) {
    fail @mistake("release {release.title()} is listed twice")
  }

  @programs[program].releases.push(release)
}

fn Parser.look_up(self, record: Str, version: Str, names: [Str]) -> List<Field> {
  // Each name gives a field, with the slot that the layout has under that name.
  claim if succeeds {
    result.size == names.size and every i, field in result {
      field.name == names[i]
        and @layouts.get(layout_name(record, version)) is some(known)
        and known.get(name_of(names[i])) == field.slot
    }
  }

  slots = @layouts.get(layout_name(record, version))
    else fail @mistake("there's no layout {record} {version} above this line")

  names.map(name => {
    slot =
      slots.get(name_of(name)) else fail @mistake("layout {record} {version} has no field {name}")

    Field { name, slot }
  })
}

fn Parser.add_accesses(edit self, keyword: Keyword, accessed: [Field]) {
  proved require every field in accessed { is_spelled(@spellings, field.slot.record) }

  // Each field ends up in the release that was begun last.
  claim if succeeds {
    every field in accessed { latest_has(self, keyword, field.slot) }
  }

  claim identical(@layouts, old @layouts)
  claim all_grow_into(old @programs, @programs)

  misplaced = @mistake("`{keyword.name}` has to be in a release")
  :program(program) = @section else fail misplaced
  edit release = @programs[program].releases.last() else fail misplaced
  spec at_first = release
  for done, field in accessed {
    invariant grows_into(at_first, release)

    // Spelling this out all_grow_into the proof quick.
    invariant every added in accessed[..done] { has_access(release, keyword, added.slot) }

    if keyword is :reads {
      release.add_read(field)
      continue
    }

    if keyword is :watches {
      release.add_watch(field)
      continue
    }

    release.add_write(field) catch Overwrites { earlier } {
      fail @mistake("{release.title()} writes {field.description()} over {earlier.description()}")
    }
  }
}

fn Parser.add_cover(edit self, names: [Str]) {
  // The new cover has just the programs that are named.
  claim if succeeds {
    @covers.size == (old @covers).size + 1
      and @covers.last() is some(cover)
      and cover.line_number == @line_number
      and cover.programs.size == names.size
      and every i, name in names { @programs.position(name_of(name)) == cover.programs[i] }
  }

  var programs = List<Int>()
  for name in names {
    program = @programs.position(name_of(name))
      else fail @mistake("there's no program {name} above this line")
    if programs.has(program) { fail @mistake("the cover names {name} twice") }
    programs.push(program)
  }

  @covers.push(Cover { programs, line_number: @line_number })
  @section = :top
}

fn Parser.finish(self) -> Site {
  claim if succeeds { result.covers == @covers }

  // The site has every program and release, in the order that they were listed.
  claim if succeeds {
    result.programs.size == @programs.size and every id, entry in @programs.entry_list() {
      result.programs[id].name == entry.value.typed_name
        and result.programs[id].releases.size == entry.value.releases.size
        and every i, release in entry.value.releases {
          result.programs[id].releases[i] == Frozen.of(release)
        }
    }
  }

  if @programs.is_empty() { fail @mistake("the file ends without listing a program") }

  Site {
    programs: @programs.map((_, draft) => {
      name = draft.typed_name
      if draft.releases.is_empty() {
        fail Mistake { line_number: draft.line_number, message: "program {name} has no release" }
      }

      Program { name, releases: draft.releases.map(release => Frozen.of(release)) }
    }),
    covers: @covers,
  }
}

fn Parser.mistake(self, message: Str) -> Mistake { Mistake { line_number: @line_number, message } }

// Reads a type such as `u16le`, or an array such as `u16le[3]`.
fn parse_type(word: Str) -> (Scalar, Count)? {
  (name, rest) = word.cut('[')
  scalar = try Scalar.from_name(name)
  bracketed = rest else return (scalar, 1)
  count = try parse_size(try bracketed.strip_suffix("]"))
  (scalar, try Count.of(count))
}

fn parse_size(word: Str) -> Size? {
  number = if word.strip_prefix("0x") is some(hex) {
    hex.parse_digits(16)
  } else {
    word.parse_digits(10)
  }

  Size.of(try number)
}
