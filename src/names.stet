// When two names are the same.
//
// - Two names, versions or meanings are the same if they're equal once invisible characters are
//   dropped, accents are composed and spacing is evened out. Any other difference makes them
//   separate, even one that's hard to see, such as a non-breaking hyphen.
// - So case matters. But two records whose names differ only in case *clash*, and the file is
//   refused, since taking them as separate would hide their collisions.
import unicode

// A name or a version as a reader of the file sees it. Nothing is looked up by how it was typed.
pub type Name = distinct Text

pub fn name_of(typed: Str) -> Name { Name(as_seen(typed)) }

// Names and meanings are matched by their text, and a mismatch isn't always a mistake that we could
// report. So this takes out the differences that someone reading the file can't see.
pub fn as_seen(text: Str) -> Text {
  var visible = ""
  for char in text.chars {
    if not unicode.is_default_ignorable(char) { visible.push_char(char) }
  }

  unicode.words(unicode.nfc(visible)).join(" ")
}

// The one spelling that each record's name has, under its caseless form.
pub type Spellings { by_caseless: Map<Text, Text> = Map() }

pub fn Spellings.new() -> Spellings { Spellings {} }

pub spec fn is_spelled(spellings: Spellings, record: Text) -> Bool {
  spellings.by_caseless.get(with_one_i(unicode.name_key(record))) == record
}

// Returns the earlier spelling that this one clashes with, if there is one.
pub fn Spellings.add(edit self, record: Text) -> Text? {
  claim if result is none { is_spelled(self, record) }
  claim every known: Text {
    if is_spelled(old self, known) { is_spelled(self, known) }
  }

  first = @by_caseless.get_or_insert(with_one_i(unicode.name_key(record)), record)
  if first != record { first } else { none }
}

// Turkish pairs I with ı and İ with i, and one name may mix it with English, so they're all made i.
// In small letters, İ is an i and a combining dot, which may come after another accent.
fn with_one_i(small: Str) -> Text {
  var merged = "", is_on_i = false
  for char in unicode.nfd(small).chars {
    if unicode.category(char) is not :nonspacing_mark { is_on_i = char is 'i' | 'ı' }
    if is_on_i and char == '\u{307}' { continue }
    merged.push_char(if char == 'ı' { 'i' } else { char })
  }

  merged
}
