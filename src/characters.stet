// Which characters a line of a site file may have. The aim is that it can't seem to say one thing
// on screen, and be read as another.

pub table Flaw      | message: Str {
  not_utf8          | "the line isn't UTF-8"
  control_character | "the line has a control character"
}

// Returns the text of a trimmed line, or none if it's blank or a comment. A comment has to fill its
// line, since otherwise "feeder #1" and "feeder #2" would mean the same.
pub fn screen(bytes: [u8]) -> Str? {
  claim if succeeds and result is none { bytes.is_empty() or bytes.starts_with("#") }
  claim if succeeds and result is some(line) { bytes.utf8() == line }

  if bytes.is_empty() { return none }
  if bytes.starts_with("#") {
    // Otherwise a comment could hide a read that seems to be on the next line.
    if may_show_as_several_lines(bytes) { fail Flaw.control_character }
    return none
  }

  line = bytes.utf8() else fail Flaw.not_utf8
  if line.char_list().any(char => is_control(char)) { fail Flaw.control_character }
  line
}

// Hebrew and Arabic text often has direction marks, which are just invisible. An override, an
// embedding or an isolate could make the rest of a line seem to say something else.
fn is_control(char: Char) -> Bool {
  char.is_unsafe_to_print() and char is not '\t' | '\u{61c}' | '\u{200e}' | '\u{200f}'
}

fn may_show_as_several_lines(line: [u8]) -> Bool {
  line.utf8_lossy().char_list().any(char => {
    char is '\r' | '\u{b}' | '\u{c}' | '\u{85}' | '\u{2028}' | '\u{2029}'
  })
}
