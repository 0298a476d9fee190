import ./site_file { refusal, sample }

test "a comment can't swallow what looks like the next line" {
  expect refusal("{sample}\n# It has phases now.\rreads feeder v1 phases")
    == "11: the line has a control character"
  expect refusal("{sample}\n# It has phases now.\u{2028}reads feeder v1 phases")
    == "11: the line has a control character"
}

// These are all that Unicode says must break a line, apart from LF.
test "a comment may have any character but one that breaks a line" {
  var refused = List<u32>()
  for code in u32(0)..0x10000 {
    char = Char.of(code) else continue
    if refusal("# a{char}# b\nprogram p\nrelease 1") != "accepted" { refused.push(code) }
  }

  expect refused == [0x0b, 0x0c, 0x0d, 0x85, 0x2028, 0x2029]
  expect refusal(concat(["# Z", [u8(0xe4)], "hler\nprogram p\nrelease 1"])) == "accepted"
}
