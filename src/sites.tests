fn word_at(name: Str, offset: Size) -> Field {
  Field {
    name,
    slot: Slot { offset, count: 1, scalar: :u16le, record: "feeder", meaning: "volts" },
  }
}

test "a release can't write one field over another, but may name a field twice" {
  var release = Release.new("meter", "1")
  release.add_write(word_at("voltage", 0))
  release.add_write(word_at("volts", 0))
  expect release.add_write(word_at("shifted", 1)) fails Overwrites { .. }
  expect release.writes == [word_at("voltage", 0)]
}

test "a field is carried over if it's both read and written" {
  var release = Release.new("meter", "1")
  for offset in [0, 2] { release.add_read(word_at("in", offset)) }
  for offset in [2, 4] { release.add_write(word_at("out", offset)) }
  expect release.carried_over() == [word_at("in", 2)]
}
