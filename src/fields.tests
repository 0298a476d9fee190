fn slot_at(offset: Size, scalar: Scalar, count: Count = 1, record: Str = "feeder") -> Slot {
  Slot { offset, count, scalar, record, meaning: "volts" }
}

test "a type's size is the one in its name" {
  scalar = each(Scalar.all)
  bits = scalar.name[1..].trim_suffix("le").trim_suffix("be")
  expect bits.to_int() == scalar.size * 8
}

test "slots overlap only if they have a byte of one record in common" {
  array = slot_at(4, :u16le, count: 3)
  expect array.overlaps(slot_at(9, :u8)) and array.overlaps(slot_at(1, :f32be))
  expect not array.overlaps(slot_at(10, :u8)) and not array.overlaps(slot_at(0, :f32be))
  expect not array.overlaps(slot_at(4, :u16le, record: "breaker"))
}

test "a description gives the bytes, the type and the meaning" {
  expect Field { name: "phases", slot: slot_at(4, :u16le, count: 3) }.description()
    == `feeder.phases (bytes 4-9, u16le[3], "volts")`
  expect Field { name: "level", slot: slot_at(7, :u8) }.description()
    == `feeder.level (byte 7, u8, "volts")`
}
