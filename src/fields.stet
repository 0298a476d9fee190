// The fields of shared records, and when two of them agree or collide.

// The types that a field can have. All that are wider than a byte say which byte comes first.
pub table Scalar | size: Size {
  u8             | 1
  i8             | 1
  u16le          | 2
  u16be          | 2
  i16le          | 2
  i16be          | 2
  u32le          | 4
  u32be          | 4
  i32le          | 4
  i32be          | 4
  f32le          | 4
  f32be          | 4
  u64le          | 8
  u64be          | 8
  i64le          | 8
  i64be          | 8
  f64le          | 8
  f64be          | 8
}

pub type Count = Size where it >= 1

// All that a reader and a writer have to agree on, so they agree if their slots are equal. The
// numbers come first, since they tell most slots apart without a look at any text.
pub data Slot { offset: Size, count: Count, scalar: Scalar, record: Text, meaning: Text }

// The name is only for people. Programs that give a slot different names still agree on it.
pub data Field { name: Text, slot: Slot }

// Returns the offset just past the slot's last byte.
pub fn Slot.end(self) -> Int {
  claim result > @offset

  @offset + @count * @scalar.size
}

pub fn Slot.overlaps(self, other: Slot) -> Bool {
  claim result == share_a_byte(self, other)

  spec later_start = max(@offset, other.offset)
  prove if @offset < other.end() and other.offset < @end() {
    has_byte(self, later_start) and has_byte(other, later_start)
  }

  @offset < other.end() and other.offset < @end() and @record == other.record
}

pub spec fn share_a_byte(a: Slot, b: Slot) -> Bool {
  a.record == b.record and any byte: Int { has_byte(a, byte) and has_byte(b, byte) }
}

pub spec fn has_byte(slot: Slot, byte: Int) -> Bool {
  slot.offset <= byte < slot.offset + slot.count * slot.scalar.size
}

// Describes a field as in `feeder.voltage (bytes 0-1, u16le, "tenths of a volt")`.
pub fn Field.description(self) -> Text {
  last = @slot.end() - 1
  place = if last == @slot.offset { "byte {last}" } else { "bytes {@slot.offset}-{last}" }
  count = if @slot.count == 1 { "" } else { "[{@slot.count}]" }
  "{@slot.record}.{@name} ({place}, {@slot.scalar.name}{count}, \"{@slot.meaning}\")"
}
