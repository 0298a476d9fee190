import random { Rng }

fn bytes_at(offset: Size, count: Size, record: Str = "feeder") -> Slot {
  Slot { offset, count, scalar: :u8, record, meaning: "state" }
}

fn have_a_common_byte(one: [Slot], other: [Slot]) -> Bool {
  found = ByteSet(one).meets(ByteSet(other))
  expect ByteSet(other).meets(ByteSet(one)) == found
  found
}

test "sets meet only in a byte of the same record" {
  slots = [bytes_at(8, 2), bytes_at(0, 4)]
  expect have_a_common_byte(slots, [bytes_at(each(3, 9), 1)])
  expect not have_a_common_byte(slots, [bytes_at(4, 4), bytes_at(10, 1)])
  expect not have_a_common_byte(slots, [bytes_at(0, 4, record: "breaker")])
  expect not have_a_common_byte(slots, [])
}

test "a long array still counts after the short fields that start within it" {
  slots = [bytes_at(0, 1 << 40), bytes_at(1, 1), bytes_at(2, 1)]
  expect have_a_common_byte(slots, [bytes_at((1 << 40) - 1, 1)])
  expect not have_a_common_byte(slots, [bytes_at(1 << 40, 1)])
}

fn random_slots(edit rng: Rng) -> List<Slot> {
  List.filled_by(rng.below(8), _ => {
    bytes_at(rng.below(40), [1, 1, 2, 4, 12][rng.below(5)], record: "record{rng.below(2)}")
  })
}

fn each_byte(slots: [Slot]) -> Set<(Text, Int)> {
  Set.of(slots.flat_map(slot => List.filled_by(slot.count, at => (slot.record, slot.offset + at))))
}

test "it agrees with going byte by byte" (seed: Int) {
  var rng = random.new(seed)
  (one, other) = (random_slots(edit rng), random_slots(edit rng))
  expect have_a_common_byte(one, other) == each_byte(one).has_any(each_byte(other))
}
