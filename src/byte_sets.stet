// The bytes of many fields, kept so that two such sets can be compared in one pass.
import ./fields { Slot }

// From `start` up to, but not including, `end`. An array may be far too long to go byte by byte.
data Span { start: Int, end: Int }

// Each record's spans are sorted by their starts, and may overlap.
pub type ByteSet { by_record: Map<Text, List<Span>> }

pub fn ByteSet.new(slots: [Slot]) -> ByteSet {
  var by_record = Map<Text, List<Span>>()
  for slot in slots {
    by_record.get_or_insert(slot.record, []).push(Span { start: slot.offset, end: slot.end() })
  }

  for _, edit spans in by_record { spans.sort_by_int(span => span.start) }
  ByteSet { by_record }
}

// Whether some byte of some record is in both sets.
pub fn ByteSet.meets(self, other: ByteSet) -> Bool {
  @by_record.any((record, own) => other.by_record.get(record) is some(theirs) and meet(own, theirs))
}

// A span that ends before another starts also ends before all the later ones do, so it's done with.
fn meet(own: [Span], theirs: [Span]) -> Bool {
  var i = 0, j = 0
  while i < own.size and j < theirs.size {
    if own[i].end <= theirs[j].start {
      i += 1
    } else if theirs[j].end <= own[i].start {
      j += 1
    } else {
      return true
    }
  }

  false
}
