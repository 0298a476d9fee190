// The bytes of many fields, kept so that two such sets can be compared in one pass.
import ./fields { Slot, has_byte, share_a_byte }

// From `start` up to, but not including, `end`. An array may be far too long to go byte by byte.
data Span { start: Int, end: Int } where start < end

// Each record's spans are sorted by their starts, and may overlap.
pub type ByteSet { pub readonly slots: ProofOnly<List<Slot>>, by_record: Map<Text, List<Span>> }
  claim every _, spans in @by_record { is_in_order(spans) }
  claim every record: Text {
    every byte: Int {
      has(@by_record, record, byte)
        == any slot in @slots { slot.record == record and has_byte(slot, byte) }
    }
  }

spec fn is_in_order(spans: [Span]) -> Bool {
  every j in 0..spans.size {
    every i in 0..j { spans[i].start <= spans[j].start }
  }
}

spec fn has(by_record: Map<Text, List<Span>>, record: Text, byte: Int) -> Bool {
  by_record.get(record) is some(spans) and reach(spans, byte)
}

spec fn reach(spans: [Span], byte: Int) -> Bool {
  any span in spans { span.start <= byte < span.end }
}

pub fn ByteSet.new(slots: [Slot]) -> ByteSet {
  claim result.slots == slots

  var by_record = Map<Text, List<Span>>()
  for slot in slots {
    by_record.get_or_insert(slot.record, []).push(Span { start: slot.offset, end: slot.end() })
  }

  for _, edit spans in by_record { spans.sort_by_int(span => span.start) }
  ByteSet { slots: proof_only(slots), by_record }
}

// Whether some byte of some record is in both sets.
pub fn ByteSet.meets(self, other: ByteSet) -> Bool {
  claim result == any own in @slots {
    any theirs in other.slots { share_a_byte(own, theirs) }
  }

  prove every own in @slots {
    every theirs in other.slots {
      byte = max(own.offset, theirs.offset)
      if share_a_byte(own, theirs) {
        has_byte(own, byte)
          and has_byte(theirs, byte)
          and has(@by_record, own.record, byte)
          and has(other.by_record, own.record, byte)
      }
    }
  }

  @by_record.any((record, own) => other.by_record.get(record) is some(theirs) and meet(own, theirs))
}

// A span that ends before another starts also ends before all the later ones do, so it's done with.
fn meet(own: [Span], theirs: [Span]) -> Bool {
  proved require is_in_order(own), is_in_order(theirs)
  claim result == any byte: Int { reach(own, byte) and reach(theirs, byte) }

  var i = 0, j = 0
  while i < own.size and j < theirs.size {
    // The spans that are done with meet none of the other list's.
    invariant every a, one in own {
      every b, other in theirs {
        if a < i or b < j { one.end <= other.start or other.end <= one.start }
      }
    }

    if own[i].end <= theirs[j].start {
      i += 1
    } else if theirs[j].end <= own[i].start {
      j += 1
    } else {
      spec byte = max(own[i].start, theirs[j].start)
      prove reach(own, byte) and reach(theirs, byte)
      return true
    }
  }

  false
}
