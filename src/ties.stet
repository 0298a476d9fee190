// Which steps of a route have to do with each other.
import ./byte_sets { ByteSet }
import ./steps { Step }

// What the programs that are out in a step have to do with, both before and after it.
pub type Footprint {
  out: Set<Int>,
  written: ByteSet,
  used: ByteSet,  // Read, watched or written
}

pub fn Footprint.new(step: Step) -> Footprint {
  releases = step.out.map(program => step.before[program])
    + step.replaced().map(program => step.after[program])
  written = releases.flat_map(release => release.writes.map(field => field.slot))
  read_slots = releases.flat_map(release => release.reads.map(field => field.slot))
  Footprint {
    out: Set.of(step.out),
    written: ByteSet(written),
    used: ByteSet(written + read_slots),
  }
}

pub fn Footprint.is_tied_to(self, other: Footprint) -> Bool {
  @out.has_any(other.out) or @written.meets(other.used) or other.written.meets(@used)
}
