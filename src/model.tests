// A slow and obvious model of the spec. It goes byte by byte, tries every combination, and calls
// none of the program's rules.
import ./fields { Slot }
import ./sites { Mixture, Release, Site }

pub fn is_safe(mixture: Mixture) -> Bool {
  var taken = Set<(Text, Int)>()
  for slot in written(mixture) {
    for byte in slot.offset..slot.offset + slot.count * slot.scalar.size {
      if taken.has((slot.record, byte)) { return false }
      taken.add((slot.record, byte))
    }
  }

  slots = written(mixture)
  mixture.all(release => release.reads.all(field => slots.has(field.slot)))
}

pub fn can_start(release: Release, before: Mixture) -> Bool {
  release.reads.all(field => {
    written(before).has(field.slot) or not release.writes.any(own => own.slot == field.slot)
  })
}

// A combination has each program's position in its own list of releases.
pub fn combinations(site: Site) -> List<List<Int>> {
  var partial: List<List<Int>> = [[]]
  for program in site.programs {
    partial =
      partial.flat_map(start => List.filled_by(program.releases.size, last => start + [last]))
  }

  partial
}

pub fn mixture_of(site: Site, combination: [Int]) -> Mixture {
  List.filled_by(combination.size, program => site.programs[program].releases[combination[program]])
}

fn written(mixture: Mixture) -> List<Slot> {
  mixture.flat_map(release => release.writes.map(field => field.slot))
}
