// Packs a combination into a few words, with just enough bits for each program. The search keeps
// every combination that it meets, so this is most of its memory.
import ./catalog { Catalog, ProgramId, ReleaseId }

pub type Packed = List<u64>

// Where a program's release goes. It's kept as its distance from the first release.
data Lane { word: Int, shift: Int, mask: u64, first: ReleaseId }

pub type Packing { lanes: Map<ProgramId, Lane>, word_count: Int }

pub fn Packing.new(catalog: Catalog, programs: [ProgramId]) -> Packing {
  var lanes = Map<ProgramId, Lane>(), word = 0, shift = 0
  for program in programs {
    first = catalog.installed[program]
    width = u64(catalog.wanted[program] - first).bit_width()
    if shift + max(width, 1) > 64 { (word, shift) = (word + 1, 0) }
    lanes[program] = Lane { word, shift, mask: (u64(1) << width) - 1, first }
    shift += width
  }

  Packing { lanes, word_count: word + 1 }
}

// Returns the combination in which each program is at its first release.
pub fn Packing.installed(self) -> Packed { List.filled(@word_count, u64(0)) }

pub fn Packing.set(self, edit packed: Packed, program: ProgramId, release: ReleaseId) {
  lane = @lanes[program]
  packed[lane.word] &= ~(lane.mask << lane.shift)
  packed[lane.word] |= u64(release - lane.first) << lane.shift
}

// Returns each program's release, in the order that the programs were given.
pub fn Packing.unpack(self, packed: [u64]) -> List<ReleaseId> {
  @lanes.map((_, lane) => lane.first + Int((packed[lane.word] >> lane.shift) & lane.mask))
}
