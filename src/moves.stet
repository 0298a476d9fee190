// Finds the safe moves from a combination.
import ./board { Board }
import ./catalog { Catalog, ProgramId, ReleaseId }
import ./constraints { Constraints }

// Installs these releases, of different programs, in one step.
pub data Move { releases: List<ReleaseId>, is_reversible: Bool }

pub type MoveFinder { board: Board }

pub fn MoveFinder.new(catalog: Catalog, constraints: Constraints) -> MoveFinder {
  MoveFinder { board: Board(catalog, constraints) }
}

// `combination` has the running release of each of `programs`, and has to be safe.
pub fn MoveFinder.find(edit self, programs: [ProgramId], combination: [ReleaseId]) -> List<Move> {
  for release in combination { @board.install(release) }

  var moves = List<Move>()
  for program in programs {
    outgoing = @board.running[program]
    for release in outgoing + 1..=@board.catalog.wanted[program] {
      if @board.unmet_prerequisite(release, @board.running) is not none { continue }
      @board.install(release)
      if @board.constraints.clauses_with[outgoing].all(clause => @board.is_met(clause)) {
        is_reversible = @board.unmet_prerequisite(outgoing, @board.running) is none
        moves.push(Move { releases: [release], is_reversible })
      }

      @board.install(outgoing)
    }
  }

  moves
}
