// Which running totals a step loses. Like safety, this works on the fields themselves, and shares
// nothing with the search.
import ./fields { Slot }
import ./safety { Access }
import ./sites { Mixture, Site }
import ./steps { Step }

// Returns the fields that some installed release carries over, and some wanted one too.
pub fn lasting(site: Site) -> Set<Slot> {
  carried(site.installed()).intersection(carried(site.wanted()))
}

fn carried(mixture: Mixture) -> Set<Slot> {
  Set.of(mixture.flat_map(release => release.carried_over().map(field => field.slot)))
}

// Returns each of these totals that's carried over before the step and not after it, by the
// programs' order and then by the release's reads.
pub fn lost(step: Step, totals: Set<Slot>) -> List<Access> {
  step.replaced().flat_map(program => {
    release = step.before[program]
    release.reads
      .filter(field => totals.has(field.slot) and release.is_writer_of(field.slot))
      .filter(field => not has_carrier(step.after, field.slot))
      .map(field => Access { release, field })
  })
}

fn has_carrier(mixture: Mixture, slot: Slot) -> Bool {
  mixture.any(release => release.is_writer_of(slot) and release.read_of(slot) is not none)
}
