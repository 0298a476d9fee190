// Which running totals a step loses. Like safety, this works on the fields themselves, and shares
// nothing with the search.
import ./fields { Slot }
import ./safety { Access }
import ./sites { Mixture, Release, Site, has_slot }
import ./steps { Step, is_route }

spec fn carries(release: Release, slot: Slot) -> Bool {
  has_slot(release.reads, slot) and has_slot(release.writes, slot)
}

spec fn is_carried(mixture: Mixture, slot: Slot) -> Bool {
  any release in mixture { carries(release, slot) }
}

spec fn is_lasting(site: Site, slot: Slot) -> Bool {
  is_carried(site.installed(), slot) and is_carried(site.wanted(), slot)
}

pub fn lasting(site: Site) -> Set<Slot> {
  claim every slot: Slot { result.has(slot) == is_lasting(site, slot) }

  carried(site.installed()).intersection(carried(site.wanted()))
}

fn carried(mixture: Mixture) -> Set<Slot> {
  claim every slot: Slot { result.has(slot) == is_carried(mixture, slot) }

  Set.of(mixture.flat_map(release => release.carried_over().map(field => field.slot)))
}

// Returns each of these totals that's carried over before the step and not after it, by the
// programs' order and then by the release's reads.
pub fn lost(step: Step, totals: Set<Slot>) -> List<Access> {
  claim every access: Access {
    result.has(access) == (totals.has(access.field.slot) and loses(step, access))
  }

  var found = List<Access>()
  for program, release in step.before {
    invariant every access: Access {
      found.has(access)
        == (step.before[..program].has(access.release)
          and totals.has(access.field.slot)
          and is_ended(access, step.after))
    }

    if release != step.after[program] { found += lost_by(release, step.after, totals) }
  }

  found
}

fn lost_by(release: Frozen<Release>, after: Mixture, totals: Set<Slot>) -> List<Access> {
  claim every access: Access {
    result.has(access)
      == (access.release == release and totals.has(access.field.slot) and is_ended(access, after))
  }

  release.carried_over()
    .filter(field => totals.has(field.slot) and not has_carrier(after, field.slot))
    .map(field => Access { release, field })
}

spec fn loses(step: Step, access: Access) -> Bool {
  step.before.has(access.release) and is_ended(access, step.after)
}

spec fn is_ended(access: Access, after: Mixture) -> Bool {
  access.release.reads.has(access.field)
    and carries(access.release, access.field.slot)
    and not is_carried(after, access.field.slot)
}

// The harm is a total that's wiped without a word. But until some step loses it, each
// release that writes it takes its value over from the one before.
pub proof fn no_total_is_wiped_unsaid(site: Site, route: [Step], slot: Slot, at: Int) {
  require is_route(site, route), is_lasting(site, slot), 0 <= at < route.size
  require every earlier in 0..=at {
    every access: Access {
      not (access.field.slot == slot and loses(route[earlier], access))
    }
  }

  claim is_carried(route[at].after, slot)
  claim every release in route[at].after {
    if has_slot(release.writes, slot) { has_slot(release.reads, slot) }
  }

  if at > 0 { no_total_is_wiped_unsaid(site, route, slot, at - 1) }
  is_kept_or_lost(route[at], slot)
  prove slot.overlaps(slot)
}

proof fn is_kept_or_lost(step: Step, slot: Slot) {
  require is_carried(step.before, slot)
  claim is_carried(step.after, slot)
    or any access: Access { access.field.slot == slot and loses(step, access) }

  prove every release in step.before {
    every field in release.reads {
      if field.slot == slot and carries(release, slot) and not is_carried(step.after, slot) {
        loses(step, Access { release, field })
      }
    }
  }
}

fn has_carrier(mixture: Mixture, slot: Slot) -> Bool {
  claim result == is_carried(mixture, slot)

  mixture.any(release => release.is_writer_of(slot) and release.read_of(slot) is not none)
}
