// A slow and obvious model of the spec. It goes byte by byte, tries every combination, and calls
// none of the program's rules.
import ./fields { Slot }
import ./sites { Cover, Mixture, Release, Site }

pub fn is_safe(mixture: Mixture) -> Bool {
  var taken = Set<(Text, Int)>()
  for slot in written(mixture) {
    for byte in slot.offset..slot.offset + slot.count * slot.scalar.size {
      if taken.has((slot.record, byte)) { return false }
      taken.add((slot.record, byte))
    }
  }

  slots = written(mixture)
  mixture.all(release => release.reads.all(field => slots.has(field.slot)))
}

pub fn can_start(release: Release, before: Mixture) -> Bool {
  release.reads.all(field => {
    written(before).has(field.slot) or not release.writes.any(own => own.slot == field.slot)
  })
}

// Whether a field goes unwritten that two programs, besides its reader's, have releases to write.
pub fn lacks_what_two_could_write(site: Site, mixture: Mixture) -> Bool {
  mixture.any(reader => reader.reads.any(field => {
    others = site.programs.filter(program => program.name != reader.program)
    not written(mixture).has(field.slot)
      and others.count(program => written(program.releases).has(field.slot)) >= 2
  }))
}

// A combination has each program's position in its own list of releases.
pub fn combinations(site: Site) -> List<List<Int>> {
  var partial: List<List<Int>> = [[]]
  for program in site.programs {
    partial =
      partial.flat_map(start => List.filled_by(program.releases.size, last => start + [last]))
  }

  partial
}

pub fn mixture_of(site: Site, combination: [Int]) -> Mixture {
  List.filled_by(combination.size, program => site.programs[program].releases[combination[program]])
}

fn written(mixture: Mixture) -> List<Slot> {
  mixture.flat_map(release => release.writes.map(field => field.slot))
}

fn carried(mixture: Mixture) -> List<Slot> {
  mixture.flat_map(release => {
    release.reads.map(field => field.slot).filter(slot => written([release]).has(slot))
  })
}

// Returns the fields that are carried over at both ends of the route, and that this step ends.
pub fn lost_totals(site: Site, before: Mixture, after: Mixture) -> List<Slot> {
  carried(before).filter(slot => {
    not carried(after).has(slot)
      and carried(site.programs.map(program => program.releases[0])).has(slot)
      and carried(site.programs.map(program => program.releases[program.releases.size - 1]))
        .has(slot)
  })
}

// For each program that's out in a step, returns how many watches it is from one that's replaced.
pub fn distances(before: Mixture, after: Mixture) -> Map<Int, Int> {
  var found = Map<Int, Int>()
  for distance in 0..before.size {
    frozen = written(found.keys().map(id => before[id]))
    for id, release in before {
      if release != after[id] or release.watches.any(field => frozen.has(field.slot)) {
        _ = found.get_or_insert(id, distance)
      }
    }

    if not found.values().has(distance) { break }
  }

  found
}

// Whether one of the cover's programs has something to do, and isn't among those that are out.
pub fn is_covered(cover: Cover, mixture: Mixture, out: [Int] = []) -> Bool {
  cover.programs.any(id => not out.has(id) and not is_idle(mixture[id]))
}

fn is_idle(release: Release) -> Bool {
  (release.reads + release.watches + release.writes).is_empty()
}

// Whether the cover is kept before, during and after the step, and during its undoing.
pub fn keeps(cover: Cover, before: Mixture, after: Mixture) -> Bool {
  is_covered(cover, before, distances(before, after).keys())
    and is_covered(cover, after, distances(after, before).keys())
}

// An earlier field outweighs all the later ones. `stops` has the size of each group, largest first.
pub data Price {
  stops: List<Int> = [],
  losses: Int = 0,
  steps: Int = 0,
  one_way_steps: Int = 0,
  pauses: Int = 0,
}

pub Price is Ordered

pub fn Price.with_step(self, site: Site, before: Mixture, after: Mixture) -> Price {
  is_reversible = before.all(release => can_start(release, after))
  replaced = after.count(release => not before.has(release))
  stops = if replaced > 1 { (@stops + [replaced]).sorted().reversed() } else { @stops }
  Price {
    stops,
    losses: @losses + lost_totals(site, before, after).size,
    steps: @steps + 1,
    one_way_steps: @one_way_steps + Int(not is_reversible),
    pauses: @pauses + distances(before, after).size - replaced,
  }
}

pub fn lowest_price(site: Site) -> Price? { best_routes(site, none).map(best => best.price) }

// `first_lapses` has each group in whose step some cover first lapses, on any route of this price.
// An empty group stands for a route that keeps it.
pub data Best { price: Price, first_lapses: Set<List<Int>> }

// Tries every step between every two safe combinations. They're listed in an order that puts each
// after all those that can lead to it. The site's covers have to be kept, but not `extra`.
pub fn best_routes(site: Site, extra: Cover?) -> Best? {
  safe = combinations(site).filter(combination => is_safe(mixture_of(site, combination)))
  mixtures = safe.map(combination => mixture_of(site, combination))
  if not site.covers.all(cover => is_covered(cover, mixtures[0])) { return none }

  var best: List<Best?> = [Best { price: Price {}, first_lapses: Set.of([List<Int>()]) }]
  for to in 1..safe.size {
    var found: Best? = none
    for from in 0..to {
      so_far = best[from] else continue
      gains = List.filled_by(site.programs.size, program => safe[to][program] - safe[from][program])
      if gains.any(gain => gain < 0) { continue }
      (before, after) = (mixtures[from], mixtures[to])
      if not after.all(release => can_start(release, before)) { continue }
      price = so_far.price.with_step(site, before, after)
      if found is some(known) and known.price < price { continue }
      if not site.covers.all(cover => keeps(cover, before, after)) { continue }

      var first_lapses = copy so_far.first_lapses
      if extra is some(cover) and not keeps(cover, before, after) {
        group = List.filled_by(gains.size, id => id).filter(id => gains[id] > 0)
        first_lapses =
          Set.of(first_lapses.map(lapse => if lapse.is_empty() { group } else { lapse }))
      }

      if found is some(known) and known.price == price { first_lapses.add_all(known.first_lapses) }
      found = Best { price, first_lapses }
    }

    best.push(found)
  }

  best[safe.size - 1]
}

// Whether these programs would find all that they read, once they had all written, and would watch
// nothing whose writer is still down.
fn are_fed(programs: [Int], have_written: Mixture, down: [Int], after: Mixture) -> Bool {
  slots = written(have_written + programs.map(program => after[program]))
  frozen = written(down.filter(program => not programs.has(program)).map(program => after[program]))
  programs.all(program => {
    after[program].reads.all(field => slots.has(field.slot))
      and after[program].watches.all(field => not frozen.has(field.slot))
  })
}

// Whether each stage is fed by the time that it starts, and no part of one could have gone first.
pub fn is_finest_start_order(stages: [List<Int>], before: Mixture, after: Mixture) -> Bool {
  var have_written = copy before
  for index, stage in stages {
    down = stages[index..].flat_map(later => later)
    if stage.is_empty() or not are_fed(stage, have_written, down, after) { return false }
    for part in subsets(stage) {
      if 0 < part.size < stage.size and are_fed(part, have_written, down, after) { return false }
    }

    have_written += stage.map(program => after[program])
  }

  true
}

fn subsets(items: [Int]) -> List<List<Int>> {
  var found: List<List<Int>> = [[]]
  for item in items { found += found.map(subset => subset + [item]) }
  found
}

// A step, as the mixtures on either side of it.
pub data Change { before: Mixture, after: Mixture }

fn are_tied(one: Change, other: Change) -> Bool {
  distances(one.before, one.after).any((id, _) => distances(other.before, other.after).has(id))
    or writes_what_is_used(releases_out(one), releases_out(other))
    or writes_what_is_used(releases_out(other), releases_out(one))
}

fn releases_out(change: Change) -> Mixture {
  out = distances(change.before, change.after).keys()
  out.map(id => change.before[id]) + out.map(id => change.after[id])
}

fn writes_what_is_used(writers: Mixture, users: Mixture) -> Bool {
  used = users.flat_map(user => (user.reads + user.watches + user.writes).map(field => field.slot))
  bytes_of(written(writers)).has_any(bytes_of(used))
}

fn bytes_of(slots: [Slot]) -> Set<(Text, Int)> {
  Set.of(slots.flat_map(slot => {
    List.filled_by(slot.count * slot.scalar.size, at => (slot.record, slot.offset + at))
  }))
}

// Whether a cover keeps the later step from going ahead of the earlier one.
fn is_held_by(cover: Cover, earlier: Change, later: Change) -> Bool {
  (has_one_out(cover, later) and installs_one(cover, earlier.before, earlier.after))
    or (installs_one(cover, later.after, later.before) and has_one_out(cover, earlier))
}

fn has_one_out(cover: Cover, change: Change) -> Bool {
  distances(change.before, change.after).any((id, _) => cover.programs.has(id))
}

fn installs_one(cover: Cover, from: Mixture, to: Mixture) -> Bool {
  cover.programs.any(id => is_idle(from[id]) and not is_idle(to[id]))
}

// Returns how many steps have to stay ahead of this one.
pub fn earliest_place(site: Site, route: [Change], from: Int) -> Int {
  holder = route[..from].find_last_where(earlier => {
    are_tied(earlier, route[from])
      or site.covers.any(cover => is_held_by(cover, earlier, route[from]))
  })

  holder.map(position => position + 1) else 0
}

// Does the steps in every order in which each waits for the first `places[i]` of them. Returns each
// change that a step may then make, with the step's position in the route.
pub fn in_every_order(route: [Change], places: [Int]) -> List<(Int, Change)> {
  var found = List<(Int, Change)>(), reached = List<(List<Bool>, Mixture)>(), tried = 0
  reached.push((List.filled(route.size, false), route[0].before))
  while tried < reached.size {  // The list grows as we go.
    (is_done, before) = copy reached[tried]
    for position, step in route {
      if is_done[position] or is_done[..places[position]].has(false) { continue }
      after = List.filled_by(before.size, id => {
        if step.after[id] != step.before[id] { step.after[id] } else { before[id] }
      })

      var now_done = copy is_done
      now_done[position] = true
      found.push((position, Change { before, after }))
      reached.push_unique((now_done, after))
    }

    tried += 1
  }

  found
}
