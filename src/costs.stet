// What the search weighs routes by. In each type, an earlier field outweighs all the later ones.

// The size of each group that stops together, largest first. As lists are compared from the front,
// any number of small stops beats a larger one.
pub type Stops = List<Int>

// The measures that add up from step to step. `losses` counts the lasting totals that are lost.
// Installing a wanted release is free, since every route has to.
pub data Toll { losses: Int = 0, bridges: Int = 0, one_way_steps: Int = 0, pauses: Int = 0 }

pub Toll is Ordered

pub data Cost { stops: Stops = [], toll: Toll = Toll {} }

pub Cost is Ordered

pub fn Toll.plus(self, other: Toll) -> Toll {
  Toll {
    losses: @losses + other.losses,
    bridges: @bridges + other.bridges,
    one_way_steps: @one_way_steps + other.one_way_steps,
    pauses: @pauses + other.pauses,
  }
}

// Adds a step that replaces `size` programs.
pub fn Cost.with_step(self, size: Int, toll: Toll) -> Cost {
  var stops = copy @stops
  if size > 1 {
    stops.insert(stops.partition_point(other => other >= size), size)
  }

  Cost { stops, toll: @toll.plus(toll) }
}

// Whether `part` can be made by leaving out some of `whole`.
pub fn is_part_of(part: Stops, whole: Stops) -> Bool {
  var matched = 0
  for size in whole {
    if part.get(matched) == size { matched += 1 }
  }

  matched == part.size
}
