// The passes of the search. search.stet says when each is run.
import ./a_star { Pass }
import ./catalog { ReleaseId }
import ./costs { Cost, Stops, Toll, is_part_of }
import ./moves { Choices, MoveFinder }
import ./outlook { Outlook }

// Finds which sizes of stop are needed. It counts nothing else, so it can install any harmless
// bridge without trying to do without. `floor` is what's needed with fewer covers, so no route can
// do better.
pub data LeastStops { max_group: Int, floor: read Stops }

pub LeastStops is Pass {
  fn choices(self, edit finder: MoveFinder) -> Choices { harmless_first(edit finder, @max_group) }

  fn counted(self, cost: Cost) -> Cost? { Cost { stops: cost.stops } }

  fn priority(self, cost: Cost, _combination: [ReleaseId]) -> Cost? {
    if cost.stops < @floor { Cost { stops: copy @floor } } else { cost }
  }
}

// Finds the best route that has just these stops, so it needn't exhaust the routes that have fewer.
// It counts losses if the finder and the outlook were made with totals.
pub data BestRoute { stops: Stops, outlook: read Outlook }

pub BestRoute is Pass {
  fn choices(self, edit finder: MoveFinder) -> Choices { finder.find_moves(largest_group(@stops)) }

  fn counted(self, cost: Cost) -> Cost? {
    if is_part_of(cost.stops, @stops) { cost } else { none }
  }

  fn priority(self, cost: Cost, combination: [ReleaseId]) -> Cost? {
    least = try toll_at_the_end(cost, combination, @stops, @outlook)
    Cost { stops: @stops, toll: least }
  }
}

// Finds how few totals a route with these stops can lose, if that's fewer than `below`. It doesn't
// count bridges either.
pub data LeastLosses { stops: Stops, below: Int, outlook_with_totals: read Outlook }

pub LeastLosses is Pass {
  fn choices(self, edit finder: MoveFinder) -> Choices {
    harmless_first(edit finder, largest_group(@stops))
  }

  fn counted(self, cost: Cost) -> Cost? {
    if not is_part_of(cost.stops, @stops) { return none }
    Cost { stops: cost.stops, toll: Toll { losses: cost.toll.losses } }
  }

  fn priority(self, cost: Cost, combination: [ReleaseId]) -> Cost? {
    least = try toll_at_the_end(cost, combination, @stops, @outlook_with_totals)
    if least.losses >= @below { return none }
    Cost { stops: @stops, toll: Toll { losses: least.losses } }
  }
}

// Finds the best route that has these stops and losses, when the outlook foresees fewer losses. It
// can't tell which bridges the rest will save, so until they've come we go by the outlook without
// totals.
pub data BestWithHiddenLosses {
  stops: Stops,
  losses: Int,
  outlook_with_totals: read Outlook,
  outlook_without_totals: read Outlook,
}

pub BestWithHiddenLosses is Pass {
  fn choices(self, edit finder: MoveFinder) -> Choices {
    finder.find_fewer_moves(largest_group(@stops))
  }

  fn counted(self, cost: Cost) -> Cost? {
    if is_part_of(cost.stops, @stops) { cost } else { none }
  }

  fn priority(self, cost: Cost, combination: [ReleaseId]) -> Cost? {
    least = try toll_at_the_end(cost, combination, @stops, @outlook_with_totals)
    if least.losses > @losses { return none }
    if least.losses == @losses { return Cost { stops: @stops, toll: least } }

    without_totals = try toll_at_the_end(cost, combination, @stops, @outlook_without_totals)
    Cost { stops: @stops, toll: Toll { ..without_totals, losses: @losses } }
  }
}

// A pass that doesn't count bridges can make a harmless move without trying any other.
fn harmless_first(edit finder: MoveFinder, max_group: Int) -> Choices {
  if finder.harmless_move() is some(move) { return Choices { moves: [move] } }
  finder.find_fewer_moves(max_group)
}

fn largest_group(stops: Stops) -> Int { stops.first() else 1 }

// Returns the least that the cost's toll grows to from the combination, on a route with these
// stops. It's none if the stops that are left aren't enough.
fn toll_at_the_end(cost: Cost, combination: [ReleaseId], stops: Stops, outlook: Outlook) -> Toll? {
  cost.toll.plus(try outlook.least_toll(combination, places: stops.sum() - cost.stops.sum()))
}
