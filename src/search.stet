// Finds the lowest bitting that keeps clear of a list of hazards. It knows nothing of locks.
//
// Trying each bitting in turn would never end for a wide range or a long key. So the search starts
// with every cut as shallow as it can be, and deepens a cut only as far as it takes to get out of a
// hazard. It keeps each such way out, and always goes on from the lowest.
import sorted { SortedMap }
import ./hazards { Hazard, Sieve, Zone }
import ./schedule { Depth, Limits }

// A cut at this pin is from `low` to `high`, and is stacked in some lock with each of `stacked`.
pub data Pin { low: Depth, high: Depth, stacked: List<Depth> }

pub data Search { pins: List<Pin>, hazards: List<Hazard>, limits: Limits }

// A deeper cut for one pin.
data Move { pin: Size, depth: Depth }

// Returns the shallowest depth from `start` on that's in range and needs no thin wafer.
fn Pin.next_depth(self, start: Depth, min_wafer: Depth) -> Depth? {
  var depth = start
  while depth <= @high {
    close = @stacked.first_where(other => 0 < (depth - other).abs() < min_wafer) else return depth
    depth = if depth < close { close } else { try close.checked_add(min_wafer) }
  }

  none
}

// Like `next_depth`, for a depth that's also outside the zone.
fn Pin.next_depth_outside(self, zone: Zone, start: Depth, min_wafer: Depth) -> Depth? {
  var depth = start
  while zone.has(depth) { depth = try @next_depth(try zone.skip(depth), min_wafer) }
  depth
}

// The cuts from `first_pin` on are in these zones. For each of them that can be deepened until it
// isn't, returns the least such move.
fn Search.ways_out(self, cuts: [Depth], first_pin: Size, zones: [Zone]) -> List<Move> {
  var moves = List<Move>()
  for at, zone in zones {
    pin = first_pin + at
    depth = @pins[pin].next_depth_outside(zone, cuts[pin], @limits.min_wafer) else continue
    moves.push(Move { pin, depth })
  }

  moves
}

// If the step between two cuts is too steep, returns zones around them that have only such steps.
fn steep_step(left: Depth, right: Depth, max_step: Depth) -> List<Zone>? {
  if left - right > max_step { return [:at_least(left), :at_most(left - max_step - 1)] }
  if right - left > max_step { return [:at_most(right - max_step - 1), :at_least(right)] }
  none
}

// Returns zones around three equal cuts. Where no step is allowed, no other depths can help.
fn flat_run(depth: Depth, max_step: Depth) -> List<Zone> {
  List.filled(3, if max_step == 0 { Zone.at_least(0) } else { Zone.near(depth, 1) })
}

// Returns the ways out of each thing that's wrong with a bitting, given the hazards that catch it.
fn Search.remedies(self, cuts: [Depth], caught_by: [Size]) -> List<List<Move>> {
  var remedies = List<List<Move>>()
  for pin in 1..cuts.size {
    if steep_step(cuts[pin - 1], cuts[pin], @limits.max_step) is some(zones) {
      remedies.push(@ways_out(cuts, pin - 1, zones))
    }

    if pin >= 2 and cuts[pin - 2] == cuts[pin - 1] and cuts[pin - 1] == cuts[pin] {
      remedies.push(@ways_out(cuts, pin - 2, flat_run(cuts[pin], @limits.max_step)))
    }
  }

  for hazard in caught_by { remedies.push(@ways_out(cuts, 0, @hazards[hazard])) }
  remedies
}

// Any remedy leads to the same answer, but one of low rank gets there sooner. A dead end is best,
// then a forced move, and then a choice among early pins, which skips the most bittings.
fn rank(moves: [Move]) -> (Int, Int) { (min(moves.size, 2), moves.last()?.pin else 0) }

// Returns the lowest bitting that fits the pins, has no steep step or three equal cuts in a row,
// and isn't caught by any hazard.
pub fn Search.lowest(self) -> List<Depth>? {
  var start = List<Depth>()
  for pin in @pins { start.push(try pin.next_depth(pin.low, @limits.min_wafer)) }

  var waiting = SortedMap.new<List<Depth>, ()>(), sieve = Sieve.of(@hazards)
  _ = waiting.put(start, ())
  while waiting.pop_first() is some(entry) {
    cuts = entry.key
    remedies = @remedies(cuts, sieve.catching(@hazards, cuts))
    moves = remedies.min_by(rank) else return cuts
    for move in moves {
      var deeper = copy cuts
      deeper[move.pin] = move.depth
      _ = waiting.put(deeper, ())
    }
  }

  none
}
