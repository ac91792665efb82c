// Finds the lowest bitting that keeps clear of a list of hazards. It knows nothing of locks.
//
// Trying each bitting in turn would never end for a wide range or a long key. So the search starts
// with every cut as shallow as it can be, and deepens a cut only as far as it takes to get out of a
// hazard. It keeps each such way out, and always goes on from the lowest.
import sorted { SortedMap }
import ./schedule { Depth, Limits }

// Some of the depths at one pin. `near` has those that are less than `distance` from `center`.
pub type Zone =
  | near(center: Depth, distance: Depth)
  | at_most(Depth)
  | at_least(Depth)
  | among(List<Depth>)

// A bitting is caught if each of its cuts is in its zone. The zones are for neighboring pins.
pub data Hazard { first_pin: Size = 0, zones: List<Zone> }

// A cut at this pin is from `low` to `high`, and is stacked in some lock with each of `stacked`.
pub data Pin { low: Depth, high: Depth, stacked: List<Depth> }

pub data Search { pins: List<Pin>, hazards: List<Hazard>, limits: Limits }

// A deeper cut for one pin.
data Move { pin: Size, depth: Depth }

fn Zone.has(self, depth: Depth) -> Bool {
  match self {
    :near(center, distance) => (depth - center).abs() < distance
    :at_most(most) => depth <= most
    :at_least(least) => depth >= least
    :among(depths) => depths.has(depth)
  }
}

// Given a depth in the zone, returns the next one that may be outside it.
fn Zone.skip(self, depth: Depth) -> Depth? {
  match self {
    :near(center, distance) => try center.checked_add(distance)
    :at_most(most) => try most.checked_add(1)
    :at_least(_) => none
    :among(_) => try depth.checked_add(1)
  }
}

fn Hazard.catches(self, cuts: [Depth]) -> Bool {
  for at, zone in @zones {
    if not zone.has(cuts[@first_pin + at]) { return false }
  }

  true
}

// Returns the shallowest depth from `start` on that's in range and needs no thin wafer.
fn Pin.next_depth(self, start: Depth, min_wafer: Depth) -> Depth? {
  var depth = start
  while depth <= @high {
    close = @stacked.first_where(other => 0 < (depth - other).abs() < min_wafer) else return depth
    depth = if depth < close { close } else { try close.checked_add(min_wafer) }
  }

  none
}

// Like `next_depth`, for a depth that's also outside the zone.
fn Pin.next_depth_outside(self, zone: Zone, start: Depth, min_wafer: Depth) -> Depth? {
  var depth = start
  while zone.has(depth) { depth = try @next_depth(try zone.skip(depth), min_wafer) }
  depth
}

// For each pin at which a deeper cut gets out of the hazard, the least such cut.
fn Search.ways_out(self, hazard: Hazard, cuts: [Depth]) -> List<Move> {
  var moves = List<Move>()
  for at, zone in hazard.zones {
    pin = hazard.first_pin + at
    depth = @pins[pin].next_depth_outside(zone, cuts[pin], @limits.min_wafer) else continue
    moves.push(Move { pin, depth })
  }

  moves
}

// If the step from this pin to the next is too steep, returns a hazard with only such steps.
fn steep_step(cuts: [Depth], pin: Size, max_step: Depth) -> Hazard? {
  if pin + 1 >= cuts.size { return none }

  (left, right) = (cuts[pin], cuts[pin + 1])
  if left - right > max_step {
    Hazard { first_pin: pin, zones: [:at_least(left), :at_most(left - max_step - 1)] }
  } else if right - left > max_step {
    Hazard { first_pin: pin, zones: [:at_most(right - max_step - 1), :at_least(right)] }
  } else {
    none
  }
}

// If three equal cuts start at this pin, returns them as a hazard.
fn flat_run(cuts: [Depth], pin: Size, max_step: Depth) -> Hazard? {
  if pin + 2 >= cuts.size or cuts[pin + 1] != cuts[pin] or cuts[pin + 2] != cuts[pin] {
    return none
  }

  // Where no step is allowed, no other depths can help.
  zone: Zone = if max_step == 0 { :at_least(0) } else { :near(cuts[pin], 1) }
  Hazard { first_pin: pin, zones: [zone, zone, zone] }
}

// Returns the ways out of each thing that's wrong with the bitting.
fn Search.remedies(self, cuts: [Depth]) -> List<List<Move>> {
  var remedies = List<List<Move>>()
  for pin in 0..cuts.size {
    if steep_step(cuts, pin, @limits.max_step) is some(hazard) {
      remedies.push(@ways_out(hazard, cuts))
    }

    if flat_run(cuts, pin, @limits.max_step) is some(hazard) {
      remedies.push(@ways_out(hazard, cuts))
    }
  }

  for hazard in @hazards {
    if hazard.catches(cuts) { remedies.push(@ways_out(hazard, cuts)) }
  }

  remedies
}

// Any remedy leads to the same answer, but one of low rank gets there sooner. A dead end is best,
// then a forced move, and then a choice among early pins, which skips the most bittings.
fn rank(moves: [Move]) -> (Int, Int) { (min(moves.size, 2), moves.last()?.pin else 0) }

// Returns the lowest bitting that fits the pins, has no steep step or three equal cuts in a row,
// and isn't caught by any hazard.
pub fn Search.lowest(self) -> List<Depth>? {
  var start = List<Depth>()
  for pin in @pins { start.push(try pin.next_depth(pin.low, @limits.min_wafer)) }

  var waiting = SortedMap.new<List<Depth>, ()>()
  _ = waiting.put(start, ())
  while waiting.pop_first() is some(entry) {
    cuts = entry.key
    remedies = @remedies(cuts)
    moves = remedies.min_by(rank) else return cuts
    for move in moves {
      var deeper = copy cuts
      deeper[move.pin] = move.depth
      _ = waiting.put(deeper, ())
    }
  }

  none
}
