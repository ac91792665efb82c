// Finds the lowest bitting that keeps clear of a list of hazards. It knows nothing of locks.
//
// Trying each bitting in turn would never end for a wide range or a long key. So the search starts
// with every cut as shallow as it can be, and deepens a cut only as far as it takes to get out of a
// hazard. It keeps each such way out, and always goes on from the lowest.
import sorted { SortedMap }
import ./hazards { Hazard, Sieve, Zone, catches }
import ./schedule { Depth, Limits }

// A cut at this pin is from `low` to `high`, and is stacked in some lock with each of `stacked`.
pub data Pin { low: Depth, high: Depth, stacked: List<Depth> }

pub data Search { pins: List<Pin>, hazards: List<Hazard>, limits: Limits }
  where every hazard in hazards { hazard.size == pins.size }

pub spec fn Pin.allows(self, depth: Int, min_wafer: Int) -> Bool {
  @low <= depth <= @high and every other in @stacked { not (0 < (depth - other).abs() < min_wafer) }
}

pub spec fn Search.fits(self, cuts: [Depth]) -> Bool {
  cuts.size == @pins.size
    and every pin in 0..cuts.size { @pins[pin].allows(cuts[pin], @limits.min_wafer) }
}

// Whether this is one of the bittings that are being searched for.
pub spec fn Search.allows(self, cuts: [Depth]) -> Bool {
  @fits(cuts)
    and (every pin in 1..cuts.size { (cuts[pin] - cuts[pin - 1]).abs() <= @limits.max_step })
    and (every pin in 2..cuts.size { cuts[pin - 2] != cuts[pin - 1] or cuts[pin - 1] != cuts[pin] })
    and every hazard in @hazards { not catches(hazard, cuts) }
}

// Whether deepening some of the cuts, or none, can turn them into `goal`.
spec fn leads_to(cuts: [Depth], goal: [Depth]) -> Bool {
  cuts.size == goal.size and every pin in 0..cuts.size { cuts[pin] <= goal[pin] }
}

// A deeper cut for one pin.
data Move { pin: Size, depth: Depth }

spec fn Search.can_make(self, move: Move) -> Bool {
  move.pin < @pins.size and @pins[move.pin].allows(move.depth, @limits.min_wafer)
}

// Whether each answer that the cuts lead to is still ahead after one of the moves.
spec fn Search.loses_nothing(self, cuts: [Depth], moves: [Move]) -> Bool {
  (every move in moves { @can_make(move) }) and every goal: List<Depth> {
    if @allows(goal) and leads_to(cuts, goal) {
      any move in moves { move.depth <= goal[move.pin] }
    }
  }
}

// Returns the shallowest depth from `start` on that's in range and needs no thin wafer.
fn Pin.next_depth(self, start: Depth, min_wafer: Depth) -> Depth? {
  proved require start >= @low
  claim if result is some(found) { found >= start and @allows(found, min_wafer) }
  claim every other: Depth {
    if other >= start and @allows(other, min_wafer) { result is some(found) and found <= other }
  }

  var depth = start
  while depth <= @high {
    close = @stacked.first_where(other => 0 < (depth - other).abs() < min_wafer) else return depth
    depth = if depth < close { close } else { try close.checked_add(min_wafer) }
  }

  none
}

// Like `next_depth`, for a depth that's also outside the zone.
fn Pin.next_depth_outside(self, zone: Zone, start: Depth, min_wafer: Depth) -> Depth? {
  proved require @allows(start, min_wafer)
  claim if result is some(found) { @allows(found, min_wafer) }
  claim every other: Depth {
    if other >= start and @allows(other, min_wafer) and not zone.has(other) {
      result is some(found) and found <= other
    }
  }

  var depth = start
  while zone.has(depth) { depth = try @next_depth(try zone.skip(depth), min_wafer) }

  depth
}

// The cuts from `first_pin` on are in these zones. For each of them that can be deepened until it
// isn't, returns the least such move.
fn Search.ways_out(self, cuts: [Depth], first_pin: Size, zones: [Zone]) -> List<Move> {
  proved require @fits(cuts), first_pin + zones.size <= cuts.size
  proved require every goal: List<Depth> {
    if @allows(goal) {
      any at in 0..zones.size { not zones[at].has(goal[first_pin + at]) }
    }
  }

  claim @loses_nothing(cuts, result)

  var moves = List<Move>()
  for at, zone in zones {
    invariant every move in moves { @can_make(move) }
    invariant every goal: List<Depth> {
      if @allows(goal) and leads_to(cuts, goal) {
        (every done in 0..at { zones[done].has(goal[first_pin + done]) })
          or any move in moves { move.depth <= goal[move.pin] }
      }
    }

    pin = first_pin + at
    depth = @pins[pin].next_depth_outside(zone, cuts[pin], @limits.min_wafer) else continue
    moves.push(Move { pin, depth })
  }

  moves
}

// If the step between two cuts is too steep, returns zones around them that have only such steps.
fn steep_step(left: Depth, right: Depth, max_step: Depth) -> List<Zone>? {
  if left - right > max_step { return [:at_least(left), :at_most(left - max_step - 1)] }
  if right - left > max_step { return [:at_most(right - max_step - 1), :at_least(right)] }
  none
}

// Returns zones around three equal cuts. Where no step is allowed, no other depths can help.
fn flat_run(depth: Depth, max_step: Depth) -> List<Zone> {
  List.filled(3, if max_step == 0 { Zone.any_depth } else { Zone.near(depth, 1) })
}

// Returns the ways out of each thing that's wrong with a bitting, given the hazards that catch it.
fn Search.remedies(self, cuts: [Depth], caught_by: [Size]) -> List<List<Move>> {
  proved require @fits(cuts),
    every index: Size {
      caught_by.has(index) == (index < @hazards.size and catches(@hazards[index], cuts))
    }

  claim if result.size == 0 { @allows(cuts) }
  claim every moves in result { @loses_nothing(cuts, moves) }

  var remedies = List<List<Move>>()
  for pin in 1..cuts.size {
    invariant if remedies.size == 0 {
      (every done in 1..pin { (cuts[done] - cuts[done - 1]).abs() <= @limits.max_step })
        and every done in 2..pin {
          cuts[done - 2] != cuts[done - 1] or cuts[done - 1] != cuts[done]
        }
    }

    if steep_step(cuts[pin - 1], cuts[pin], @limits.max_step) is some(zones) {
      remedies.push(@ways_out(cuts, pin - 1, zones))
    }

    if pin >= 2 and cuts[pin - 2] == cuts[pin - 1] and cuts[pin - 1] == cuts[pin] {
      remedies.push(@ways_out(cuts, pin - 2, flat_run(cuts[pin], @limits.max_step)))
    }
  }

  for hazard in caught_by { remedies.push(@ways_out(cuts, 0, @hazards[hazard])) }
  remedies
}

// Any remedy leads to the same answer, but one of low rank gets there sooner. A dead end is best,
// then a forced move, and then a choice among early pins, which skips the most bittings.
fn rank(moves: [Move]) -> (Int, Int) { (min(moves.size, 2), moves.last()?.pin else 0) }

pub fn Search.lowest(self) -> List<Depth>? {
  claim if result is some(found) { @allows(found) }
  claim every goal: List<Depth> {
    if @allows(goal) { result is some(found) and found <= goal }
  }

  var start = List<Depth>()
  for at, pin in @pins {
    invariant start.size == at
      and every done in 0..at { @pins[done].allows(start[done], @limits.min_wafer) }
    invariant every goal: List<Depth> {
      if @allows(goal) {
        every done in 0..at { start[done] <= goal[done] }
      }
    }

    start.push(try pin.next_depth(pin.low, @limits.min_wafer))
  }

  var waiting = SortedMap.new<List<Depth>, ()>(), sieve = Sieve.of(@hazards)
  _ = waiting.put(start, ())
  while waiting.pop_first() is some(entry) {
    invariant waiting.is_valid() and sieve.is_for(@hazards) and sieve.cuts.size <= @pins.size
    invariant every item in waiting.entries() { @fits(item.key) }

    // Each answer is still ahead of something that's waiting, so the first one reached is lowest.
    invariant every goal: List<Depth> {
      if @allows(goal) {
        any item in waiting.entries() { leads_to(item.key, goal) }
      }
    }

    cuts = entry.key
    remedies = @remedies(cuts, sieve.catching(@hazards, cuts))
    moves = remedies.min_by(rank) else return cuts
    for at, move in moves {
      invariant every goal: List<Depth> {
        if @allows(goal) {
          (any item in waiting.entries() { leads_to(item.key, goal) })
            or (leads_to(cuts, goal)
              and any later in at..moves.size { moves[later].depth <= goal[moves[later].pin] })
        }
      }

      var deeper = copy cuts
      deeper[move.pin] = move.depth
      _ = waiting.put(deeper, ())
    }
  }

  none
}
