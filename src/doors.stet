// The bittings that would make a wrong door, by opening a lock or by letting another key open it.
import ./draft { Bittings, Draft }
import ./hazards { Hazard, Zone, catches, is_caught }
import ./rules
import ./schedule { Depth, Lock }

// The depths that the lock accepts at one pin, leaving out its open keys.
pub fn depths_at(lock: Lock, bittings: Bittings, pin: Size) -> List<Depth> {
  claim every depth: Depth {
    result.has(depth) == rules.has_depth(lock, bittings, pin, depth)
  }

  var depths = List<Depth>()
  for key in lock.intended {
    if bittings[key] is some(cuts) { depths.push_unique(cuts[pin]) }
  }

  depths
}

// The bittings that open the lock.
pub fn opening(lock: Lock, bittings: Bittings, pins: Size) -> Hazard {
  claim result.size == pins
  claim every cuts: List<Depth> {
    if cuts.size == pins { catches(result, cuts) == rules.opens(lock, bittings, cuts) }
  }

  List.filled_by(pins, pin => Zone.among(depths_at(lock, bittings, pin)))
}

// Whether the lock would open for `other` once it also accepted `cuts`.
pub spec fn lets_in(lock: Lock, bittings: Bittings, cuts: [Depth], other: [Depth]) -> Bool {
  cuts.size == other.size and every pin in 0..cuts.size {
    cuts[pin] == other[pin] or rules.has_depth(lock, bittings, pin, other[pin])
  }
}

// Whether the lock would open for a key that it isn't meant for, once it also accepted `cuts`.
pub spec fn lets_any_in(lock: Lock, bittings: Bittings, cuts: [Depth]) -> Bool {
  any other in 0..bittings.size {
    bittings[other] is some(other_cuts)
      and not lock.intended.has(other)
      and lets_in(lock, bittings, cuts, other_cuts)
  }
}

// One of the locks of the key that's being filled, with the depths that it accepts so far.
pub data Door { intended: Set<Size>, chambers: List<List<Depth>> }

// Whether a key that begins with `start` could make the door open for `other`.
spec fn Door.admits(self, start: [Depth], other: [Depth]) -> Bool {
  start.size <= other.size
    and other.size == @chambers.size
    and every pin in 0..start.size { start[pin] == other[pin] or @chambers[pin].has(other[pin]) }
}

spec fn Door.admits_any(self, bittings: Bittings, start: [Depth]) -> Bool {
  any other in 0..bittings.size {
    bittings[other] is some(other_cuts) and not @intended.has(other) and @admits(start, other_cuts)
  }
}

pub spec fn admit_any(doors: [Door], bittings: Bittings, start: [Depth]) -> Bool {
  any door in doors { door.admits_any(bittings, start) }
}

fn Door.of(lock: Lock, draft: Draft, bittings: Bittings) -> Door {
  proved require rules.is_for(bittings, draft)
  claim every cuts: List<Depth> {
    if cuts.size == draft.pins {
      result.admits_any(bittings, cuts) == lets_any_in(lock, bittings, cuts)
    }
  }

  chambers = List.filled_by(draft.pins, pin => depths_at(lock, bittings, pin))
  Door { intended: lock.intended, chambers }
}

pub fn doors_of(draft: Draft, bittings: Bittings, key: Size) -> List<Door> {
  proved require rules.is_for(bittings, draft)
  claim every cuts: List<Depth> {
    if cuts.size == draft.pins {
      admit_any(result, bittings, cuts)
        == any lock in draft.locks { lock.intended.has(key) and lets_any_in(lock, bittings, cuts) }
    }
  }

  var doors = List<Door>()
  for lock in draft.locks {
    if lock.intended.has(key) { doors.push(Door.of(lock, draft, bittings)) }
  }

  doors
}

// The bittings that, if they were added to the lock, would make it open for the other key.
fn Door.letting_in(self, other: [Depth]) -> Hazard {
  require other.size == @chambers.size
  claim result.size == other.size
  claim every cuts: List<Depth> {
    if cuts.size == other.size { catches(result, cuts) == @admits(cuts, other) }
  }

  List.filled_by(other.size, pin => {
    if @chambers[pin].has(other[pin]) { Zone.any_depth } else { Zone.near(other[pin], 1) }
  })
}

// How many of the other key's cuts the door doesn't accept yet. It's none if no key that begins
// with `start` could let it in.
fn Door.misses(self, start: [Depth], other: [Depth]) -> Size? {
  require start.size <= other.size, other.size == @chambers.size
  claim (result is not none) == @admits(start, other)

  for pin, cut in start {
    if cut != other[pin] and not @chambers[pin].has(other[pin]) { return none }
  }

  var misses: Size = 0
  for pin, cut in other {
    if not @chambers[pin].has(cut) { misses += 1 }
  }

  misses
}

// Of the doors where a key that begins with `start` could let the other key in, returns the one
// that's closest to opening for it already.
fn closest_door(doors: [Door], start: [Depth], other: Size, other_cuts: [Depth]) -> Size? {
  claim if result is some(at) {
    at < doors.size and not doors[at].intended.has(other) and doors[at].admits(start, other_cuts)
  } else {
    every door in doors {
      door.intended.has(other) or not door.admits(start, other_cuts)
    }
  }

  var closest: Size? = none, fewest = Int.max_value()
  for at, door in doors {
    invariant if closest is none { fewest == Int.max_value() }

    misses = door.misses(start, other_cuts) else continue
    if misses < fewest and not door.intended.has(other) { (closest, fewest) = (at, misses) }
  }

  closest
}

// A hazard for each other key that a bitting which begins with `start` could let in. One for each
// door as well would take gigabytes for a master, so this has just the closest door's.
pub fn intrusions(doors: [Door], bittings: Bittings, start: [Depth], pins: Size) -> List<Hazard> {
  proved require every bitting in bittings {
    if bitting is some(cuts) { cuts.size == pins }
  }

  claim result.size <= bittings.size
  claim every hazard in result { hazard.size == pins }
  claim every cuts: List<Depth> {
    if is_caught(result, cuts) { admit_any(doors, bittings, cuts) }
  }

  claim if result.size == 0 { not admit_any(doors, bittings, start) }

  var hazards = List<Hazard>()
  for other, bitting in bittings {
    other_cuts = bitting else continue
    door = closest_door(doors, start, other, other_cuts) else continue
    hazards.push(doors[door].letting_in(other_cuts))
  }

  hazards
}
