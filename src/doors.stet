// The bittings that would make a wrong door. There are two ways for a new key to make one:
// - It opens a lock that isn't its own. `opening` gives those bittings.
// - Its depths are added to one of its own locks, which then opens for some other key. That's
//   called letting the other key in. `lets_in` defines it, and `intrusions` gives those bittings.
import ./draft { Bittings, Draft }
import ./hazards { Hazard, Zone, catches, is_caught }
import ./rules
import ./schedule { Depth, Lock }

// The depths that the lock accepts at one pin, leaving out its open keys.
pub fn depths_at(lock: Lock, bittings: Bittings, pin: Size) -> List<Depth> {
  claim every depth: Depth {
    result.has(depth) == rules.has_depth(lock, bittings, pin, depth)
  }

  var depths = List<Depth>()
  for key in lock.intended {
    if bittings[key] is some(cuts) { depths.push_unique(cuts[pin]) }
  }

  depths
}

// The bittings that open the lock.
pub fn opening(lock: Lock, bittings: Bittings, pins: Size) -> Hazard {
  claim result.size == pins
  claim every cuts: List<Depth> {
    if cuts.size == pins { catches(result, cuts) == rules.opens(lock, bittings, cuts) }
  }

  List.filled_by(pins, pin => Zone.among(depths_at(lock, bittings, pin)))
}

// Whether the lock would open for `other` once it also accepted `cuts`.
pub spec fn lets_in(lock: Lock, bittings: Bittings, cuts: [Depth], other: [Depth]) -> Bool {
  cuts.size == other.size and every pin in 0..cuts.size {
    cuts[pin] == other[pin] or rules.has_depth(lock, bittings, pin, other[pin])
  }
}

// Whether `cuts` would let in any of the keys that the lock isn't meant for.
pub spec fn lets_any_in(lock: Lock, bittings: Bittings, cuts: [Depth]) -> Bool {
  any other in 0..bittings.size {
    bittings[other] is some(other_cuts)
      and not lock.intended.has(other)
      and lets_in(lock, bittings, cuts, other_cuts)
  }
}

// One of the locks of the key that's being filled. A Lock only lists its keys, and the search asks
// about its depths once for every other key. So a Door has them worked out ahead, for each pin.
pub data Door { lock: read Lock, chambers: List<List<Depth>> }

// Whether the door has the depths that these bittings give its lock.
pub spec fn Door.is_for(self, bittings: Bittings, pins: Int) -> Bool {
  @chambers.size == pins and every pin in 0..pins {
    every depth: Depth {
      @chambers[pin].has(depth) == rules.has_depth(@lock, bittings, pin, depth)
    }
  }
}

fn Door.of(lock: Lock, bittings: Bittings, pins: Size) -> Door {
  claim identical(result.lock, lock) and result.is_for(bittings, pins)

  Door { lock, chambers: List.filled_by(pins, pin => depths_at(lock, bittings, pin)) }
}

pub fn doors_of(draft: Draft, bittings: Bittings, key: Size) -> List<Door> {
  claim every door in result { door.is_for(bittings, draft.pins) }
  claim every cuts: List<Depth> {
    (any door in result { lets_any_in(door.lock, bittings, cuts) })
      == any lock in draft.locks { lock.intended.has(key) and lets_any_in(lock, bittings, cuts) }
  }

  var doors = List<Door>()
  for lock in draft.locks {
    if lock.intended.has(key) { doors.push(Door.of(lock, bittings, draft.pins)) }
  }

  doors
}

// The bittings that would let the other key in at this door.
fn Door.letting_in(self, other: [Depth]) -> Hazard {
  require other.size == @chambers.size
  claim result.size == other.size
  claim every bittings: Bittings {
    every cuts: List<Depth> {
      if @is_for(bittings, other.size) {
        catches(result, cuts) == lets_in(@lock, bittings, cuts, other)
      }
    }
  }

  List.filled_by(other.size, pin => {
    if @chambers[pin].has(other[pin]) { Zone.any_depth } else { Zone.near(other[pin], 1) }
  })
}

// Which of the new key's possible bittings are being asked about.
pub type Candidates = any_bitting | only([Depth])

// How many of the other key's cuts the door doesn't accept yet. It's none if no candidate would let
// that key in.
fn Door.misses(self, candidates: Candidates, other: [Depth]) -> Size? {
  require other.size == @chambers.size
  require if candidates is :only(cuts) { cuts.size == other.size }
  claim every bittings: Bittings {
    if @is_for(bittings, other.size) {
      (result is none) == (candidates is :only(cuts) and not lets_in(@lock, bittings, cuts, other))
    }
  }

  if candidates is :only(cuts) {
    for pin, cut in cuts {
      if cut != other[pin] and not @chambers[pin].has(other[pin]) { return none }
    }
  }

  var misses: Size = 0
  for pin, cut in other {
    if not @chambers[pin].has(cut) { misses += 1 }
  }

  misses
}

// Of the doors where a candidate would let the other key in, returns the one that's closest to
// opening for it already.
fn closest_door(doors: [Door], candidates: Candidates, other: Size, other_cuts: [Depth]) -> Size? {
  claim if result is some(at) {
    at < doors.size
      and not doors[at].lock.intended.has(other)
      and doors[at].misses(candidates, other_cuts) is not none
  } else {
    every door in doors {
      door.lock.intended.has(other) or door.misses(candidates, other_cuts) is none
    }
  }

  var closest: Size? = none, fewest = Int.max_value()
  for at, door in doors {
    invariant if closest is none { fewest == Int.max_value() }

    misses = door.misses(candidates, other_cuts) else continue
    if misses < fewest and not door.lock.intended.has(other) { (closest, fewest) = (at, misses) }
  }

  closest
}

// A hazard for each other key that a candidate would let in. One for each door as well would take
// gigabytes for a master, so this has just the closest door's.
pub fn intrusions(
  doors: [Door],
  bittings: Bittings,
  candidates: Candidates,
  pins: Size,
) -> List<Hazard> {
  proved require every door in doors { door.is_for(bittings, pins) }
  proved require every bitting in bittings {
    if bitting is some(cuts) { cuts.size == pins }
  }

  claim result.size <= bittings.size
  claim every hazard in result { hazard.size == pins }
  claim every cuts: List<Depth> {
    if is_caught(result, cuts) {
      any door in doors { lets_any_in(door.lock, bittings, cuts) }
    }
  }

  claim if result.size == 0 {
    every door in doors {
      match candidates {
        :only(cuts) => not lets_any_in(door.lock, bittings, cuts)
        :any_bitting => every other, bitting in bittings {
          bitting is none or door.lock.intended.has(other)
        }
      }
    }
  }

  var hazards = List<Hazard>()
  for other, bitting in bittings {
    other_cuts = bitting else continue
    door = closest_door(doors, candidates, other, other_cuts) else continue
    hazards.push(doors[door].letting_in(other_cuts))
  }

  hazards
}
