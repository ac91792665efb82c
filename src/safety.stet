// Turns the rules for a safe bitting into a search.
import ./draft { Draft, Range }
import ./hazards { Hazard, Zone }
import ./schedule { Depth, Limits, Lock }
import ./search { Pin, Search }

// Each key's cuts, or none while it's open.
pub type Bittings = List<List<Depth>?>

// The locks that each key is listed on.
pub fn locks_by_key(draft: Draft) -> List<Set<Size>> {
  var locks = List.filled(draft.keys.size, Set<Size>())
  for index, lock in draft.locks {
    for key in lock.intended { _ = locks[key].add(index) }
  }

  locks
}

fn is_master(master_locks: Set<Size>, key_locks: Set<Size>) -> Bool {
  key_locks.size > 0 and master_locks.has_all(key_locks) and not key_locks.has_all(master_locks)
}

// The depths that the lock accepts at one pin, leaving out its open keys.
fn depths_at(lock: Lock, bittings: Bittings, pin: Size) -> List<Depth> {
  var depths = List<Depth>()
  for key in lock.intended {
    if bittings[key] is some(cuts) { depths.push_unique(cuts[pin]) }
  }

  depths
}

// The bittings that open a lock.
fn opening(chambers: [List<Depth>]) -> Hazard { chambers.map(depths => Zone.among(depths)) }

// The bittings that, if they were added to a lock, would make it open for the other key.
fn letting_in(other: [Depth], chambers: [List<Depth>]) -> Hazard {
  List.filled_by(other.size, pin => {
    if chambers[pin].has(other[pin]) { Zone.at_least(0) } else { Zone.near(other[pin], 1) }
  })
}

// The bittings that would make a wrong door of this lock.
fn door_hazards(draft: Draft, bittings: Bittings, key: Size, lock: Lock) -> List<Hazard> {
  chambers = List.filled_by(draft.pins, pin => depths_at(lock, bittings, pin))
  if not lock.intended.has(key) { return [opening(chambers)] }

  var hazards = List<Hazard>()
  for other, bitting in bittings {
    if bitting is some(cuts) and not lock.intended.has(other) {
      hazards.push(letting_in(cuts, chambers))
    }
  }

  hazards
}

// The bittings that wear or a file could confuse with the other key.
fn key_hazards(
  other: [Depth],
  other_locks: Set<Size>,
  own_locks: Set<Size>,
  min_wafer: Depth,
) -> List<Hazard> {
  var hazards: List<Hazard> = [other.map(cut => Zone.near(cut, max(min_wafer, 1)))]
  if is_master(other_locks, own_locks) { hazards.push(other.map(cut => Zone.at_most(cut))) }

  if is_master(own_locks, other_locks) { hazards.push(other.map(cut => Zone.at_least(cut))) }

  hazards
}

fn pin_for(draft: Draft, bittings: Bittings, key: Size, pin: Size, range: Range) -> Pin {
  var stacked = List<Depth>()
  for lock in draft.locks {
    if lock.intended.has(key) { stacked.append(depths_at(lock, bittings, pin)) }
  }

  stacked.sort()
  stacked.dedup()
  written = draft.keys[key].cuts[pin]
  Pin { low: written else range.low, high: written else range.high, stacked }
}

// Returns an open key's lowest safe bitting. The keys that have bittings must have no fault.
pub fn lowest_safe(
  draft: Draft,
  key_locks: [Set<Size>],
  bittings: Bittings,
  key: Size,
  range: Range,
  limits: Limits,
) -> List<Depth>? {
  var hazards = List<Hazard>()
  for lock in draft.locks { hazards.append(door_hazards(draft, bittings, key, lock)) }
  for other, bitting in bittings {
    if bitting is some(cuts) {
      hazards.append(key_hazards(cuts, key_locks[other], key_locks[key], limits.min_wafer))
    }
  }

  pins = List.filled_by(draft.pins, pin => pin_for(draft, bittings, key, pin, range))
  Search { pins, hazards, limits }.lowest()
}
