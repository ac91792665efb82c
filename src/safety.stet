// Turns the rules for a safe bitting into a search.
part proofs/safety

import ./doors { Door, depths_at, intrusions, lets_any_in }
import ./draft { Bittings, Draft, Range }
import ./hazards { Hazard, Zone, below, is_caught }
import ./rules
import ./schedule { Depth, Limits, Lock }
import ./search { Pin, Search }

pub spec fn are_locks_by_key(key_locks: [Set<Size>], draft: Draft) -> Bool {
  key_locks.size == draft.keys.size and every key in 0..key_locks.size {
    key_locks[key].size == draft.locks.count(lock => lock.intended.has(key)) and every lock: Size {
      key_locks[key].has(lock) == (lock < draft.locks.size and draft.locks[lock].intended.has(key))
    }
  }
}

// The locks that the key is listed on.
fn locks_of(draft: Draft, key: Size) -> Set<Size> {
  claim result.size == draft.locks.count(lock => lock.intended.has(key))
  claim every lock: Size {
    result.has(lock) == (lock < draft.locks.size and draft.locks[lock].intended.has(key))
  }

  var locks = Set<Size>()
  for index, lock in draft.locks {
    invariant locks.size == draft.locks[..index].count(done => done.intended.has(key))
    invariant every done: Size {
      locks.has(done) == (done < index and draft.locks[done].intended.has(key))
    }

    if lock.intended.has(key) { _ = locks.add(index) }
  }

  locks
}

pub fn locks_by_key(draft: Draft) -> List<Set<Size>> {
  claim are_locks_by_key(result, draft)

  List.filled_by(draft.keys.size, key => locks_of(draft, key))
}

fn is_master(master_locks: Set<Size>, key_locks: Set<Size>) -> Bool {
  key_locks.size > 0 and master_locks.has_all(key_locks) and not key_locks.has_all(master_locks)
}

// The bittings that wear or a file could confuse with the other key. There's one hazard for wear,
// and at most one for each way round that the two could be a master and its key.
fn key_hazards(
  other: [Depth],
  other_locks: Set<Size>,
  own_locks: Set<Size>,
  min_wafer: Depth,
) -> List<Hazard> {
  claim result.size <= 3
  claim every hazard in result { hazard.size == other.size }
  claim every cuts: List<Depth> {
    if cuts.size == other.size {
      is_caught(result, cuts)
        == (not rules.differs_enough(cuts, other, min_wafer)
          or (is_master(other_locks, own_locks) and not rules.is_deeper_somewhere(cuts, other))
          or (is_master(own_locks, other_locks) and not rules.is_deeper_somewhere(other, cuts)))
    }
  }

  var hazards: List<Hazard> = [other.map(cut => Zone.near(cut, max(min_wafer, 1)))]
  if is_master(other_locks, own_locks) { hazards.push(other.map(cut => Zone.at_most(cut))) }
  if is_master(own_locks, other_locks) { hazards.push(other.map(cut => Zone.at_least(cut))) }
  hazards
}

fn pin_for(draft: Draft, bittings: Bittings, key: Size, pin: Size, range: Range) -> Pin {
  claim result.low == (draft.keys[key].cuts[pin] else range.low)
  claim result.high == (draft.keys[key].cuts[pin] else range.high)
  claim every depth: Depth {
    result.stacked.has(depth) == is_stacked(draft.locks, bittings, key, pin, depth)
  }

  var stacked = List<Depth>()
  for at, lock in draft.locks {
    invariant every depth: Depth {
      stacked.has(depth) == is_stacked(draft.locks[..at], bittings, key, pin, depth)
    }

    if lock.intended.has(key) { stacked.append(depths_at(lock, bittings, pin)) }
  }

  stacked.sort()
  stacked.dedup()
  written = draft.keys[key].cuts[pin]
  Pin { low: written else range.low, high: written else range.high, stacked }
}

// All of the key's hazards, apart from letting another key in.
fn hazards_for(
  draft: Draft,
  key_locks: [Set<Size>],
  bittings: Bittings,
  key: Size,
  min_wafer: Depth,
) -> List<Hazard> {
  proved require rules.is_for(bittings, draft),
    are_locks_by_key(key_locks, draft),
    key < bittings.size
  claim result.size <= draft.locks.size + 3 * bittings.size
  claim every hazard in result { hazard.size == draft.pins }
  claim every cuts: List<Depth> {
    if cuts.size == draft.pins {
      is_caught(result, cuts)
        == (opens_other_lock(draft.locks, bittings, key, cuts)
          or is_confusable(draft, bittings, bittings.size, key, cuts, min_wafer))
    }
  }

  var hazards = List<Hazard>()
  for at, lock in draft.locks {
    invariant every cuts: List<Depth> {
      if cuts.size == draft.pins {
        is_caught(hazards, cuts) == opens_other_lock(draft.locks[..at], bittings, key, cuts)
      }
    }

    if not lock.intended.has(key) { hazards.push(doors.opening(lock, bittings, draft.pins)) }
  }

  for other, bitting in bittings {
    invariant every cuts: List<Depth> {
      if cuts.size == draft.pins {
        is_caught(hazards, cuts)
          == (opens_other_lock(draft.locks, bittings, key, cuts)
            or is_confusable(draft, bittings, other, key, cuts, min_wafer))
      }
    }

    other_cuts = bitting else continue
    proof masters_agree(draft, key_locks, other, key)
    proof masters_agree(draft, key_locks, key, other)  // Rule 4 looks both ways.
    hazards.append(key_hazards(other_cuts, key_locks[other], key_locks[key], min_wafer))
  }

  hazards
}

spec fn is_wanted(search: Search, own_doors: [Door], bittings: Bittings, cuts: [Depth]) -> Bool {
  search.allows(cuts) and every door in own_doors { not lets_any_in(door.lock, bittings, cuts) }
}

// How many hazards from earlier rounds a search may keep, for each key. Any number gives the same
// answer. On a master over 500 scattered rooms, keeping none takes three times as long as this, and
// keeping more saves little.
const kept_per_key = 3

// Returns the search's lowest bitting that lets no other key in. There are too many ways to do that
// to list them all, so this starts with the widest. Then it goes in rounds, each of which adds the
// ways that the last answer ran into.
fn lowest_letting_none_in(
  take search: Search,
  floor: [Depth]?,
  own_doors: [Door],
  bittings: Bittings,
) -> List<Depth>? {
  proved require every door in own_doors { door.is_for(bittings, search.pins.size) }
  proved require every bitting in bittings {
    if bitting is some(cuts) { cuts.size == search.pins.size }
  }

  proved require if floor is some(start) { start.size == search.pins.size }
  proved require every goal: List<Depth> {
    if floor is some(start) and is_wanted(search, own_doors, bittings, goal) { start <= goal }
  }

  claim if result is some(found) { is_wanted(old search, own_doors, bittings, found) }
  claim every goal: List<Depth> {
    if is_wanted(old search, own_doors, bittings, goal) { result is some(found) and found <= goal }
  }

  // A round adds up to one intrusion for each key, and one hazard for each pin to say where to
  // start. The search has the first round's, those that were kept, and the latest round's.
  spec round = bittings.size + (old search).pins.size
  claim before Search.lowest(used) {
    used.hazards.size <= (old search).hazards.size + round + kept_per_key * bittings.size + round
  }

  spec given = search
  pins = search.pins.size
  search.hazards.append(intrusions(own_doors, bittings, :any_bitting, pins))
  if floor is some(start) { search.hazards.append(below(start)) }

  lasting = search.hazards.size
  loop {
    invariant search.hazards[..given.hazards.size] == given.hazards
    invariant every goal: List<Depth> {
      if is_wanted(given, own_doors, bittings, goal) { not is_caught(search.hazards, goal) }
    }

    cuts = try search.lowest()
    missed = intrusions(own_doors, bittings, :only(cuts), pins)
    if missed.is_empty() { return cuts }

    // It's safe to forget the rounds in between, since the search goes on from `cuts`.
    if search.hazards.size > lasting + kept_per_key * bittings.size {
      search.hazards.truncate(lasting)
    }

    // allow(slow-guard): each search goes through all of the hazards anyway.
    search.hazards.append(missed + below(cuts))
  }
}

// Returns an open key's lowest safe bitting. A `floor` is a bitting that no safe one is below.
pub fn lowest_safe(
  draft: Draft,
  key_locks: [Set<Size>],
  bittings: Bittings,
  key: Size,
  floor: [Depth]?,
  range: Range,
  limits: Limits,
) -> List<Depth>? {
  proved require rules.is_for(bittings, draft), are_locks_by_key(key_locks, draft)
  proved require key < bittings.size, bittings[key] is none, rules.is_sound(draft, bittings, limits)
  proved require if floor is some(start) { start.size == draft.pins }
  proved require every cuts: List<Depth> {
    if floor is some(start) and rules.is_safe(draft, bittings, key, cuts, range, limits) {
      start <= cuts
    }
  }

  claim rules.is_right_choice(draft, bittings, key, result, range, limits)

  // Memory grows in step with the schedule, however many locks the key is on. README.md promises
  // the 8, so it isn't worked out from the code. A key costs the most: up to 3 hazards from
  // `key_hazards`, 1 each from the first and the latest round, and `kept_per_key`.
  claim before Search.lowest(used) {
    used.hazards.size <= 8 * (draft.locks.size + draft.keys.size + draft.pins)
  }

  search = Search {
    pins: List.filled_by(draft.pins, pin => pin_for(draft, bittings, key, pin, range)),
    hazards: hazards_for(draft, key_locks, bittings, key, limits.min_wafer),
    limits,
  }

  own_doors = doors.doors_of(draft, bittings, key)
  prove every cuts: List<Depth> {
    is_wanted(search, own_doors, bittings, cuts)
      == rules.is_safe(draft, bittings, key, cuts, range, limits)
  } by {
    allows_just_the_safe(search, draft, bittings, key, range, cuts)
  }

  lowest_letting_none_in(search, floor, own_doors, bittings)
}
