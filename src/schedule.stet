// A complete schedule: the keys, the locks, and which keys are meant to open each lock.

pub type Depth = Int where it >= 0
pub type PinCount = Size where it >= 1

// `cuts` is the key's bitting, with one depth for each pin position.
pub data Key { name: Text, cuts: List<Depth> }

// `intended` has the keys that are meant to open the lock, as indexes into the schedule's keys.
pub data Lock { name: Text, intended: Set<Size> } where intended.size > 0

// How bittings are printed. It's one form for them all, since a schedule that has a depth over 9
// can refuse a run of digits, even for another key.
pub table Form | separator: Str {
  run          | ""
  spaced       | " "
}

pub data Schedule { pins: PinCount, keys: List<Key>, locks: List<Lock>, form: Form }
  where every key in keys { key.cuts.size == pins },
    every lock in locks {
      every key in lock.intended { key < keys.size }
    }

// Both limits are measured in depths, and a value that's exactly at a limit is allowed.
pub data Limits { max_step: Depth, min_wafer: Depth }

// The specs below are the brief's own words. Claims compare the code with them, so they must not
// share anything with it.

// Whether one of the lock's intended keys is cut to this depth at this position.
pub spec fn Schedule.lock_has_depth(self, lock: Int, position: Int, depth: Int) -> Bool {
  0 <= lock < @locks.size
    and 0 <= position < @pins
    and any key in @locks[lock].intended { @keys[key].cuts[position] == depth }
}

// A lock opens for any bitting that matches one of its depths at every position.
pub spec fn Schedule.lock_opens_for(self, lock: Int, cuts: [Depth]) -> Bool {
  cuts.size == @pins
    and every position in 0..@pins { @lock_has_depth(lock, position, cuts[position]) }
}

pub spec fn Schedule.has_key_cut_to(self, cuts: [Depth]) -> Bool {
  any key in 0..@keys.size { @keys[key].cuts == cuts }
}

pub spec fn Schedule.is_intended(self, lock: Int, key: Int) -> Bool {
  0 <= lock < @locks.size and 0 <= key < @keys.size and @locks[lock].intended.has(key)
}

pub spec fn Schedule.is_wrong_door(self, lock: Int, key: Int) -> Bool {
  0 <= lock < @locks.size
    and 0 <= key < @keys.size
    and not @locks[lock].intended.has(key)
    and @lock_opens_for(lock, @keys[key].cuts)
}

// The next three are the kinds of combination. It's wrong if any listed key that's cut to it opens
// the lock without being meant to.
pub spec fn Schedule.is_wrong_combination(self, lock: Int, cuts: [Depth]) -> Bool {
  any key in 0..@keys.size { @keys[key].cuts == cuts and @is_wrong_door(lock, key) }
}

// It's intended if a key is cut to it, and all such keys are meant to open the lock.
pub spec fn Schedule.is_intended_combination(self, lock: Int, cuts: [Depth]) -> Bool {
  @has_key_cut_to(cuts) and every key in 0..@keys.size {
    if @keys[key].cuts == cuts { @is_intended(lock, key) }
  }
}

// It's unlisted if it opens the lock, but no key is cut to it.
pub spec fn Schedule.is_unlisted_combination(self, lock: Int, cuts: [Depth]) -> Bool {
  @lock_opens_for(lock, cuts) and not @has_key_cut_to(cuts)
}

// Whether the key's cuts at this position and the next differ by more than `max_step`.
pub spec fn Key.is_steep_after(self, position: Int, max_step: Int) -> Bool {
  0 <= position < @cuts.size - 1
    and not -max_step <= @cuts[position + 1] - @cuts[position] <= max_step
}

// Whether two of the lock's intended keys differ somewhere, but by less than `min_wafer`. However
// the wafers between those two depths are stacked, they're then too thin.
pub spec fn Schedule.needs_thin_wafer(self, lock: Int, min_wafer: Int) -> Bool {
  0 <= lock < @locks.size and any position in 0..@pins {
    any a in @locks[lock].intended {
      any b in @locks[lock].intended {
        0 < @keys[b].cuts[position] - @keys[a].cuts[position] < min_wafer
      }
    }
  }
}

// Whether the schedule is safe to cut.
pub spec fn Schedule.is_sound(self, limits: Limits) -> Bool {
  (every lock in 0..@locks.size {
    every key in 0..@keys.size { not @is_wrong_door(lock, key) }
  })
    and (every lock in 0..@locks.size { not @needs_thin_wafer(lock, limits.min_wafer) })
    and every key in @keys {
      every position in 0..@pins { not key.is_steep_after(position, limits.max_step) }
    }
}
