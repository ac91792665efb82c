// A complete schedule: the keys, the locks, and which keys are meant to open each lock.

pub type Depth = Int where it >= 0
pub type PinCount = Size where it >= 1

// `cuts` is the key's bitting, with one depth for each pin position.
pub data Key { name: Text, cuts: List<Depth> }

// `intended` has the keys that are meant to open the lock, as indexes into the schedule's keys.
pub data Lock { name: Text, intended: Set<Size> } where intended.size > 0

pub data Schedule { pins: PinCount, keys: List<Key>, locks: List<Lock> }
  where locks.size > 0,
    every key in keys { key.cuts.size == pins },
    every lock in locks {
      every key in lock.intended { key < keys.size }
    }

// The specs below are the brief's own words. Claims compare the code with them, so they must not
// share anything with it.

// Whether one of the lock's intended keys is cut to this depth at this position.
pub spec fn Schedule.lock_has_depth(self, lock: Int, position: Int, depth: Int) -> Bool {
  0 <= lock < @locks.size
    and 0 <= position < @pins
    and any key in @locks[lock].intended { @keys[key].cuts[position] == depth }
}

// A lock opens for any bitting that matches one of its depths at every position.
pub spec fn Schedule.lock_opens_for(self, lock: Int, cuts: [Depth]) -> Bool {
  cuts.size == @pins
    and every position in 0..@pins { @lock_has_depth(lock, position, cuts[position]) }
}

pub spec fn Schedule.is_wrong_door(self, lock: Int, key: Int) -> Bool {
  0 <= lock < @locks.size
    and 0 <= key < @keys.size
    and not @locks[lock].intended.has(key)
    and @lock_opens_for(lock, @keys[key].cuts)
}
