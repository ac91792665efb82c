// Fills a draft's open keys, one at a time.
import ./draft { Draft, Range }
import ./safety { Bittings }
import ./schedule { Limits }

// `stuck` is the key that had no safe bitting. It's still open, as are those whose turn was later.
pub data Filling { bittings: Bittings, stuck: Size? }

// Of the open keys, returns the first one that's listed on the most locks.
fn next_key(bittings: Bittings, lock_counts: [Size]) -> Size? {
  var next: Size? = none
  for key, bitting in bittings {
    if bitting is not none { continue }
    if next is some(best) and lock_counts[best] >= lock_counts[key] { continue }
    next = key
  }

  next
}

// The draft's complete keys must have no fault.
pub fn Filling.of(draft: Draft, range: Range, limits: Limits) -> Filling {
  key_locks = safety.locks_by_key(draft)
  lock_counts: List<Size> = key_locks.map(locks => locks.size)
  var bittings = draft.keys.map(key => key.bitting())
  while next_key(bittings, lock_counts) is some(key) {
    cuts = safety.lowest_safe(draft, key_locks, bittings, key, range, limits)
      else return Filling { bittings, stuck: key }
    bittings[key] = cuts
  }

  Filling { bittings, stuck: none }
}
