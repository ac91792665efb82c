// The order in which the open keys are filled.
import ./draft { Bittings, Draft }
import ./rules
import ./safety { are_locks_by_key }

// The key that's listed on more locks goes first, and ties go in line order.
fn goes_first(key_locks: [Set<Size>], a: Size, b: Size) -> Bool {
  proved require a < key_locks.size, b < key_locks.size
  claim every draft: Draft {
    if are_locks_by_key(key_locks, draft) { result == rules.goes_before(draft, a, b) }
  }

  key_locks[a].size > key_locks[b].size or (key_locks[a].size == key_locks[b].size and a < b)
}

// Returns the open key whose turn it is.
pub fn next_key(bittings: Bittings, key_locks: [Set<Size>]) -> Size? {
  proved require key_locks.size == bittings.size
  claim if result is some(next) { next < bittings.size and bittings[next] is none }
  claim every key in 0..bittings.size {
    if bittings[key] is none {
      result is some(next) and (next == key or goes_first(key_locks, next, key))
    }
  }

  var next: Size? = none
  for key, bitting in bittings {
    if bitting is not none { continue }
    if next is some(best) and goes_first(key_locks, best, key) { continue }
    next = key
  }

  next
}

// Whether `other` has its cuts by the time that it's this key's turn.
pub fn is_ahead(draft: Draft, key_locks: [Set<Size>], other: Size, key: Size) -> Bool {
  proved require are_locks_by_key(key_locks, draft), other < key_locks.size, key < key_locks.size
  claim result == (not draft.keys[other].is_open() or rules.goes_before(draft, other, key))

  goes_first(key_locks, other, key) or not draft.keys[other].cuts.has(none)
}
