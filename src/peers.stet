// Finds where a key's search can start, so that it needn't pass every key that went before it.
//
// An earlier key is a peer if, at its turn, the two keys had the same written cuts and their locks
// had the same other keys. Whatever was unsafe for the peer was then unsafe for this key too, and
// filling more keys never makes a bitting safe. So nothing below the peer's bitting can be safe.
part proofs/peers

import ./draft { Bittings, Draft, Range }
import ./rules
import ./safety { are_locks_by_key }
import ./schedule { Depth, Limits, Lock }
import ./turns { is_ahead }

// Whether the two locks list the same keys, of those that are ahead of this one.
fn match_at_turn(draft: Draft, key_locks: [Set<Size>], a: Size, b: Size, key: Size) -> Bool {
  proved require are_locks_by_key(key_locks, draft), key < key_locks.size
  proved require a < draft.locks.size, b < draft.locks.size
  claim if result { are_alike(draft, draft.locks[a], draft.locks[b], key) }

  a_keys = draft.locks[a].intended
  b_keys = draft.locks[b].intended
  a_keys.all(other => not is_ahead(draft, key_locks, other, key) or b_keys.has(other))
    and b_keys.all(other => not is_ahead(draft, key_locks, other, key) or a_keys.has(other))
}

// The locks that the keys don't share are only paired up in line order. Missing a peer costs time,
// but changes no answer.
fn is_peer(draft: Draft, key_locks: [Set<Size>], earlier: Size, key: Size) -> Bool {
  proved require are_locks_by_key(key_locks, draft), earlier < key_locks.size, key < key_locks.size
  claim if result { are_peers(draft, earlier, key) }

  if key_locks[earlier].size != key_locks[key].size { return false }
  if draft.keys[earlier].cuts != draft.keys[key].cuts { return false }

  theirs = key_locks[earlier].difference(key_locks[key]).keys()
  ours = key_locks[key].difference(key_locks[earlier]).keys()
  if theirs.size != ours.size { return false }

  for at in 0..ours.size {
    invariant are_paired(draft, earlier, theirs[..at], ours[..at])

    if not match_at_turn(draft, key_locks, theirs[at], ours[at], earlier) { return false }
  }

  prove are_own_locks(theirs, draft, earlier, key) and are_own_locks(ours, draft, key, earlier)
  proof pairs_carry_over(draft, earlier, earlier, key, theirs, ours)
  proof pairs_carry_over(draft, earlier, key, earlier, ours, theirs)
  true
}

// Returns the key's latest peer. It's the one whose bitting is highest.
pub fn latest_peer(draft: Draft, key_locks: [Set<Size>], key: Size) -> Size? {
  proved require are_locks_by_key(key_locks, draft), key < key_locks.size
  claim if result is some(peer) { peer < key and are_peers(draft, peer, key) }

  for earlier in reverse 0..key {
    if is_peer(draft, key_locks, earlier, key) { return earlier }
  }

  none
}
