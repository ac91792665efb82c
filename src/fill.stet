// Fills a draft's open keys, one at a time.
part proofs/fill

import ./draft { Bittings, Draft, Range }
import ./peers
import ./rules
import ./safety
import ./schedule { Depth, Limits }
import ./turns

// `stuck` is the key that had no safe bitting. It's still open, as are those whose turn was later.
pub data Filling { bittings: Bittings, stuck: Size? }

// Where the key's search can start. It's none if the key has no peer.
fn floor_for(draft: Draft, key_locks: [Set<Size>], bittings: Bittings, key: Size) -> List<Depth>? {
  proved require safety.are_locks_by_key(key_locks, draft), rules.is_for(bittings, draft)
  proved require key < bittings.size
  claim if result is some(floor) { is_from_peer(draft, bittings, key, floor) }

  peer = try peers.latest_peer(draft, key_locks, key)
  floor = bittings[peer] else panic("a peer goes first")
  floor
}

pub fn Filling.of(draft: Draft, range: Range, limits: Limits) -> Filling {
  proved require rules.is_sound(draft, draft.bittings(), limits)
  claim rules.is_filled_in_turn(draft, result.bittings, result.stuck, range, limits)
  claim rules.is_sound(draft, result.bittings, limits)

  key_locks = safety.locks_by_key(draft)
  var bittings = draft.bittings()
  while turns.next_key(bittings, key_locks) is some(key) {
    // Each search only looks for faults that its own key would add.
    invariant rules.is_for(bittings, draft) and rules.is_sound(draft, bittings, limits)

    // Each key so far got its lowest safe bitting, so a later one can start from its peer's.
    invariant is_partly_filled(draft, bittings, range, limits)

    floor = floor_for(draft, key_locks, bittings, key)
    if floor is some(start) {
      proof nothing_safe_is_skipped(draft, bittings, key, start, range, limits)
    }

    choice = safety.lowest_safe(draft, key_locks, bittings, key, floor, range, limits)
    proof turn_is_taken(draft, bittings, key, choice, range, limits)
    bittings[key] = choice else return Filling { bittings, stuck: key }
  }

  Filling { bittings, stuck: none }
}
