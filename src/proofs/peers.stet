// Why no bitting that's below a peer's is safe.
part of peers

// Whether the locks list the same keys, of those that have cuts at this key's turn.
spec fn are_alike(draft: Draft, a: Lock, b: Lock, key: Size) -> Bool {
  every other in 0..draft.keys.size {
    if not draft.keys[other].is_open() or rules.goes_before(draft, other, key) {
      a.intended.has(other) == b.intended.has(other)
    }
  }
}

// Whether each lock has a like one at `turn`, which lists `to` just if the first lists `from`.
spec fn carries_over(draft: Draft, turn: Size, from: Size, to: Size) -> Bool {
  every lock in draft.locks {
    any like in draft.locks {
      like.intended.has(to) == lock.intended.has(from) and are_alike(draft, lock, like, turn)
    }
  }
}

pub spec fn are_peers(draft: Draft, peer: Size, key: Size) -> Bool {
  peer < draft.keys.size
    and key < draft.keys.size
    and draft.keys[peer].cuts == draft.keys[key].cuts
    and carries_over(draft, peer, peer, key)
    and carries_over(draft, peer, key, peer)
}

// Whether these are the locks that list the key, and not the other.
spec fn are_own_locks(locks: [Size], draft: Draft, key: Size, other: Size) -> Bool {
  every lock: Size {
    locks.has(lock)
      == (lock < draft.locks.size
        and draft.locks[lock].intended.has(key)
        and not draft.locks[lock].intended.has(other))
  }
}

spec fn are_paired(draft: Draft, turn: Size, a: [Size], b: [Size]) -> Bool {
  a.size == b.size and every at in 0..a.size {
    a[at] < draft.locks.size
      and b[at] < draft.locks.size
      and are_alike(draft, draft.locks[a[at]], draft.locks[b[at]], turn)
  }
}

// A lock that lists both keys, or neither, is its own like.
proof fn pairs_carry_over(draft: Draft, turn: Size, from: Size, to: Size, a: [Size], b: [Size]) {
  require are_own_locks(a, draft, from, to), are_own_locks(b, draft, to, from)
  require are_paired(draft, turn, a, b)
  claim carries_over(draft, turn, from, to)
}

// Whether each key that has cuts in `before` has the same ones in `now`.
spec fn is_earlier(before: Bittings, now: Bittings) -> Bool {
  before.size == now.size and every key in 0..now.size {
    if before[key] is not none { before[key] == now[key] }
  }
}

// A fault that the cuts would give the peer's lock, they'd also give the like one.
proof fn fault_carries_over(
  lock: Lock,
  like: Lock,
  before: Bittings,
  now: Bittings,
  peer: Size,
  key: Size,
  cuts: List<Depth>,
  min_wafer: Int,
) {
  require is_earlier(before, now), peer < now.size, key < now.size, now[key] is none
  require like.intended.has(key) == lock.intended.has(peer)
  require every other in 0..before.size {
    if before[other] is not none { lock.intended.has(other) == like.intended.has(other) }
  }

  spec with_peer = before.with_item_at(peer, cuts)
  spec with_key = now.with_item_at(key, cuts)
  claim if rules.is_wrong_door(lock, with_peer) { rules.is_wrong_door(like, with_key) }
  claim every pin: Int {
    if rules.needs_thin_wafer(lock, with_peer, pin, min_wafer) {
      rules.needs_thin_wafer(like, with_key, pin, min_wafer)
    }
  }

  prove every pin: Int {
    every depth: Int {
      if rules.has_depth(lock, with_peer, pin, depth) {
        rules.has_depth(like, with_key, pin, depth)
      }
    }
  }
}

proof fn masters_carry_over(draft: Draft, peer: Size, key: Size, other: Size) {
  require are_peers(draft, peer, key), other < draft.keys.size
  require not draft.keys[other].is_open() or rules.goes_before(draft, other, peer)
  claim if rules.is_master_of(draft, other, peer) { rules.is_master_of(draft, other, key) }
  claim if rules.is_master_of(draft, peer, other) { rules.is_master_of(draft, key, other) }
}

// What's safe for the key now was safe for its peer, at the peer's turn.
pub proof fn was_safe_for_peer(
  draft: Draft,
  now: Bittings,
  peer: Size,
  key: Size,
  cuts: List<Depth>,
  range: Range,
  limits: Limits,
) {
  require are_peers(draft, peer, key), rules.is_for(now, draft), now[key] is none
  require rules.is_safe(draft, now, key, cuts, range, limits)

  spec before = rules.at_turn_of(draft, now, peer)
  claim rules.is_safe(draft, before, peer, cuts, range, limits)

  spec with_peer = before.with_item_at(peer, cuts)
  prove is_earlier(before, now) and rules.is_for(before, draft)
  prove every lock in draft.locks {
    every like in draft.locks {
      if like.intended.has(key) == lock.intended.has(peer) and are_alike(draft, lock, like, peer) {
        not rules.is_wrong_door(lock, with_peer) and every pin in 0..draft.pins {
          not rules.needs_thin_wafer(lock, with_peer, pin, limits.min_wafer)
        }
      }
    }
  } by {
    fault_carries_over(lock, like, before, now, peer, key, cuts, limits.min_wafer)
  }

  prove every other in 0..before.size {
    if before[other] is some(other_cuts) {
      rules.is_apart(draft, peer, cuts, other, other_cuts, limits.min_wafer)
    }
  } by {
    masters_carry_over(draft, peer, key, other)
  }
}
