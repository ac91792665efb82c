// Lemmas that tie a search's pins and hazards to the rules.
part of safety

spec fn makes_wrong_door(lock: Lock, bittings: Bittings, key: Size, cuts: [Depth]) -> Bool {
  if lock.intended.has(key) {
    lets_any_in(lock, bittings, cuts)
  } else {
    rules.opens(lock, bittings, cuts)
  }
}

spec fn is_stacked(locks: [Lock], bittings: Bittings, key: Size, pin: Int, depth: Int) -> Bool {
  any lock in locks {
    lock.intended.has(key) and rules.has_depth(lock, bittings, pin, depth)
  }
}

spec fn are_pins(pins: [Pin], draft: Draft, bittings: Bittings, key: Size, range: Range) -> Bool {
  key < draft.keys.size and pins.size == draft.pins and every pin in 0..pins.size {
    pins[pin].low == (draft.keys[key].cuts[pin] else range.low)
      and pins[pin].high == (draft.keys[key].cuts[pin] else range.high)
      and every depth: Depth {
        pins[pin].stacked.has(depth) == is_stacked(draft.locks, bittings, key, pin, depth)
      }
  }
}

spec fn opens_other_lock(locks: [Lock], bittings: Bittings, key: Size, cuts: [Depth]) -> Bool {
  any lock in locks {
    not lock.intended.has(key) and rules.opens(lock, bittings, cuts)
  }
}

// Whether the cuts break rule 2 or 4 against one of the first `count` keys.
spec fn is_confusable(
  draft: Draft,
  bittings: Bittings,
  count: Int,
  key: Size,
  cuts: [Depth],
  min_wafer: Int,
) -> Bool {
  count <= draft.keys.size and count <= bittings.size and any other in 0..count {
    bittings[other] is some(other_cuts)
      and not rules.is_apart(draft, key, cuts, other, other_cuts, min_wafer)
  }
}

proof fn door_with_key(draft: Draft, lock: Lock, bittings: Bittings, key: Size, cuts: List<Depth>) {
  require rules.is_for(bittings, draft), key < bittings.size, bittings[key] is none
  require cuts.size == draft.pins, not rules.is_wrong_door(lock, bittings)
  claim rules.is_wrong_door(lock, bittings.with_item_at(key, cuts))
    == makes_wrong_door(lock, bittings, key, cuts)
}

proof fn wafer_with_key(
  lock: Lock,
  bittings: Bittings,
  key: Size,
  cuts: List<Depth>,
  pin: Size,
  min_wafer: Int,
) {
  require key < bittings.size, bittings[key] is none, pin < cuts.size
  require not rules.needs_thin_wafer(lock, bittings, pin, min_wafer)
  claim rules.needs_thin_wafer(lock, bittings.with_item_at(key, cuts), pin, min_wafer)
    == (lock.intended.has(key) and any depth: Depth {
      rules.has_depth(lock, bittings, pin, depth) and 0 < (cuts[pin] - depth).abs() < min_wafer
    })
}

proof fn allows_just_the_safe(
  search: Search,
  draft: Draft,
  bittings: Bittings,
  key: Size,
  range: Range,
  cuts: List<Depth>,
) {
  require rules.is_for(bittings, draft), key < bittings.size, bittings[key] is none
  require rules.is_sound(draft, bittings, search.limits)
  require are_pins(search.pins, draft, bittings, key, range)
  require if cuts.size == draft.pins {
    is_caught(search.hazards, cuts)
      == (opens_other_lock(draft.locks, bittings, key, cuts)
        or is_confusable(draft, bittings, bittings.size, key, cuts, search.limits.min_wafer))
  }

  claim rules.is_safe(draft, bittings, key, cuts, range, search.limits)
    == (search.allows(cuts) and every lock in draft.locks {
      if lock.intended.has(key) { not lets_any_in(lock, bittings, cuts) }
    })

  if cuts.size == draft.pins {
    added = bittings.with_item_at(key, cuts)
    min_wafer = search.limits.min_wafer
    prove every lock in draft.locks {
      rules.is_wrong_door(lock, added) == makes_wrong_door(lock, bittings, key, cuts)
    } by {
      door_with_key(draft, lock, bittings, key, cuts)
    }

    prove every lock in draft.locks {
      every pin in 0..draft.pins {
        rules.needs_thin_wafer(lock, added, pin, min_wafer)
          == (lock.intended.has(key) and any depth: Depth {
            rules.has_depth(lock, bittings, pin, depth)
              and 0 < (cuts[pin] - depth).abs() < min_wafer
          })
      }
    } by {
      wafer_with_key(lock, bittings, key, cuts, pin, min_wafer)
    }

    prove search.fits(cuts)
      == (rules.completes(draft.keys[key].cuts, range, cuts) and every lock in draft.locks {
        every pin in 0..draft.pins { not rules.needs_thin_wafer(lock, added, pin, min_wafer) }
      })
  }
}

proof fn masters_agree(draft: Draft, key_locks: [Set<Size>], master: Size, key: Size) {
  require are_locks_by_key(key_locks, draft), master < key_locks.size, key < key_locks.size
  claim is_master(key_locks[master], key_locks[key]) == rules.is_master_of(draft, master, key)
}
