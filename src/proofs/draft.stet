// Lemmas that tie the check of a draft's complete part to the rules for --fill.
part of draft

// Whether `keys` are just those that have bittings. `kept` has their indexes in the draft.
spec fn are_kept(keys: [Key], kept: [Size], bittings: Bittings) -> Bool {
  keys.size == kept.size
    and (every at in 0..kept.size {
      kept[at] < bittings.size and bittings[kept[at]] == keys[at].cuts
    })
    and every key in 0..bittings.size {
      if bittings[key] is not none { kept.has(key) }
    }
}

spec fn is_part_of(intended: Set<Size>, whole: Lock, kept: [Size]) -> Bool {
  every at: Size {
    intended.has(at) == (at < kept.size and whole.intended.has(kept[at]))
  }
}

spec fn are_parts_of(parts: [Lock], wholes: [Lock], kept: [Size]) -> Bool {
  (every lock in parts {
    any whole in wholes { is_part_of(lock.intended, whole, kept) }
  })
    and every whole in wholes {
      (every key in kept { not whole.intended.has(key) })
        or any lock in parts { is_part_of(lock.intended, whole, kept) }
    }
}

proof fn lock_has_same_faults(
  draft: Draft,
  bittings: Bittings,
  schedule: Schedule,
  kept: [Size],
  lock: Size,
  whole: Lock,
  min_wafer: Depth,
) {
  require rules.is_for(bittings, draft),
    schedule.pins == draft.pins,
    are_kept(schedule.keys, kept, bittings)
  require lock < schedule.locks.size, is_part_of(schedule.locks[lock].intended, whole, kept)
  claim rules.is_wrong_door(whole, bittings)
    == any key in 0..schedule.keys.size { schedule.is_wrong_door(lock, key) }
  claim schedule.needs_thin_wafer(lock, min_wafer)
    == any pin in 0..draft.pins { rules.needs_thin_wafer(whole, bittings, pin, min_wafer) }

  prove every at in 0..kept.size {
    every pin in 0..draft.pins {
      rules.cut_of(bittings, kept[at], pin) == schedule.keys[at].cuts[pin]
    }
  }

  prove every pin in 0..draft.pins {
    every depth: Depth {
      schedule.lock_has_depth(lock, pin, depth) == rules.has_depth(whole, bittings, pin, depth)
    }
  }

  prove every at in 0..kept.size {
    schedule.lock_opens_for(lock, schedule.keys[at].cuts)
      == rules.opens(whole, bittings, schedule.keys[at].cuts)
  }
}

proof fn part_has_same_faults(
  draft: Draft,
  bittings: Bittings,
  schedule: Schedule,
  kept: [Size],
  limits: Limits,
) {
  require rules.is_for(bittings, draft),
    schedule.pins == draft.pins,
    are_kept(schedule.keys, kept, bittings)
  require are_parts_of(schedule.locks, draft.locks, kept)
  claim schedule.is_sound(limits) == rules.is_sound(draft, bittings, limits)

  prove every lock in 0..schedule.locks.size {
    every whole in draft.locks {
      if is_part_of(schedule.locks[lock].intended, whole, kept) {
        (rules.is_wrong_door(whole, bittings)
            == any key in 0..schedule.keys.size { schedule.is_wrong_door(lock, key) })
          and schedule.needs_thin_wafer(lock, limits.min_wafer) == any pin in 0..draft.pins {
            rules.needs_thin_wafer(whole, bittings, pin, limits.min_wafer)
          }
      }
    }
  } by {
    lock_has_same_faults(draft, bittings, schedule, kept, lock, whole, limits.min_wafer)
  }
}
