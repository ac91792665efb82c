// What --fill has to choose, in the owner's words. Claims compare the code with these, so they must
// not share anything with it. In `bittings`, a key is none while it's open, and is then left out.
import ./draft { Bittings, Draft, Range }
import ./schedule { Depth, Limits, Lock }

// Whether there's a bitting, or a none, for each key.
pub spec fn is_for(bittings: Bittings, draft: Draft) -> Bool {
  bittings.size == draft.keys.size and every bitting in bittings {
    if bitting is some(cuts) { cuts.size == draft.pins }
  }
}

pub spec fn cut_of(bittings: Bittings, key: Int, pin: Int) -> Depth? {
  if 0 <= key < bittings.size and bittings[key] is some(cuts) { cuts.get(pin) } else { none }
}

pub spec fn has_depth(lock: Lock, bittings: Bittings, pin: Int, depth: Int) -> Bool {
  any key in lock.intended { cut_of(bittings, key, pin) == depth }
}

pub spec fn opens(lock: Lock, bittings: Bittings, cuts: [Depth]) -> Bool {
  every pin in 0..cuts.size { has_depth(lock, bittings, pin, cuts[pin]) }
}

pub spec fn is_wrong_door(lock: Lock, bittings: Bittings) -> Bool {
  any key in 0..bittings.size {
    bittings[key] is some(cuts) and not lock.intended.has(key) and opens(lock, bittings, cuts)
  }
}

pub spec fn is_steep(cuts: [Depth], max_step: Int) -> Bool {
  any pin in 1..cuts.size { (cuts[pin] - cuts[pin - 1]).abs() > max_step }
}

pub spec fn needs_thin_wafer(lock: Lock, bittings: Bittings, pin: Int, min_wafer: Int) -> Bool {
  any a in lock.intended {
    any b in lock.intended {
      cut_of(bittings, a, pin) is some(low)
        and cut_of(bittings, b, pin) is some(high)
        and 0 < high - low < min_wafer
    }
  }
}

pub spec fn is_sound(draft: Draft, bittings: Bittings, limits: Limits) -> Bool {
  (every lock in draft.locks { not is_wrong_door(lock, bittings) })
    and (every bitting in bittings {
      if bitting is some(cuts) { not is_steep(cuts, limits.max_step) }
    })
    and every lock in draft.locks {
      every pin in 0..draft.pins { not needs_thin_wafer(lock, bittings, pin, limits.min_wafer) }
    }
}

pub spec fn differs_enough(a: [Depth], b: [Depth], min_wafer: Int) -> Bool {
  a.size == b.size
    and any pin in 0..a.size { a[pin] != b[pin] and (a[pin] - b[pin]).abs() >= min_wafer }
}

pub spec fn has_three_in_a_row(cuts: [Depth]) -> Bool {
  any pin in 2..cuts.size {
    cuts[pin - 2] == cuts[pin - 1] and cuts[pin - 1] == cuts[pin]
  }
}

pub spec fn is_deeper_somewhere(a: [Depth], b: [Depth]) -> Bool {
  a.size == b.size and any pin in 0..a.size { a[pin] > b[pin] }
}

pub spec fn is_master_of(draft: Draft, master: Size, key: Size) -> Bool {
  (any lock in draft.locks { lock.intended.has(key) })
    and (every lock in draft.locks {
      if lock.intended.has(key) { lock.intended.has(master) }
    })
    and any lock in draft.locks { lock.intended.has(master) and not lock.intended.has(key) }
}

// Rules 2 and 4, between a key with these cuts and one other key.
pub spec fn is_apart(
  draft: Draft,
  key: Size,
  cuts: [Depth],
  other: Size,
  other_cuts: [Depth],
  min_wafer: Int,
) -> Bool {
  differs_enough(cuts, other_cuts, min_wafer)
    and (if is_master_of(draft, other, key) { is_deeper_somewhere(cuts, other_cuts) })
    and if is_master_of(draft, key, other) { is_deeper_somewhere(other_cuts, cuts) }
}

// Whether the cuts are the written ones, with a depth from the range for each `?`.
pub spec fn completes(written: [Depth?], range: Range, cuts: [Depth]) -> Bool {
  cuts.size == written.size and every pin in 0..cuts.size {
    if written[pin] is some(depth) {
      cuts[pin] == depth
    } else {
      range.low <= cuts[pin] <= range.high
    }
  }
}

// Whether an open key could be given these cuts, beside the `others`.
pub spec fn is_safe(
  draft: Draft,
  others: Bittings,
  key: Size,
  cuts: List<Depth>,
  range: Range,
  limits: Limits,
) -> Bool {
  is_for(others, draft)
    and key < others.size
    and completes(draft.keys[key].cuts, range, cuts)
    and is_sound(draft, others.with_item_at(key, cuts), limits)
    and not has_three_in_a_row(cuts)
    and every other in 0..others.size {
      if others[other] is some(other_cuts) {
        is_apart(draft, key, cuts, other, other_cuts, limits.min_wafer)
      }
    }
}

// Whether `choice` is the key's lowest safe bitting, or none because it has no safe bitting.
pub spec fn is_right_choice(
  draft: Draft,
  others: Bittings,
  key: Size,
  choice: List<Depth>?,
  range: Range,
  limits: Limits,
) -> Bool {
  (if choice is some(chosen) { is_safe(draft, others, key, chosen, range, limits) })
    and every cuts: List<Depth> {
      if is_safe(draft, others, key, cuts, range, limits) {
        choice is some(chosen) and chosen <= cuts
      }
    }
}

// Whether `a` is listed on more locks than `b`, or on as many and in an earlier line.
pub spec fn goes_before(draft: Draft, a: Size, b: Size) -> Bool {
  a_locks = draft.locks.count(lock => lock.intended.has(a))
  b_locks = draft.locks.count(lock => lock.intended.has(b))
  a_locks > b_locks or (a_locks == b_locks and a < b)
}

// What's left of `bittings` at the key's turn: the complete keys, and those that go before it.
pub spec fn at_turn_of(draft: Draft, bittings: Bittings, key: Size) -> Bittings {
  require is_for(bittings, draft)

  List.filled_by(bittings.size, other => {
    if draft.keys[other].is_open() and not goes_before(draft, other, key) {
      none
    } else {
      bittings[other]
    }
  })
}

// Whether the open keys got the right choices in turn, up to the `stuck` one, which has none.
pub spec fn is_filled_in_turn(
  draft: Draft,
  bittings: Bittings,
  stuck: Size?,
  range: Range,
  limits: Limits,
) -> Bool {
  is_for(bittings, draft)
    and (if stuck is some(last) { last < draft.keys.size and draft.keys[last].is_open() })
    and every key in 0..draft.keys.size {
      if not draft.keys[key].is_open() {
        bittings[key] is some(cuts) and draft.keys[key].is_cut_to(cuts)
      } else if stuck is some(last) and goes_before(draft, last, key) {
        bittings[key] is none
      } else {
        (bittings[key] is none) == (stuck == key)
          and is_right_choice(
            draft,
            at_turn_of(draft, bittings, key),
            key,
            bittings[key],
            range,
            limits,
          )
      }
    }
}
