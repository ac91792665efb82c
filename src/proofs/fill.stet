// What stays true as the open keys are filled.
part of fill

// Whether each key that's been filled got the right choice, and went before all that are still
// open.
spec fn is_partly_filled(draft: Draft, bittings: Bittings, range: Range, limits: Limits) -> Bool {
  rules.is_for(bittings, draft) and every key in 0..draft.keys.size {
    if not draft.keys[key].is_open() {
      bittings[key] is some(cuts) and draft.keys[key].is_cut_to(cuts)
    } else if bittings[key] is not none {
      rules.is_right_choice(
        draft,
        rules.at_turn_of(draft, bittings, key),
        key,
        bittings[key],
        range,
        limits,
      )
        and every other in 0..bittings.size {
          if bittings[other] is none { rules.goes_before(draft, key, other) }
        }
    }
  }
}

proof fn turn_is_taken(
  draft: Draft,
  bittings: Bittings,
  key: Size,
  choice: List<Depth>?,
  range: Range,
  limits: Limits,
) {
  require is_partly_filled(draft, bittings, range, limits),
    key < bittings.size,
    bittings[key] is none
  require every other in 0..bittings.size {
    if bittings[other] is none and other != key { rules.goes_before(draft, key, other) }
  }

  require rules.is_right_choice(draft, bittings, key, choice, range, limits)
  claim if choice is none {
    rules.is_filled_in_turn(draft, bittings, key, range, limits)
  } else {
    is_partly_filled(draft, bittings.with_item_at(key, choice), range, limits)
  }

  after = bittings.with_item_at(key, choice)
  prove identical(rules.at_turn_of(draft, after, key), bittings)
  prove every done in 0..bittings.size {
    if draft.keys[done].is_open() and bittings[done] is not none {
      identical(rules.at_turn_of(draft, after, done), rules.at_turn_of(draft, bittings, done))
    }
  }
}

spec fn is_from_peer(draft: Draft, bittings: Bittings, key: Size, floor: [Depth]) -> Bool {
  any peer in 0..bittings.size {
    peers.are_peers(draft, peer, key) and bittings[peer] == floor
  }
}

proof fn nothing_safe_is_skipped(
  draft: Draft,
  bittings: Bittings,
  key: Size,
  floor: List<Depth>,
  range: Range,
  limits: Limits,
) {
  require is_partly_filled(draft, bittings, range, limits)
  require key < bittings.size, bittings[key] is none
  require is_from_peer(draft, bittings, key, floor)
  claim floor.size == draft.pins
  claim every cuts: List<Depth> {
    if rules.is_safe(draft, bittings, key, cuts, range, limits) { floor <= cuts }
  }

  prove every peer in 0..bittings.size {
    every cuts: List<Depth> {
      if peers.are_peers(draft, peer, key)
          and bittings[peer] == floor
          and rules.is_safe(draft, bittings, key, cuts, range, limits) {
        floor <= cuts
      }
    }
  } by {
    peers.was_safe_for_peer(draft, bittings, peer, key, cuts, range, limits)
  }
}
