// Steps through a lock's combinations in order, one at a time, since there may be billions.
part proofs/odometer

import ./pinning { Chamber, Pinning }
import ./schedule { Depth }

pub spec fn is_combination(chambers: [Chamber], cuts: [Depth]) -> Bool {
  cuts.size == chambers.size
    and every position in 0..cuts.size { chambers[position].depths.has(cuts[position]) }
}

// Whether `a` is the shallower at the first position where the two differ.
spec fn precedes(a: [Depth], b: [Depth]) -> Bool {
  a.size == b.size and any position in 0..a.size {
    a[position] < b[position] and every i in 0..position { a[i] == b[i] }
  }
}

spec fn is_ascending(rows: [List<Depth>]) -> Bool {
  every later in 0..rows.size {
    every earlier in 0..later { precedes(rows[earlier], rows[later]) }
  }
}

// Each of `starts`, followed by each of the chamber's depths.
spec fn extended(starts: [List<Depth>], chamber: Chamber) -> [List<Depth>] {
  claim result.size == starts.size * chamber.depths.size

  start = starts.last() else return []
  extended(starts[..starts.size - 1], chamber) + chamber.depths.map(depth => start + [depth])
}

// Every way to choose one depth in each chamber.
pub spec fn all_combinations(chambers: [Chamber]) -> [List<Depth>] {
  last = chambers.last() else return [[]]
  extended(all_combinations(chambers[..chambers.size - 1]), last)
}

// That list has each combination exactly once, and nothing else.
pub proof fn each_comes_once(chambers: [Chamber], cuts: [Depth]) {
  claim all_combinations(chambers).has(cuts) == is_combination(chambers, cuts)
  claim all_combinations(chambers).all_distinct(row => row)

  all_combinations_has(chambers, cuts)
  all_combinations_ascend(chambers)
}

pub fn first(pinning: Pinning) -> List<Depth> {
  claim is_combination(pinning.chambers, result)
  claim every other: List<Depth> {
    if is_combination(pinning.chambers, other) { not precedes(other, result) }
  }

  pinning.chambers.map(chamber => chamber.depths[0])
}

// Returns the combination that follows `cuts`, or none after the last one.
pub fn next(pinning: Pinning, cuts: [Depth]) -> List<Depth>? {
  proved require is_combination(pinning.chambers, cuts)

  // No combination is made up or repeated.
  claim if result is some(following) {
    is_combination(pinning.chambers, following) and precedes(cuts, following)
  }

  // None is skipped.
  claim every other: List<Depth> {
    if is_combination(pinning.chambers, other) and precedes(cuts, other) {
      result is some(following) and not precedes(other, following)
    }
  }

  for position in reverse 0..cuts.size {
    invariant every i in position..cuts.size {
      every depth in pinning.chambers[i].depths { depth <= cuts[i] }
    }

    deeper =
      pinning.chambers[position].depths.first_where(depth => depth > cuts[position]) else continue
    return List.filled_by(cuts.size, i => {
      if i < position {
        cuts[i]
      } else if i == position {
        deeper
      } else {
        pinning.chambers[i].depths[0]
      }
    })
  }

  none
}

// A claim can't name a closure's calls, so they all go through this.
fn show<E>(cuts: [Depth], visit: fn([Depth]) fails E) { visit(cuts) }

pub fn each_combination<E>(pinning: Pinning, visit: fn([Depth]) fails E) {
  spec all = all_combinations(pinning.chambers)
  claim before show(shown, _) { show.calls.size < all.size and shown == all[show.calls.size] }
  claim if succeeds { show.calls.size == all.size }

  var cuts = first(pinning)
  proof first_is_at_start(pinning.chambers, cuts)
  spec var at = 0
  loop {
    invariant 0 <= at < all.size and cuts == all[at]
    invariant show.calls.size == at  // All those before it have been shown.

    show(cuts, visit)
    following = next(pinning, cuts)
    proof next_is_adjacent(pinning.chambers, cuts, following)
    cuts = following else return
    spec at += 1
  }
}
