// Steps through a lock's combinations in order, one at a time, since there may be billions.
import ./pinning { Pinning }
import ./schedule { Depth }

spec fn is_combination(pinning: Pinning, cuts: [Depth]) -> Bool {
  cuts.size == pinning.chambers.size
    and every position in 0..cuts.size { pinning.chambers[position].depths.has(cuts[position]) }
}

// Whether `a` is the shallower at the first position where the two differ.
spec fn precedes(a: [Depth], b: [Depth]) -> Bool {
  a.size == b.size and any position in 0..a.size {
    a[position] < b[position] and every i in 0..position { a[i] == b[i] }
  }
}

pub fn first(pinning: Pinning) -> List<Depth> {
  claim is_combination(pinning, result)
  claim every other: List<Depth> {
    if is_combination(pinning, other) { not precedes(other, result) }
  }

  pinning.chambers.map(chamber => chamber.depths[0])
}

// Returns the combination that follows `cuts`, or none after the last one.
pub fn next(pinning: Pinning, cuts: [Depth]) -> List<Depth>? {
  proved require is_combination(pinning, cuts)

  // No combination is made up or repeated.
  claim if result is some(following) {
    is_combination(pinning, following) and precedes(cuts, following)
  }

  // None is skipped.
  claim every other: List<Depth> {
    if is_combination(pinning, other) and precedes(cuts, other) {
      result is some(following) and not precedes(other, following)
    }
  }

  for position in reverse 0..cuts.size {
    invariant every i in position..cuts.size {
      every depth in pinning.chambers[i].depths { depth <= cuts[i] }
    }

    deeper =
      pinning.chambers[position].depths.first_where(depth => depth > cuts[position]) else continue
    return List.filled_by(cuts.size, i => {
      if i < position {
        cuts[i]
      } else if i == position {
        deeper
      } else {
        pinning.chambers[i].depths[0]
      }
    })
  }

  none
}

pub fn each_combination<E>(pinning: Pinning, visit: fn([Depth]) fails E) {
  var cuts = first(pinning)
  loop {
    visit(cuts)
    cuts = next(pinning, cuts) else return
  }
}
