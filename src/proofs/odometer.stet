// Lemmas that tie the stepping to the list of all combinations.
part of odometer

proof fn extended_has(starts: [List<Depth>], chamber: Chamber, cuts: [Depth]) {
  claim extended(starts, chamber).has(cuts)
    == (cuts.size > 0
      and starts.has(cuts[..cuts.size - 1])
      and chamber.depths.has(cuts[cuts.size - 1]))

  if starts.size > 0 { extended_has(starts[..starts.size - 1], chamber, cuts) }
}

proof fn all_combinations_has(chambers: [Chamber], cuts: [Depth]) {
  claim all_combinations(chambers).has(cuts) == is_combination(chambers, cuts)

  if chambers.last() is some(last) {
    earlier = chambers[..chambers.size - 1]
    extended_has(all_combinations(earlier), last, cuts)
    if cuts.size > 0 { all_combinations_has(earlier, cuts[..cuts.size - 1]) }
  }
}

proof fn extended_ascends(starts: [List<Depth>], chamber: Chamber) {
  require is_ascending(starts)
  claim is_ascending(extended(starts, chamber))

  if starts.last() is some(start) {
    earlier = starts[..starts.size - 1]
    extended_ascends(earlier, chamber)
    prove every cuts in extended(earlier, chamber) {
      every depth in chamber.depths { precedes(cuts, start + [depth]) }
    } by {
      extended_has(earlier, chamber, cuts)
    }

    prove is_ascending(chamber.depths.map(depth => start + [depth]))
  }
}

proof fn all_combinations_ascend(chambers: [Chamber]) {
  claim is_ascending(all_combinations(chambers))

  if chambers.last() is some(last) {
    earlier = chambers[..chambers.size - 1]
    all_combinations_ascend(earlier)
    extended_ascends(all_combinations(earlier), last)
  }
}

proof fn precedes_one_way(a: [Depth], b: [Depth]) { claim not (precedes(a, b) and precedes(b, a)) }

proof fn first_is_at_start(chambers: [Chamber], cuts: List<Depth>) {
  spec all = all_combinations(chambers)

  require chambers.size <= Size.max_items()  // `other` ranges only over lists that code can hold.
  require is_combination(chambers, cuts)
  require every other: List<Depth> {
    if is_combination(chambers, other) { not precedes(other, cuts) }
  }

  claim all.size > 0 and all[0] == cuts

  all_combinations_ascend(chambers)
  all_combinations_has(chambers, cuts)  // It's in the list, so only its place is in question.
  all_combinations_has(chambers, all[0])
}

proof fn next_is_adjacent(chambers: [Chamber], cuts: List<Depth>, following: List<Depth>?) {
  spec all = all_combinations(chambers)

  require chambers.size <= Size.max_items()  // `other` ranges only over lists that code can hold.
  require if following is some(row) { is_combination(chambers, row) and precedes(cuts, row) }
  require every other: List<Depth> {
    if is_combination(chambers, other) and precedes(cuts, other) {
      following is some(row) and not precedes(other, row)
    }
  }

  claim every at in 0..all.size {
    if all[at] == cuts {
      if following is some(row) {
        at + 1 < all.size and all[at + 1] == row
      } else {
        at + 1 == all.size
      }
    }
  } by {
    all_combinations_ascend(chambers)
    if at + 1 < all.size { all_combinations_has(chambers, all[at + 1]) }
    if following is some(row) {
      all_combinations_has(chambers, row)
      precedes_one_way(cuts, row)
    }
  }
}
