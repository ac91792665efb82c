test "a sieve's answer doesn't depend on the bittings before" {
  hazards: List<Hazard> = [[:at_most(1), :at_least(1)], [:among([1, 2]), :near(0, 2)]]
  cases: List<(List<Depth>, List<Size>)> = [
    ([0, 0], []),
    ([0, 1], [0]),
    ([1, 1], [0, 1]),
    ([2, 1], [1]),
  ]
  var sieve = Sieve.of(hazards)
  for _ in 0..3 {
    (cuts, caught) = cases[each(0..cases.size)]
    expect sieve.catching(hazards, cuts) == caught
  }
}
