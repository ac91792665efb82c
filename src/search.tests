const deepest = Int.max_value()

fn open_pins(count: Size, low: Depth, high: Depth) -> List<Pin> {
  List.filled(count, Pin { low, high, stacked: [] })
}

fn written_pins(cuts: [Depth]) -> List<Pin> {
  cuts.map(cut => Pin { low: cut, high: cut, stacked: [] })
}

// The bitting that's found, with a minimum wafer of 2.
fn found(pins: List<Pin>, max_step: Depth, hazards: List<Hazard> = []) -> Text {
  search = Search { pins, hazards, limits: Limits { max_step, min_wafer: 2 } }
  cuts = search.lowest() else return "none"
  cuts.map(cut => "{cut}").join(" ")
}

test "the lowest bitting has no three equal cuts in a row" {
  expect found(open_pins(2, 3, 9), 4) == "3 3"
  expect found(open_pins(7, 3, 9), 4) == "3 3 4 3 3 4 3"
  expect found(open_pins(2, 0, 9) + written_pins([0, 0]), 4) == "0 1 0 0"
  expect found(open_pins(3, 3, 3), 4) == "none"
}

test "cuts climb to a deep one in steps that are allowed" {
  expect found(open_pins(3, 0, 9) + written_pins([9]) + open_pins(2, 0, 9), 4) == "0 1 5 9 5 1"
  expect found(open_pins(1, 0, 4) + written_pins([9]), 4) == "none"
}

test "a cut matches each depth that it's stacked with, or is a wafer away" {
  expect found([Pin { low: 1, high: 9, stacked: [2] }], 4) == "2"
  expect found([Pin { low: 1, high: 9, stacked: [3, 2] }], 4) == "5"
  expect found([Pin { low: 1, high: 4, stacked: [3, 2] }], 4) == "none"
}

test "a hazard is left at the last pin that can get out of it" {
  for (zone, cuts) in [
    (Zone.near(1, 3), "0 4"),
    (Zone.at_most(2), "0 3"),
    (Zone.among([0, 1, 3]), "0 2"),
    (Zone.at_least(0), "6 2"),
    (Zone.any_depth, "6 2"),
    (Zone.at_most(8), "5 9"),
  ] {
    expect found(open_pins(2, 0, 9), 4, [[:at_most(5), zone]]) == cuts
  }
}

test "the widest range is no slower, and doesn't overflow" {
  wide = open_pins(3, 0, deepest)
  expect found(wide, 0) == "none"
  expect found(wide + written_pins([deepest]), 1)
    == "{deepest - 3} {deepest - 2} {deepest - 1} {deepest}"
  expect found(open_pins(3, deepest, deepest), 1) == "none"
  expect found([Pin { low: deepest, high: deepest, stacked: [deepest - 1] }], 1) == "none"

  zone = each(Zone.any_depth, Zone.at_least(0), Zone.at_most(deepest), Zone.near(1, deepest))
  expect found(wide, deepest, [[zone, zone, zone]]) == "none"
}

test "a long key is quick, even if only its last pins rule it out" {
  long = open_pins(60, 0, 9)
  expect found(long, 9) == List.filled(20, "0 0 1").join(" ")
  expect found(long + written_pins([5, 5, 5]), 9) == "none"
  expect found(long + written_pins([5, 5]) + open_pins(1, 0, 9) + written_pins([6, 6]), 1) == "none"
}
