import ./fill_model { Plan }
import ./reader

// Each key's cuts after filling from 1 to 7, with ? for one that's still open.
fn filled(lines: Str, min_wafer: Int = 2) -> Text {
  range = Range { low: 1, high: 7 }
  draft = reader.read_draft(lines.replace("; ", "\n"), range)
  filling = Filling.of(draft, range, Limits { max_step: 6, min_wafer })
  filling.bittings
    .map(bitting => bitting.map(cuts => cuts.map(cut => "{cut}").join("")) else "?")
    .join(" ")
}

test "the key on the most locks goes first, and ties go in line order" {
  expect filled("pins: 1; key A: ?; key B: ?; key C: ?; lock X: C, B; lock Y: C, B, A") == "5 1 3"
}

test "a new key opens no wrong door, and lets no other key in" {
  expect filled("pins: 2; key A: 13; key B: 31; key N: ??; lock X: A, B; lock Y: N") == "13 31 15"
  expect filled("pins: 2; key A: 33; key Lost: 13; key N: ??; lock X: A, N") == "33 13 31"
}

test "a new key is a wafer away from every other at some pin, and is never a twin" {
  keys = "pins: 2; key A: 11; key N: ??; lock X: A"
  expect filled(keys, min_wafer: 3) == "11 14"
  expect filled(keys, min_wafer: 1) == "11 12"
  expect filled("{keys}, N", min_wafer: 0) == "11 12"
}

test "no key can be filed down into its master" {
  locks = "lock X: M, A; lock Y: M"
  expect filled("pins: 2; key M: 35; key A: ??; {locks}") == "35 17"
  expect filled("pins: 2; key M: 3?; key A: 35; {locks}") == "31 35"
  expect filled("pins: 2; key M: ??; key A: 11; {locks}") == "? 11"
}

test "a key has no master if it's on no lock, or on the same ones as the other key" {
  expect filled("pins: 2; key M: 35; key A: ??; lock X: {each("M", "M, A")}") == "35 11"
  expect filled("pins: 2; key M: ??; key Lost: 11; lock X: M") == "13 11"
}

test "written cuts count toward a run of three, and may be outside the range" {
  expect filled("pins: 4; key A: 111?; key B: 9???; lock X: A") == "? ?"
  expect filled("pins: 4; key A: 1111; key B: 9???; lock X: A") == "1111 9311"
}

fn expect_model_choices(take plan: Plan) {
  if plan.has_fault() { return }

  range = Range { low: plan.low, high: plan.high }
  limits = Limits { max_step: plan.max_step, min_wafer: plan.min_wafer }
  filling = Filling.of(reader.read_draft(plan.text(), range), range, limits)
  expect filling.stuck == plan.fill()
  for key in 0..plan.keys.size {
    expect (filling.bittings[key] is not none) == plan.complete().has(key)
    if filling.bittings[key] is some(cuts) {
      expect cuts.map(cut => some(Int(cut))) == plan.keys[key]
    }
  }
}

test "each key gets the bitting that a model gives it" (seed: u64) {
  set_time_limit(120s)
  for offset in 0..20 { expect_model_choices(Plan.from_seed(seed +% u64(offset))) }
}

test "a master of many rooms gets the bitting that a model gives it" (seed: u64) {
  set_time_limit(120s)
  expect_model_choices(Plan.with_open_master(seed))
}

test "each of many rooms that are alike gets the bitting that a model gives it" (seed: u64) {
  set_time_limit(120s)
  expect_model_choices(Plan.with_like_rooms(seed))
}
