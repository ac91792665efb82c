import ./schedule { Lock }

// A schedule with these keys and a single lock, which the first `intended` keys are meant to open.
fn one_lock(bittings: [List<Depth>], intended: Size) -> Schedule {
  Schedule {
    pins: bittings[0].size,
    keys: bittings.map(cuts => Key { name: "{cuts}", cuts }),
    locks: [Lock { name: "door", intended: Set.of(List.filled_by(intended, key => Size(key))) }],
    form: :run,
  }
}

test "a lock is pinned with each of its keys' depths once, from the shallowest" {
  pinning = audit_lock(one_lock([[5, 2, 7], [1, 2, 9], [5, 2, 3]], 3), 0, 2).pinning
  expect "{pinning.chambers.map(chamber => chamber.depths)}" == "[[1, 5], [2], [3, 7, 9]]"
}

test "a mixture of two intended keys opens the lock" {
  expect audit_lock(one_lock([[1, 1], [3, 3], [1, 3], [3, 1]], 2), 0, 2).wrong_keys == [2, 3]
}

test "a key that misses at just one position stays out" {
  schedule = one_lock([[1, 1, 1], [3, 3, 3], [2, 1, 3], [1, 2, 3], [1, 3, 2]], 2)
  expect audit_lock(schedule, 0, 2).wrong_keys.is_empty()
}

test "a depth only counts at its own position" {
  expect audit_lock(one_lock([[1, 2], [2, 1]], 1), 0, 2).wrong_keys.is_empty()
}

test "a twin of an intended key opens a wrong door" {
  expect audit_lock(one_lock([[4, 2], [4, 2]], 1), 0, 2).wrong_keys == [1]
}

fn steep_after(cuts: [Depth], max_step: Depth) -> List<Size> {
  audit_key(Key { name: "key", cuts }, max_step).steep_after
}

test "a step is flagged in either direction, once it's over the limit" {
  expect steep_after([0, 4, 0], 4).is_empty()
  expect steep_after([0, 5, 0], 4) == [0, 1]
  expect steep_after([0, 3, 6, 9, 1], 4) == [3]
  expect steep_after([2, 2, 3], 0) == [1]
  expect steep_after([9], 0).is_empty()
  expect steep_after([0, Int.max_value(), 0], 9) == [0, 1]
}

test "a wafer is flagged once it's under the limit, and equal depths need none" {
  schedule = one_lock([[1, 1, 5], [3, 1, 4]], 2)
  expect audit_lock(schedule, 0, 1).thin_wafers.is_empty()
  expect audit_lock(schedule, 0, 2).thin_wafers == [Wafer { position: 2, shallow: 4, deep: 5 }]
  expect audit_lock(schedule, 0, 3).thin_wafers.size == 2
}

test "a wafer lies between neighboring depths, whatever order the keys are in" {
  expect audit_lock(one_lock([[4], [9], [0], [5]], 4), 0, 2).thin_wafers
    == [Wafer { position: 0, shallow: 4, deep: 5 }]
}

test "any one finding fails a schedule" {
  limits = Limits { max_step: 4, min_wafer: 2 }
  expect Audit.of(one_lock([[1, 1], [3, 3], [2, 2]], 2), limits).passes()
  expect not Audit.of(one_lock([[1, 1], [3, 3], [1, 3]], 2), limits).passes()
  expect not Audit.of(one_lock([[1, 1], [3, 2]], 2), limits).passes()
  expect not Audit.of(one_lock([[1, 1], [3, 3], [2, 7]], 2), limits).passes()
}
