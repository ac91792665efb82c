import ./schedule { Depth, Key, Lock }

// A schedule with these keys and a single lock, which the first `intended` keys are meant to open.
fn one_lock(bittings: [List<Depth>], intended: Size) -> Schedule {
  Schedule {
    pins: bittings[0].size,
    keys: bittings.map(cuts => Key { name: "{cuts}", cuts }),
    locks: [Lock { name: "door", intended: Set.of(List.filled_by(intended, key => Size(key))) }],
  }
}

test "a lock is pinned with each of its keys' depths once, from the shallowest" {
  pinning = audit_lock(one_lock([[5, 2, 7], [1, 2, 9], [5, 2, 3]], 3), 0).pinning
  expect "{pinning.chambers.map(chamber => chamber.depths)}" == "[[1, 5], [2], [3, 7, 9]]"
}

test "a mixture of two intended keys opens the lock" {
  expect audit_lock(one_lock([[1, 1], [3, 3], [1, 3], [3, 1]], 2), 0).wrong_keys == [2, 3]
}

test "a key that misses at just one position stays out" {
  schedule = one_lock([[1, 1, 1], [3, 3, 3], [2, 1, 3], [1, 2, 3], [1, 3, 2]], 2)
  expect audit_lock(schedule, 0).wrong_keys.is_empty()
}

test "a depth only counts at its own position" {
  expect audit_lock(one_lock([[1, 2], [2, 1]], 1), 0).wrong_keys.is_empty()
}

test "a twin of an intended key opens a wrong door" {
  expect audit_lock(one_lock([[4, 2], [4, 2]], 1), 0).wrong_keys == [1]
}
