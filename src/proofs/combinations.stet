// Lemmas that tie a count of the listed combinations to a count of them all.
part of combinations

proof fn ways_are_all_combinations(chambers: [Chamber]) {
  claim ways_to_choose(chambers) == all_combinations(chambers).size

  if chambers.size > 0 { ways_are_all_combinations(chambers[..chambers.size - 1]) }
}

// Two lists without repeats have the same count, if the same items pass in both.
proof fn count_same_items<T: Exact>(a: [T], f: fn(T) -> Bool, b: [T], g: fn(T) -> Bool) {
  require a.all_distinct(x => x), b.all_distinct(x => x)
  require every x in a {
    if f(x) { b.has(x) and g(x) }
  }

  require every x in b {
    if g(x) { a.has(x) and f(x) }
  }

  claim a.count(f) == b.count(g)

  pigeonhole(a.filter(f), x => x, b.filter(g))
  pigeonhole(b.filter(g), x => x, a.filter(f))
}

proof fn kind_shows_in_listed(schedule: Schedule, lock: Size, listed: Listed, cuts: List<Depth>) {
  require lock < schedule.locks.size, is_listed_for(listed, schedule, lock)
  claim schedule.is_wrong_combination(lock, cuts) == has_wrong_key(listed, cuts)
  claim schedule.is_intended_combination(lock, cuts)
    == (listed.has(cuts) and not has_wrong_key(listed, cuts))

  if listed.get(cuts) is some(holders) and holders.wrong.size > 0 {
    prove schedule.is_wrong_door(lock, holders.wrong[0])
  }
}

proof fn count_kinds(schedule: Schedule, lock: Size, pinning: Pinning, listed: Listed) {
  require lock < schedule.locks.size, pinning.is_for(schedule, lock)
  require is_listed_for(listed, schedule, lock)

  spec all = all_combinations(pinning.chambers)
  spec wrong = listed.keys().count(cuts => has_wrong_key(listed, cuts))
  claim all.count(cuts => schedule.is_wrong_combination(lock, cuts)) == wrong
  claim all.count(cuts => schedule.is_intended_combination(lock, cuts)) == listed.size - wrong
  claim all.count(cuts => schedule.is_unlisted_combination(lock, cuts)) == all.size - listed.size

  each_is_accounted_for(schedule, lock, pinning, [])
  prove every cuts in listed.keys() {
    all.has(cuts)
      and schedule.is_wrong_combination(lock, cuts) == has_wrong_key(listed, cuts)
      and schedule.is_intended_combination(lock, cuts) == not has_wrong_key(listed, cuts)
  } by {
    kind_shows_in_listed(schedule, lock, listed, cuts)
  }

  prove every cuts in all {
    schedule.is_unlisted_combination(lock, cuts) == not listed.has(cuts)
      and (listed.has(cuts)
        or not (schedule.is_wrong_combination(lock, cuts)
          or schedule.is_intended_combination(lock, cuts)))
  } by {
    each_is_accounted_for(schedule, lock, pinning, cuts)
  }

  count_same_items(
    all,
    cuts => schedule.is_wrong_combination(lock, cuts),
    listed.keys(),
    cuts => has_wrong_key(listed, cuts),
  )
  count_same_items(
    all,
    cuts => schedule.is_intended_combination(lock, cuts),
    listed.keys(),
    cuts => not has_wrong_key(listed, cuts),
  )
  count_same_items(
    all,
    cuts => not schedule.is_unlisted_combination(lock, cuts),
    listed.keys(),
    _ => true,
  )
}
