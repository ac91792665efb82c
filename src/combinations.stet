// Accounts for every combination that a lock accepts.
part proofs/combinations

import big { Nat }
import ./audit { LockAudit }
import ./odometer { all_combinations, each_comes_once, is_combination }
import ./pinning { Chamber, Pinning }
import ./schedule { Depth, Schedule }

// The listed keys that are cut to one combination, by whether they're meant to open the lock.
pub data Holders { intended: List<Size> = [], wrong: List<Size> = [] }

// A combination counts as wrong if any wrong key is cut to it, even if an intended key is too.
pub data Tally { total: Nat, intended: Size, wrong: Size, unlisted: Nat }

pub type Listed = Map<List<Depth>, Holders>
pub data Account { listed: Listed, tally: Tally }

// Whether these are just the keys that are cut to `cuts`, each on the right side.
pub spec fn Holders.is_for(self, schedule: Schedule, lock: Int, cuts: [Depth]) -> Bool {
  (every key: Size {
    @intended.has(key) == (schedule.is_intended(lock, key) and schedule.keys[key].cuts == cuts)
  })
    and every key: Size {
      @wrong.has(key) == (schedule.is_wrong_door(lock, key) and schedule.keys[key].cuts == cuts)
    }
}

// Whether it has just the lock's combinations that a key is cut to, each with those keys.
pub spec fn is_listed_for(listed: Listed, schedule: Schedule, lock: Int) -> Bool {
  (every cuts: List<Depth> {
    listed.has(cuts) == (schedule.lock_opens_for(lock, cuts) and schedule.has_key_cut_to(cuts))
  }) and every cuts, holders in listed { holders.is_for(schedule, lock, cuts) }
}

// Returns those of the lock's combinations that a listed key is cut to.
fn find_listed(schedule: Schedule, lock: Size, audit: LockAudit) -> Listed {
  proved require audit.is_for(schedule, lock)
  claim is_listed_for(result, schedule, lock)

  var listed = Map<List<Depth>, Holders>()
  intended = schedule.locks[lock].intended.keys()
  for at, key in intended {
    invariant every cuts, holders in listed {
      holders.wrong.is_empty() and every other: Size {
        holders.intended.has(other)
          == (intended[..at].has(other) and schedule.keys[other].cuts == cuts)
      }
    }

    invariant every cuts, _ in listed {
      schedule.lock_opens_for(lock, cuts) and schedule.has_key_cut_to(cuts)
    }

    invariant every other in intended[..at] { listed.has(schedule.keys[other].cuts) }

    listed.get_or_insert(schedule.keys[key].cuts, Holders {}).intended.push(key)
  }

  for at, key in audit.wrong_keys {
    invariant every cuts, holders in listed {
      every other: Size {
        holders.intended.has(other)
          == (schedule.is_intended(lock, other) and schedule.keys[other].cuts == cuts)
      }
    }

    invariant every cuts, holders in listed {
      every other: Size {
        holders.wrong.has(other)
          == (audit.wrong_keys[..at].has(other) and schedule.keys[other].cuts == cuts)
      }
    }

    invariant every cuts, _ in listed {
      schedule.lock_opens_for(lock, cuts) and schedule.has_key_cut_to(cuts)
    }

    invariant every other in schedule.locks[lock].intended { listed.has(schedule.keys[other].cuts) }
    invariant every other in audit.wrong_keys[..at] { listed.has(schedule.keys[other].cuts) }

    listed.get_or_insert(schedule.keys[key].cuts, Holders {}).wrong.push(key)
  }

  listed
}

// The number of ways to choose one depth in each chamber.
pub spec fn ways_to_choose(chambers: [Chamber]) -> Int {
  last = chambers.last() else return 1
  ways_to_choose(chambers[..chambers.size - 1]) * last.depths.size
}

// The count doubles with each wafered chamber, so it can outgrow an Int.
fn count_combinations(pinning: Pinning) -> Nat {
  claim result.value() == ways_to_choose(pinning.chambers)

  var total = Nat.from_u64(1)
  for chamber in pinning.chambers { total = total.mul(Nat.from_u64(u64(chamber.depths.size))) }

  total
}

fn Tally.of(pinning: Pinning, listed: Listed) -> Tally {
  proved require listed.size <= ways_to_choose(pinning.chambers)  // This rules out the panic below.
  claim result.total.value() == ways_to_choose(pinning.chambers)
  claim result.intended + result.wrong + result.unlisted.value() == result.total.value()
  claim result.wrong == listed.keys().count(cuts => has_wrong_key(listed, cuts))
  claim result.intended + result.wrong == listed.size

  total = count_combinations(pinning)
  wrong = listed.count((_, holders) => not holders.wrong.is_empty())
  unlisted = total.checked_sub(Nat.from_u64(u64(listed.size)))
    else panic("each listed combination is one that the lock accepts")
  Tally { total, intended: listed.size - wrong, wrong, unlisted }
}

spec fn has_wrong_key(listed: Listed, cuts: List<Depth>) -> Bool {
  listed.get(cuts) is some(holders) and holders.wrong.size > 0
}

pub fn Account.of(schedule: Schedule, lock: Size, audit: LockAudit) -> Account {
  proved require audit.is_for(schedule, lock)
  spec all = all_combinations(audit.pinning.chambers)
  claim is_listed_for(result.listed, schedule, lock)
  claim result.tally.total.value() == all.size
  claim result.tally.intended == all.count(cuts => schedule.is_intended_combination(lock, cuts))
  claim result.tally.wrong == all.count(cuts => schedule.is_wrong_combination(lock, cuts))
  claim result.tally.unlisted.value()
    == all.count(cuts => schedule.is_unlisted_combination(lock, cuts))

  listed = find_listed(schedule, lock, audit)
  proof ways_are_all_combinations(audit.pinning.chambers)
  proof count_kinds(schedule, lock, audit.pinning, listed)
  Account { tally: Tally.of(audit.pinning, listed), listed }
}

// The list that's counted and printed has just the bittings that open the lock, once each, and each
// is of exactly one kind.
pub proof fn each_is_accounted_for(
  schedule: Schedule,
  lock: Size,
  pinning: Pinning,
  cuts: [Depth],
) {
  require lock < schedule.locks.size, pinning.is_for(schedule, lock)

  spec all = all_combinations(pinning.chambers)
  claim all.has(cuts) == schedule.lock_opens_for(lock, cuts)
  claim all.all_distinct(row => row)
  claim Int(schedule.is_intended_combination(lock, cuts))
      + Int(schedule.is_wrong_combination(lock, cuts))
      + Int(schedule.is_unlisted_combination(lock, cuts))
    == Int(schedule.lock_opens_for(lock, cuts))

  each_comes_once(pinning.chambers, cuts)
}
