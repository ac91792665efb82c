// Accounts for every combination that a lock accepts.
import big { Nat }
import ./audit { LockAudit }
import ./pinning { Chamber, Pinning }
import ./schedule { Depth, Schedule }

// The listed keys that are cut to one combination, by whether they're meant to open the lock.
pub data Holders { intended: List<Size> = [], wrong: List<Size> = [] }

// A combination counts as wrong if any wrong key is cut to it, even if an intended key is too.
pub data Tally { total: Nat, intended: Size, wrong: Size, unlisted: Nat }

// Returns those of the lock's combinations that a listed key is cut to.
pub fn find_listed(schedule: Schedule, lock: Size, audit: LockAudit) -> Map<List<Depth>, Holders> {
  var listed = Map<List<Depth>, Holders>()
  for key in schedule.locks[lock].intended {
    listed.get_or_insert(schedule.keys[key].cuts, Holders {}).intended.push(key)
  }

  for key in audit.wrong_keys {
    listed.get_or_insert(schedule.keys[key].cuts, Holders {}).wrong.push(key)
  }

  listed
}

// The number of ways to choose one depth in each chamber.
pub spec fn ways_to_choose(chambers: [Chamber]) -> Int {
  last = chambers.last() else return 1
  ways_to_choose(chambers[..chambers.size - 1]) * last.depths.size
}

// The count doubles with each wafered chamber, so it can outgrow an Int.
fn count_combinations(pinning: Pinning) -> Nat {
  claim result.value() == ways_to_choose(pinning.chambers)

  var total = Nat.from_u64(1)
  for chamber in pinning.chambers { total = total.mul(Nat.from_u64(u64(chamber.depths.size))) }

  total
}

pub fn Tally.of(pinning: Pinning, listed: Map<List<Depth>, Holders>) -> Tally {
  claim result.total.value() == ways_to_choose(pinning.chambers)
  claim result.intended + result.wrong + result.unlisted.value() == result.total.value()

  total = count_combinations(pinning)
  wrong = listed.count((_, holders) => not holders.wrong.is_empty())
  unlisted = total.checked_sub(Nat.from_u64(u64(listed.size)))
    else panic("each listed combination is one that the lock accepts")
  Tally { total, intended: listed.size - wrong, wrong, unlisted }
}
