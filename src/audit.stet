// Finds everything that's wrong with a schedule.
import ./pinning { Pinning }
import ./schedule { Schedule }

// `wrong_keys` has the keys that open the lock but aren't meant to, in the schedule's order.
pub data LockAudit { pinning: Pinning, wrong_keys: List<Size> }

pub fn audit_lock(schedule: Schedule, lock: Size) -> LockAudit {
  require lock < schedule.locks.size
  claim result.pinning.is_for(schedule, lock)
  claim every key: Size {
    result.wrong_keys.has(key) == schedule.is_wrong_door(lock, key)
  }

  // Nobody is locked out: a lock that's pinned as reported opens for each of its intended keys.
  claim every key in schedule.locks[lock].intended {
    result.pinning.accepts(schedule.keys[key].cuts)
  }

  pinning = Pinning.of(schedule, lock)
  intended = schedule.locks[lock].intended
  var wrong_keys = List<Size>()
  for index, key in schedule.keys {
    if pinning.accepts(key.cuts) and not intended.has(index) { wrong_keys.push(index) }
  }

  LockAudit { pinning, wrong_keys }
}
