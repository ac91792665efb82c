// Finds everything that's wrong with a schedule.
import ./pinning { Pinning, Wafer, close_keys_need_thin_wafer, thin_wafer_needs_close_keys }
import ./schedule { Depth, Key, Limits, Schedule }

// `steep_after` has each position whose cut is too far from the next one.
pub data KeyAudit { steep_after: List<Size> }

// `wrong_keys` has the keys that open the lock but aren't meant to, in the schedule's order.
pub data LockAudit { pinning: Pinning, wrong_keys: List<Size>, thin_wafers: List<Wafer> }

// Whether these are the depths and the wrong keys of this very lock.
pub spec fn LockAudit.is_for(self, schedule: Schedule, lock: Int) -> Bool {
  0 <= lock < schedule.locks.size
    and @pinning.is_for(schedule, lock)
    and every key: Size { @wrong_keys.has(key) == schedule.is_wrong_door(lock, key) }
}

// Each list is in the same order as the schedule's.
pub data Audit { keys: List<KeyAudit>, locks: List<LockAudit> }

pub spec fn Audit.is_for(self, schedule: Schedule) -> Bool {
  every lock in 0..@locks.size { @locks[lock].is_for(schedule, lock) }
}

fn audit_key(key: Key, max_step: Depth) -> KeyAudit {
  claim every position: Size {
    result.steep_after.has(position) == key.is_steep_after(position, max_step)
  }

  var steep_after = List<Size>()
  for next in 1..key.cuts.size {
    if (key.cuts[next] - key.cuts[next - 1]).abs() > max_step { steep_after.push(next - 1) }
  }

  KeyAudit { steep_after }
}

fn find_wrong_keys(schedule: Schedule, lock: Size, pinning: Pinning) -> List<Size> {
  proved require lock < schedule.locks.size, pinning.is_for(schedule, lock)
  claim every key: Size { result.has(key) == schedule.is_wrong_door(lock, key) }

  intended = schedule.locks[lock].intended
  var wrong_keys = List<Size>()
  for index, key in schedule.keys {
    if pinning.accepts(key.cuts) and not intended.has(index) { wrong_keys.push(index) }
  }

  wrong_keys
}

fn find_thin_wafers(pinning: Pinning, min_wafer: Depth) -> List<Wafer> {
  claim every wafer: Wafer {
    result.has(wafer) == (pinning.holds(wafer) and wafer.deep - wafer.shallow < min_wafer)
  }

  pinning.wafers().filter(wafer => wafer.thickness() < min_wafer)
}

fn audit_lock(schedule: Schedule, lock: Size, min_wafer: Depth) -> LockAudit {
  require lock < schedule.locks.size
  claim result.pinning.is_for(schedule, lock)
  claim every key: Size {
    result.wrong_keys.has(key) == schedule.is_wrong_door(lock, key)
  }

  claim result.thin_wafers == find_thin_wafers(result.pinning, min_wafer)
  claim result.thin_wafers.is_empty() == not schedule.needs_thin_wafer(lock, min_wafer)

  // Nobody is locked out: a lock that's pinned as reported opens for each of its intended keys.
  claim every key in schedule.locks[lock].intended {
    result.pinning.accepts(schedule.keys[key].cuts)
  }

  pinning = Pinning.of(schedule, lock)
  wrong_keys = find_wrong_keys(schedule, lock, pinning)
  thin_wafers = find_thin_wafers(pinning, min_wafer)
  proof close_keys_need_thin_wafer(schedule, lock, pinning, min_wafer)
  prove every wafer in thin_wafers { schedule.needs_thin_wafer(lock, min_wafer) } by {
    thin_wafer_needs_close_keys(schedule, lock, pinning, wafer, min_wafer)
  }

  LockAudit { pinning, wrong_keys, thin_wafers }
}

pub fn Audit.of(schedule: Schedule, limits: Limits) -> Audit {
  claim result.keys.size == schedule.keys.size and result.locks.size == schedule.locks.size
  claim every key in 0..schedule.keys.size {
    result.keys[key] == audit_key(schedule.keys[key], limits.max_step)
  }

  claim every lock in 0..schedule.locks.size {
    result.locks[lock] == audit_lock(schedule, lock, limits.min_wafer)
  }

  claim result.is_for(schedule)
  claim result.passes() == schedule.is_sound(limits)

  keys = schedule.keys.map(key => audit_key(key, limits.max_step))
  locks = List.filled_by(schedule.locks.size, lock => audit_lock(schedule, lock, limits.min_wafer))

  // Any finding is a real fault, as the first one in its list shows.
  prove every key, found in keys {
    if found.steep_after.size > 0 {
      schedule.keys[key].is_steep_after(found.steep_after[0], limits.max_step)
    }
  }

  prove every lock, found in locks {
    if found.wrong_keys.size > 0 { schedule.is_wrong_door(lock, found.wrong_keys[0]) }
  }

  Audit { keys, locks }
}

pub fn Audit.passes(self) -> Bool {
  @keys.all(key => key.steep_after.is_empty())
    and @locks.all(lock => lock.wrong_keys.is_empty() and lock.thin_wafers.is_empty())
}
