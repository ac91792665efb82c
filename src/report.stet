// Writes the report. The findings and the verdict come last, where a terminal leaves them in view.
import io
import ./audit { Audit, LockAudit }
import ./combinations { Account, Holders }
import ./odometer
import ./pinning { Chamber }
import ./schedule { Depth, Limits, Schedule }

// A report can be far larger than its schedule, so it's passed to `add` a line at a time.
pub fn write(
  schedule: Schedule,
  limits: Limits,
  audit: Audit,
  lists_combinations: Bool,
  add: fn([u8]) fails io.Error,
) {
  proved require audit.is_for(schedule)

  for lock, lock_audit in audit.locks {
    write_lock(schedule, lock, lock_audit, lists_combinations, add)
  }

  write_faults(schedule, limits, audit, add)
  write_idle_keys(schedule, add)
  add("{verdict(schedule, audit)}\n")
}

pub fn write_faults<E>(schedule: Schedule, limits: Limits, audit: Audit, add: fn([u8]) fails E) {
  write_wrong_doors(schedule, audit, add)
  write_steep_cuts(schedule, limits, audit, add)
  write_thin_wafers(schedule, limits, audit, add)
}

fn bitting(schedule: Schedule, cuts: [Depth]) -> Text {
  cuts.map(cut => "{cut}").join(schedule.form.separator)
}

fn key_label(schedule: Schedule, index: Size) -> Text {
  key = schedule.keys[index]
  "key \"{key.name}\" ({bitting(schedule, key.cuts)})"
}

fn chamber_label(chamber: Chamber) -> Text {
  depths = chamber.depths.map(depth => "{depth}").join(" ")
  if chamber.depths.size == 1 { depths } else { "[{depths}]" }
}

fn holders_label(schedule: Schedule, holders: Holders) -> Text {
  intended = holders.intended.map(key => "intended \"{schedule.keys[key].name}\"")
  wrong = holders.wrong.map(key => "WRONG \"{schedule.keys[key].name}\"")
  (intended + wrong).join(", ")
}

fn write_lock(
  schedule: Schedule,
  lock: Size,
  audit: LockAudit,
  lists_combinations: Bool,
  add: fn([u8]) fails io.Error,
) {
  proved require audit.is_for(schedule, lock)

  Account { listed, tally } = Account.of(schedule, lock, audit)
  add("lock \"{schedule.locks[lock].name}\"\n")
  add("  depths        {audit.pinning.chambers.map(chamber_label).join(" ")}\n")
  add(
    "  combinations  {tally.total.decimal().with_commas()}: {tally.intended.with_commas()} intended,"
  )
  add(" {tally.wrong.with_commas()} wrong, {tally.unlisted.decimal().with_commas()} unlisted\n")
  if lists_combinations {
    odometer.each_combination(audit.pinning, cuts => {
      label = if listed.get(cuts) is some(holders) {
        holders_label(schedule, holders)
      } else {
        "unlisted"
      }

      add("    {bitting(schedule, cuts)}  {label}\n")
    })
  }

  add("\n")
}

fn write_wrong_doors<E>(schedule: Schedule, audit: Audit, add: fn([u8]) fails E) {
  for index, lock in schedule.locks {
    for key in audit.locks[index].wrong_keys {
      add("WRONG DOOR  {key_label(schedule, key)} opens \"{lock.name}\"\n")
    }
  }
}

fn write_steep_cuts<E>(schedule: Schedule, limits: Limits, audit: Audit, add: fn([u8]) fails E) {
  for index, key in schedule.keys {
    for position in audit.keys[index].steep_after {
      step = (key.cuts[position + 1] - key.cuts[position]).abs()
      add("STEEP CUT   {key_label(schedule, index)} steps by {step}")
      add(" between pins {position + 1} and {position + 2} (the most is {limits.max_step})\n")
    }
  }
}

fn write_thin_wafers<E>(schedule: Schedule, limits: Limits, audit: Audit, add: fn([u8]) fails E) {
  for index, lock in schedule.locks {
    for wafer in audit.locks[index].thin_wafers {
      add("THIN WAFER  lock \"{lock.name}\" needs a wafer of {wafer.thickness()}")
      add(" at pin {wafer.position + 1}, between depths {wafer.shallow} and {wafer.deep}")
      add(" (the least is {limits.min_wafer})\n")
    }
  }
}

// Such a key may be one that's lost or retired, or it may have been left off a lock by mistake.
fn write_idle_keys(schedule: Schedule, add: fn([u8]) fails io.Error) {
  var in_use = Set<Size>()
  for lock in schedule.locks { in_use.add_all(lock.intended) }
  for key in 0..schedule.keys.size {
    if not in_use.has(key) {
      add("note        {key_label(schedule, key)} isn't meant to open any lock\n")
    }
  }
}

fn verdict(schedule: Schedule, audit: Audit) -> Text {
  word = if audit.passes() { "PASS" } else { "FAIL" }
  wrong_doors = audit.locks.sum(lock => lock.wrong_keys.size).with_noun("wrong door", "wrong doors")
  steep_cuts = audit.keys.sum(key => key.steep_after.size).with_noun("steep cut", "steep cuts")
  thin_wafers =
    audit.locks.sum(lock => lock.thin_wafers.size).with_noun("thin wafer", "thin wafers")
  keys = schedule.keys.size.with_noun("key", "keys")
  locks = schedule.locks.size.with_noun("lock", "locks")
  "{word}: {wrong_doors}, {steep_cuts} and {thin_wafers} in {keys} and {locks}"
}
