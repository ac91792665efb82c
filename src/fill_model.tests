// A slow and obvious --fill, which tries every bitting in turn and checks the whole schedule for
// each. It's written from the rules under "Choosing cuts" in README.md, and must not call the real
// code.
import random

// A cut is none while it's open. Each lock is a list of its keys.
pub data Plan {
  keys: List<List<Int?>>,
  locks: List<List<Int>>,
  low: Int,
  high: Int,
  max_step: Int,
  min_wafer: Int,
}

fn numbers(count: Int) -> List<Int> { List.filled_by(count, i => Int(i)) }

// Few pins and depths make keys get in each other's way. Written cuts may be outside the range.
pub fn Plan.from_seed(seed: u64) -> Plan {
  var rng = random.new(seed)
  pins = 1 + rng.below(4)
  low = rng.below(8)
  high = low + rng.below(6)
  keys = List.filled_by(1 + rng.below(7), _ => {
    open_in_four = [0, 2, 3, 4][rng.below(4)]
    List.filled_by(pins, _ => {
      cut: Int? = if rng.below(4) < open_in_four { none } else { max(low - 1, 0) + rng.below(6) }
      cut
    })
  })

  var locks = List<List<Int>>()
  for _ in 0..=rng.below(5) {
    var lock = List<Int>()
    for _ in 0..=rng.below(4) { lock.push_unique(rng.below(keys.size)) }
    locks.push(lock)
  }

  Plan { keys, locks, low, high, max_step: rng.below(8), min_wafer: rng.below(4) }
}

// One open master over rooms that have their keys, so that it has many ways to let one of them in.
pub fn Plan.with_open_master(seed: u64) -> Plan {
  var rng = random.new(seed), keys: List<List<Int?>> = [List.filled(4, none)]
  for _ in 0..3 + rng.below(8) { keys.push_unique(List.filled_by(4, _ => some(rng.below(4)))) }
  locks: List<List<Int>> = numbers(keys.size)[1..].map(key => [0, key])
  Plan { keys, locks, low: 0, high: 3, max_step: 3, min_wafer: 1 }
}

// Open room keys under either or both of two masters. Some share a door, and some are on the hall.
pub fn Plan.with_like_rooms(seed: u64) -> Plan {
  var rng = random.new(seed), keys: List<List<Int?>> = [[2, 0, 2], [2, 4, 2]]
  var locks: List<List<Int>> = [[0]]
  for room in 2..4 + rng.below(6) {
    keys.push([if rng.below(4) == 0 { some(4) } else { none }, none, none])
    if rng.below(4) == 0 { locks[0].push(room) }
    if rng.below(4) == 0 {
      locks[locks.size - 1].push_unique(room)
    } else {
      masters: List<List<Int>> = [[0], [1], [0, 1]]
      locks.push(masters[rng.below(3)] + [room])
    }
  }

  Plan { keys, locks, low: 0, high: 5, max_step: 4, min_wafer: rng.below(3) }
}

pub fn Plan.pins(self) -> Int { @keys[0].size }

pub fn Plan.complete(self) -> List<Int> {
  numbers(@keys.size).filter(key => not @keys[key].has(none))
}

fn Plan.cut(self, key: Int, pin: Int) -> Int { @keys[key][pin] else panic("the key is complete") }
fn Plan.gap(self, a: Int, b: Int, pin: Int) -> Int { (@cut(a, pin) - @cut(b, pin)).abs() }
fn Plan.lock_count(self, key: Int) -> Int { @locks.count(lock => lock.has(key)) }

// Whether the complete keys have a wrong door, a steep cut or a thin wafer.
pub fn Plan.has_fault(self) -> Bool {
  complete = @complete()
  pins = numbers(@pins())
  for key in complete {
    if pins[1..].any(pin => (@cut(key, pin) - @cut(key, pin - 1)).abs() > @max_step) { return true }

    for lock in @locks {
      meant = complete.filter(other => lock.has(other))
      if lock.has(key) {
        if pins.any(pin => meant.any(other => 0 < @gap(key, other, pin) < @min_wafer)) {
          return true
        }
      } else if pins.all(pin => meant.any(other => @gap(key, other, pin) == 0)) {
        return true
      }
    }
  }

  false
}

fn Plan.is_master(self, master: Int, key: Int) -> Bool {
  0 < @lock_count(key) < @lock_count(master)
    and @locks.filter(lock => lock.has(key)).all(lock => lock.has(master))
}

fn Plan.is_deeper_somewhere(self, key: Int, other: Int) -> Bool {
  numbers(@pins()).any(pin => @cut(key, pin) > @cut(other, pin))
}

// Whether the bitting that the key has just been given is safe.
fn Plan.is_safe(self, key: Int) -> Bool {
  for pin in 2..max(@pins(), 2) {
    if Set.of(@keys[key][pin - 2..pin + 1]).size == 1 { return false }
  }

  for other in @complete() {
    if other == key { continue }

    widest = numbers(@pins()).map(pin => @gap(key, other, pin)).max() else 0
    if widest < @min_wafer or widest < 1 { return false }
    if @is_master(other, key) and not @is_deeper_somewhere(key, other) { return false }
    if @is_master(key, other) and not @is_deeper_somewhere(other, key) { return false }
  }

  not @has_fault()
}

// Every way to fill the key, from the lowest.
fn Plan.candidates(self, key: Int) -> List<List<Int?>> {
  var bittings: List<List<Int?>> = [[]]
  for written in @keys[key] {
    choices = numbers(20).filter(depth => {
      if written is none { @low <= depth <= @high } else { written == depth }
    })

    bittings = bittings.flat_map(cuts => choices.map(depth => cuts + [some(depth)]))
  }

  bittings
}

// Fills the open keys, and returns the one that it had to stop at.
pub fn Plan.fill(edit self) -> Int? {
  open = numbers(@keys.size).filter(key => @keys[key].has(none))
  for key in open.sorted_by(key => (-@lock_count(key), key)) {
    candidates = @candidates(key)
    lowest = candidates.first_where(cuts => {
      var trial = copy self
      trial.keys[key] = cuts
      trial.is_safe(key)
    }) else return key

    @keys[key] = lowest
  }

  none
}

// How a fault's line shows a complete key.
pub fn Plan.label(self, key: Int) -> Text {
  has_deep_cut = @keys.any(cuts => cuts.any(cut => cut is some(depth) and depth >= 10))
  cuts = numbers(@pins()).map(pin => "{@cut(key, pin)}")
  "key \"K #{key}\" ({cuts.join(if has_deep_cut { " " } else { "" })})"
}

// The plan as a schedule whose keys are named K #0, K #1 and so on.
pub fn Plan.text(self) -> Text {
  var text = "pins: {@pins()}\n"
  for key, cuts in @keys {
    text.add("key K #{key}: {cuts.map(cut => cut.map(depth => "{depth}") else "?").join(" ")}\n")
  }

  for index, lock in @locks {
    text.add("lock L{index}: {lock.map(key => "K #{key}").join(", ")}\n")
  }

  text
}
