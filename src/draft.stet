// A schedule as it's written, in which some cuts may be left for --fill to choose.
import ./schedule { Depth, Key, Lock, PinCount, Schedule }

// The depths that an open cut may be given.
pub data Range { low: Depth, high: Depth } where low <= high

pub Range is Shown {
  fn text(self) -> Text { "{@low}-{@high}" }
}

pub Range is FromText {
  misfit = "must be two whole numbers with the lower one first, as in 0-9"

  fn read(text: Str) -> Range? {
    (first, second) = text.cut('-')
    low = try first.parse_digits(10)
    high = try (try second).parse_digits(10)
    if low <= high { Range { low, high } } else { none }
  }
}

// A cut is none where the key's line has a `?`. Lines are numbered from 1.
pub data DraftKey { name: Text, line: Int, cuts: List<Depth?> }

pub data Draft { pins: PinCount, keys: List<DraftKey>, locks: List<Lock> }
  where locks.size > 0,
    every key in keys { key.cuts.size == pins },
    every lock in locks {
      every key in lock.intended { key < keys.size }
    }

// Whether no cut is open, and the schedule has just these keys and locks.
pub spec fn Draft.is_same_as(self, schedule: Schedule) -> Bool {
  schedule.pins == @pins
    and identical(schedule.locks, @locks)
    and schedule.keys.size == @keys.size
    and every at, key in schedule.keys {
      key.name == @keys[at].name and every pin in 0..@pins { @keys[at].cuts[pin] == key.cuts[pin] }
    }
}

// The key's cuts, or none if any of them is open.
pub fn DraftKey.bitting(self) -> List<Depth>? {
  var bitting = List<Depth>()
  for cut in @cuts { bitting.push(try cut) }
  bitting
}

// The schedule without its open keys, or the locks that have no others.
pub fn Draft.complete_part(self) -> Schedule {
  var keys = List<Key>(), new_indexes = Map<Size, Size>()
  for index, key in @keys {
    cuts = key.bitting() else continue
    new_indexes[index] = keys.size
    keys.push(Key { name: key.name, cuts })
  }

  var locks = List<Lock>()
  for lock in @locks {
    var intended = Set<Size>()
    for key in lock.intended {
      if new_indexes.get(key) is some(index) { _ = intended.add(index) }
    }

    if intended.size > 0 { locks.push(Lock { name: lock.name, intended }) }
  }

  Schedule { pins: @pins, keys, locks }
}
