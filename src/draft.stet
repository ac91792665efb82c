// A schedule as it's written, in which some cuts may be left for --fill to choose.
part proofs/draft

import ./rules
import ./schedule { Depth, Form, Key, Limits, Lock, PinCount, Schedule }

// The depths that an open cut may be given.
pub data Range { low: Depth, high: Depth } where low <= high

pub Range is Shown {
  fn text(self) -> Text { "{@low}-{@high}" }
}

pub Range is FromText {
  misfit = "must be two whole numbers with the lower one first, as in 0-9"

  fn read(text: Str) -> Range? {
    (first, second) = text.cut('-')
    low = try first.parse_digits(10)
    high = try (try second).parse_digits(10)
    if low <= high { Range { low, high } } else { none }
  }
}

// A cut is none where the key's line has a `?`. Lines are numbered from 1.
pub data DraftKey { name: Text, line: Int, cuts: List<Depth?> }

pub data Draft { pins: PinCount, keys: List<DraftKey>, locks: List<Lock> }
  where locks.size > 0,
    every key in keys { key.cuts.size == pins },
    every lock in locks {
      every key in lock.intended { key < keys.size }
    }

// Each key's cuts, or none while it's open.
pub type Bittings = List<List<Depth>?>

pub spec fn DraftKey.is_open(self) -> Bool { @cuts.has(none) }

// Whether each cut is written, and these are they.
pub spec fn DraftKey.is_cut_to(self, cuts: [Depth]) -> Bool {
  cuts.size == @cuts.size and every pin in 0..cuts.size { @cuts[pin] == cuts[pin] }
}

// Whether no cut is open, and the schedule has just these keys and locks.
pub spec fn Draft.is_same_as(self, schedule: Schedule) -> Bool {
  schedule.pins == @pins
    and identical(schedule.locks, @locks)
    and schedule.keys.size == @keys.size
    and every at, key in schedule.keys {
      key.name == @keys[at].name and @keys[at].is_cut_to(key.cuts)
    }
}

// The key's cuts, or none if any of them is open.
pub fn DraftKey.bitting(self) -> List<Depth>? {
  claim if result is some(cuts) { @is_cut_to(cuts) } else { @is_open() }

  var bitting = List<Depth>()
  for cut in @cuts { bitting.push(try cut) }
  bitting
}

pub fn Draft.bittings(self) -> Bittings {
  claim rules.is_for(result, self)
  claim every at, key in @keys {
    if result[at] is some(cuts) { key.is_cut_to(cuts) } else { key.is_open() }
  }

  @keys.map(key => key.bitting())
}

// An open key's written cuts count too, even once that key is left out of the complete part.
pub fn Draft.form(self) -> Form {
  is_deep = @keys.any(key => key.cuts.any(cut => cut is some(depth) and depth > 9))
  if is_deep { :spaced } else { :run }
}

// Which of the `kept` keys the lock lists, by their places in `kept`.
fn kept_keys_of(lock: Lock, kept: [Size]) -> Set<Size> {
  claim is_part_of(result, lock, kept)

  var intended = Set<Size>()
  for at, key in kept {
    if lock.intended.has(key) { _ = intended.add(at) }
  }

  intended
}

// The schedule without its open keys, or the locks that have no others.
pub fn Draft.complete_part(self) -> Schedule {
  claim every limits: Limits {
    result.is_sound(limits) == rules.is_sound(self, @bittings(), limits)
  }

  bittings = @bittings()
  var keys = List<Key>(), kept = List<Size>()
  for index, bitting in bittings {
    cuts = bitting else continue
    keys.push(Key { name: @keys[index].name, cuts })
    kept.push(index)
  }

  var locks = List<Lock>()
  for at, lock in @locks {
    invariant are_parts_of(locks, @locks[..at], kept)

    intended = kept_keys_of(lock, kept)
    if intended.size > 0 { locks.push(Lock { name: lock.name, intended }) }
  }

  schedule = Schedule { pins: @pins, keys, locks, form: @form() }
  prove every limits: Limits {
    schedule.is_sound(limits) == rules.is_sound(self, bittings, limits)
  } by {
    part_has_same_faults(self, bittings, schedule, kept, limits)
  }

  schedule
}
