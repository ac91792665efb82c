// Reads a whole schedule, or says what's wrong with each line that it can't use.
part proofs/reader

import ./draft { Draft, DraftKey, Range }
import ./entries { Entry, Kind }
import ./grammar
import ./mistakes { Mistake }
import ./names
import ./notation { Notation }
import ./notes
import ./roster { Roster }
import ./schedule { Key, Lock, PinCount, Schedule }

// `line` is none if the mistake is that something is missing.
pub data Problem { line: Int?, mistake: Mistake }
pub data Unreadable { problems: List<Problem> }

data Line { number: Int, entry: Entry }

spec fn count_entries(text_lines: [Str]) -> Int {
  text_lines.count(line => not grammar.is_ignored(line))
}

// Returns the lines that hold entries, apart from any that repeats a name.
fn read_lines(text_lines: [Str], edit problems: List<Problem>) -> List<Line> {
  claim problems.size >= old problems.size
  claim if problems.size == old problems.size { result.size == count_entries(text_lines) }
  claim every line in result { line.is_in(text_lines) }
  claim has_no_repeats(result)
  claim if problems.size == old problems.size {
    every line in text_lines { grammar.is_legible(line) }
  }

  claim if problems.size == old problems.size {
    every index in 0..text_lines.size {
      grammar.is_ignored(text_lines[index]) or any line in result { line.number == index + 1 }
    }
  }

  var lines = List<Line>(), first_lines = Map<(Kind, Text), Int>()
  for index, line in text_lines {
    invariant every _, first_line in first_lines { first_line <= index }
    invariant every found in lines {
      grammar.identity_of(found.entry.name) is some(identity)
        and first_lines.has((found.entry.kind, identity))
    }

    invariant if problems.size == old problems.size {
      every done in 0..index {
        grammar.is_ignored(text_lines[done]) or any found in lines { found.number == done + 1 }
      }
    }

    number = index + 1
    entry = read_entry(line) catch mistake {
      problems.push(Problem { line: number, mistake })
      continue
    }

    if entry is some(found) {
      first_line = first_lines.get_or_insert((found.kind, names.identity(found.name)), number)
      if first_line == number {
        lines.push(Line { number, entry: found })
      } else {
        problems.push(Problem { line: number, mistake: :repeated(found.kind, first_line) })
      }
    }
  }

  lines
}

fn read_entry(line: Str) -> Entry? {
  claim if succeeds { grammar.is_legible(line) }
  claim if succeeds {
    if result is some(entry) { entry.is_on(line) } else { grammar.is_ignored(line) }
  }

  entries.check_characters(line)
  if entries.is_blank_or_comment(line) { none } else { entries.parse_entry(line) }
}

// Turns each line into either an item or a problem.
fn parse_each<T>(
  lines: [Line],
  edit problems: List<Problem>,
  parse: fn(Line) -> T fails Mistake,
) -> List<T> {
  claim result.size <= lines.size
  claim result.size + problems.size == lines.size + old problems.size
  claim if result.size == lines.size {
    every at in 0..lines.size {
      parse(lines[at]) returns item and identical(item, result[at])
    }
  }

  var items = List<T>()
  for line in lines {
    item = parse(line) catch mistake {
      problems.push(Problem { line: line.number, mistake })
      continue
    }

    items.push(item)
  }

  items
}

fn parse_lock(lock_name: Str, key_list: Str, roster: Roster) -> Lock {
  claim if succeeds {
    result.name == lock_name and looks_up(key_list, roster, result.intended)
  }

  var intended = Set<Size>()
  key_names = entries.parse_key_names(key_list)
  for at, name in key_names {
    invariant intended.size == at

    // Each key so far was named, and each name so far has its key.
    invariant every key in intended {
      any done in 0..at { roster.is_named(key, key_names[done]) }
    }

    invariant every done in 0..at {
      any key in intended { roster.is_named(key, key_names[done]) }
    }

    key = roster.find(name) else fail Mistake.unknown_key(name)

    // The repeat is probably a slip for some other key, which would then be left out.
    if not intended.add(key) { fail Mistake.key_listed_twice(name) }
  }

  prove finds_keys(key_names, roster, intended)  // This is the list that `looks_up` asks for.
  Lock { name: lock_name, intended }
}

// A cut can only be open if there's a range to `fill` it from.
pub fn read_draft(text: Str, fill: Range?) -> Draft {
  // No line is skipped: apart from blanks and comments, each one is the pins, a key or a lock.
  claim if succeeds {
    count_entries(text.lines()) == 1 + result.keys.size + result.locks.size
  }

  // Each key has the cuts that its line gives, and each lock has the keys that its line names.
  claim if succeeds { grammar.adds_nothing(result, text.lines()) }

  // A line that's unreadable or incomplete is never let through.
  claim if succeeds {
    every line in text.lines() { grammar.is_covered(line, result) }
  }

  claim if succeeds {
    every line in text.lines() { grammar.is_legible(line) }
  }

  claim if succeeds { grammar.has_clear_names(result) }
  claim if succeeds and fill is none {
    every key in result.keys { not key.cuts.has(none) }
  }

  var problems = List<Problem>()
  lines = read_lines(text.lines(), edit problems)
  pins_lines = lines.filter(line => line.entry.kind == :pins)
  key_lines = lines.filter(line => line.entry.kind == :key)
  lock_lines = lines.filter(line => line.entry.kind == :lock)

  // This includes the keys whose cuts are unreadable, so that their locks aren't blamed as well.
  roster = Roster.of(key_lines.map(line => line.entry.name))
  pin_counts = parse_each(
    pins_lines,
    edit problems,
    line => entries.parse_pins(notes.value_of(line.entry, roster)),
  )
  key_values = key_lines.map(line => notes.value_of(line.entry, roster))
  notation = Notation.of(key_values, pin_counts.first(), fill)
  keys = parse_each(key_lines, edit problems, line => DraftKey {
    name: line.entry.name,
    line: line.number,
    cuts: notation.parse_cuts(notes.value_of(line.entry, roster)),
  })

  locks = parse_each(lock_lines, edit problems, line => {
    parse_lock(line.entry.name, notes.value_of(line.entry, roster), roster)
  })

  problems.sort_by(problem => problem.line else 0)
  if pins_lines.is_empty() {
    problems.push(Problem { line: none, mistake: :missing(:pins) })
  }

  if key_lines.is_empty() {
    problems.push(Problem { line: none, mistake: :missing(:key) })
  }

  if lock_lines.is_empty() {
    problems.push(Problem { line: none, mistake: :missing(:lock) })
  }

  if not problems.is_empty() { fail Unreadable { problems } }

  [pins] = pin_counts else panic("a missing or repeated pins line is a problem")
  proof kinds_add_up(lines)
  prove pins_lines.size == 1 and keys.size == key_lines.size and locks.size == lock_lines.size
  prove grammar.value_in(pins_lines[0].entry.rest).parse_digits(10) == pins
  prove keys_match(key_lines, keys)
  prove locks_match(lock_lines, roster, locks)
  prove roster.key_names == keys.map(key => key.name)
  prove grammar.gives_pins(text.lines()[pins_lines[0].number - 1], pins)
  proof keys_are_as_written(text.lines(), lines, keys)
  proof locks_are_as_written(text.lines(), lines, roster, keys, locks)
  proof names_are_clear(text.lines(), lines, Draft { pins, keys, locks })
  Draft { pins, keys, locks }
}

// Reads a schedule in which every cut is given.
pub fn read_schedule(text: Str) -> Schedule {
  // It's just what was read, so all of read_draft's claims hold for it.
  claim if succeeds {
    any read_draft(given, _) returned written { given == text and written.is_same_as(result) }
  }

  Draft { pins, keys, locks } = take read_draft(text, none)
  Schedule {
    pins,
    keys: keys.map(key => Key { name: key.name, cuts: key.bitting() else panic("no cut is open") }),
    locks,
  }
}
