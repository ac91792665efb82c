// Reads a whole schedule, or says what's wrong with each line that it can't use.
part proofs/reader

import ./draft { Draft, DraftKey, Range }
import ./entries { Entry, Kind }
import ./grammar
import ./mistakes { Mistake }
import ./names
import ./notation { Notation }
import ./notes
import ./roster { Roster }
import ./schedule { Key, Lock, PinCount, Schedule }

// `line` is none if the mistake is that something is missing.
pub data Problem { line: Int?, mistake: Mistake }
pub data Unreadable { problems: List<Problem> }

data Line { number: Int, entry: Entry }

spec fn count_entries(text_lines: [Str]) -> Int {
  text_lines.count(line => not grammar.is_ignored(line))
}

// Returns the lines that hold entries, apart from any that repeats a name.
fn read_lines(text_lines: [Str], edit problems: List<Problem>) -> List<Line> {
  claim problems.size >= old problems.size
  claim if problems.size == old problems.size { result.size == count_entries(text_lines) }
  claim every line in result { line.is_in(text_lines) }
  claim has_no_repeats(result)
  claim if problems.size == old problems.size {
    every line in text_lines { grammar.is_legible(line) }
  }

  claim if problems.size == old problems.size {
    every index in 0..text_lines.size {
      grammar.is_ignored(text_lines[index]) or any line in result { line.number == index + 1 }
    }
  }

  var lines = List<Line>(), first_lines = Map<(Kind, Text), Int>()
  for index, line in text_lines {
    invariant every _, first_line in first_lines { first_line <= index }
    invariant every found in lines {
      grammar.identity_of(found.entry.name) is some(identity)
        and first_lines.has((found.entry.kind, identity))
    }

    invariant if problems.size == old problems.size {
      every done in 0..index {
        grammar.is_ignored(text_lines[done]) or any found in lines { found.number == done + 1 }
      }
    }

    number = index + 1
    entry = read_entry(line) catch mistake {
      problems.push(Problem { line: number, mistake })
      continue
    }

    if entry is some(found) {
      first_line = first_lines.get_or_insert((found.kind, names.identity(found.name)), number)
      if first_line == number {
        lines.push(Line { number, entry: found })
      } else {
        problems.push(Problem { line: number, mistake: :repeated(found.kind, first_line) })
      }
    }
  }

  lines
}

fn read_entry(line: Str) -> Entry? {
  claim if succeeds { grammar.is_legible(line) }
  claim if succeeds {
    if result is some(entry) { entry.is_on(line) } else { grammar.is_ignored(line) }
  }

  entries.check_characters(line)
  if entries.is_blank_or_comment(line) { none } else { entries.parse_entry(line) }
}

// A schedule's lines, sorted by kind. The roster includes the keys whose cuts are unreadable, so
// that their locks aren't blamed as well.
data Sheet { pins: List<Line>, keys: List<Line>, locks: List<Line>, roster: Roster }

fn Sheet.of(take lines: List<Line>) -> Sheet {
  claim result.is_for(old lines)

  var pins = List<Line>(), keys = List<Line>(), locks = List<Line>()
  for line in take lines {
    match line.entry.kind {
      :pins => pins.push(line)
      :key => keys.push(line)
      :lock => locks.push(line)
    }
  }

  roster = Roster.of(keys.map(line => line.entry.name))
  Sheet { pins, keys, locks, roster }
}

fn Sheet.missing_kinds(self) -> List<Problem> {
  var problems = List<Problem>()
  for (kind, count) in [(Kind.pins, @pins.size), (Kind.key, @keys.size), (Kind.lock, @locks.size)] {
    if count == 0 {
      problems.push(Problem { line: none, mistake: :missing(kind) })
    }
  }

  problems
}

fn Sheet.value_on(self, line: Line) -> Str { notes.value_of(line.entry, @roster) }

// Turns each line into either an item or a problem.
fn parse_each<T>(
  lines: [Line],
  edit problems: List<Problem>,
  parse: fn(Line) -> T fails Mistake,
) -> List<T> {
  claim result.size <= lines.size
  claim result.size + problems.size == lines.size + old problems.size
  claim if result.size == lines.size {
    every at in 0..lines.size {
      parse(lines[at]) returns item and identical(item, result[at])
    }
  }

  var items = List<T>()
  for line in lines {
    item = parse(line) catch mistake {
      problems.push(Problem { line: line.number, mistake })
      continue
    }

    items.push(item)
  }

  items
}

fn parse_lock(lock_name: Str, key_list: Str, roster: Roster) -> Lock {
  claim if succeeds {
    result.name == lock_name and looks_up(key_list, roster, result.intended)
  }

  var intended = Set<Size>()
  key_names = entries.parse_key_names(key_list)
  for at, name in key_names {
    invariant intended.size == at

    // Each key so far was named, and each name so far has its key.
    invariant every key in intended {
      any done in 0..at { roster.is_named(key, key_names[done]) }
    }

    invariant every done in 0..at {
      any key in intended { roster.is_named(key, key_names[done]) }
    }

    key = roster.find(name) else fail Mistake.unknown_key(name)

    // The repeat is probably a slip for some other key, which would then be left out.
    if not intended.add(key) { fail Mistake.key_listed_twice(name) }
  }

  prove finds_keys(key_names, roster, intended)  // This is the list that `looks_up` asks for.
  Lock { name: lock_name, intended }
}

fn Sheet.read_pins(self, edit problems: List<Problem>) -> List<PinCount> {
  proved require every line in @pins { line.entry.kind == :pins }
  claim problems.size >= old problems.size
  claim if problems.size == old problems.size { pins_match(@pins, result) }

  parse_each(@pins, edit problems, line => entries.parse_pins(@value_on(line)))
}

fn Sheet.read_keys(
  self,
  pins: PinCount?,
  fill: Range?,
  edit problems: List<Problem>,
) -> List<DraftKey> {
  proved require every line in @keys { line.entry.kind == :key }
  claim problems.size >= old problems.size
  claim if problems.size == old problems.size and pins is not none { keys_match(@keys, result) }
  claim if problems.size == old problems.size and fill is none {
    every key in result { not key.cuts.has(none) }
  }

  notation = Notation.of(@keys.map(line => @value_on(line)), pins, fill)
  parse_each(@keys, edit problems, line => DraftKey {
    name: line.entry.name,
    line: line.number,
    cuts: notation.parse_cuts(@value_on(line)),
  })
}

fn Sheet.read_locks(self, edit problems: List<Problem>) -> List<Lock> {
  proved require every line in @locks { line.entry.kind == :lock }
  claim problems.size >= old problems.size
  claim if problems.size == old problems.size { locks_match(@locks, @roster, result) }

  parse_each(@locks, edit problems, line => parse_lock(line.entry.name, @value_on(line), @roster))
}

// A cut can only be open if there's a range to `fill` it from.
pub fn read_draft(text: Str, fill: Range?) -> Draft {
  // No line is skipped: apart from blanks and comments, each one is the pins, a key or a lock.
  claim if succeeds {
    count_entries(text.lines()) == 1 + result.keys.size + result.locks.size
  }

  // Each key has the cuts that its line gives, and each lock has the keys that its line names.
  claim if succeeds { grammar.adds_nothing(result, text.lines()) }

  // A line that's unreadable or incomplete is never let through.
  claim if succeeds {
    every line in text.lines() { grammar.is_covered(line, result) }
  }

  claim if succeeds {
    every line in text.lines() { grammar.is_legible(line) }
  }

  claim if succeeds { grammar.has_clear_names(result) }
  claim if succeeds and fill is none {
    every key in result.keys { not key.cuts.has(none) }
  }

  var problems = List<Problem>()
  lines = read_lines(text.lines(), edit problems)
  spec unsorted = lines
  sheet = Sheet.of(lines)
  pin_counts = sheet.read_pins(edit problems)
  keys = sheet.read_keys(pin_counts.first(), fill, edit problems)
  locks = sheet.read_locks(edit problems)
  problems.sort_by(problem => problem.line else 0)
  problems.append(sheet.missing_kinds())
  if not problems.is_empty() { fail Unreadable { problems } }

  [pins] = pin_counts else panic("a missing or repeated pins line is a problem")
  draft = Draft { pins, keys, locks }
  proof draft_is_as_written(text.lines(), unsorted, sheet, draft)
  draft
}

// Reads a schedule in which every cut is given.
pub fn read_schedule(text: Str) -> Schedule {
  // It's just what was read, so all of read_draft's claims hold for it.
  claim if succeeds {
    any read_draft(given, _) returned written { given == text and written.is_same_as(result) }
  }

  draft = read_draft(text, none)
  form = draft.form()
  Draft { pins, keys, locks } = take draft
  Schedule {
    pins,
    keys: keys.map(key => Key { name: key.name, cuts: key.bitting() else panic("no cut is open") }),
    locks,
    form,
  }
}
