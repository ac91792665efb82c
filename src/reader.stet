// Reads a whole schedule, or says what's wrong with each line that it can't use.
import ./entries { Entry, Kind, Mistake }
import ./names
import ./schedule { Key, Lock, PinCount, Schedule }

// `line` is none if the mistake is that something is missing.
pub data Problem { line: Int?, mistake: Mistake }
pub data Unreadable { problems: List<Problem> }

data Line { number: Int, entry: Entry }

spec fn count_entries(text_lines: [Str]) -> Int {
  text_lines.count(line => not entries.is_blank_or_comment(line))
}

// Returns the lines that hold entries, apart from any that repeats a name.
fn read_lines(text_lines: [Str], edit problems: List<Problem>) -> List<Line> {
  claim problems.size >= old problems.size
  claim if problems.size == old problems.size { result.size == count_entries(text_lines) }

  var lines = List<Line>(), first_lines = Map<(Kind, Text), Int>()
  for index, line in text_lines {
    number = index + 1
    entry = read_entry(line) catch mistake {
      problems.push(Problem { line: number, mistake })
      continue
    }

    if entry is some(found) {
      first_line = first_lines.get_or_insert((found.kind, names.identity(found.name)), number)
      if first_line == number {
        lines.push(Line { number, entry: found })
      } else {
        problems.push(Problem { line: number, mistake: :repeated(found.kind, first_line) })
      }
    }
  }

  lines
}

fn read_entry(line: Str) -> Entry? {
  entries.check_characters(line)
  if entries.is_blank_or_comment(line) { none } else { entries.parse_entry(line) }
}

// Turns each line into either an item or a problem.
fn parse_each<T>(
  lines: [Line],
  edit problems: List<Problem>,
  parse: fn(Entry) -> T fails Mistake,
) -> List<T> {
  claim result.size <= lines.size
  claim result.size + problems.size == lines.size + old problems.size

  var items = List<T>()
  for line in lines {
    item = parse(line.entry) catch mistake {
      problems.push(Problem { line: line.number, mistake })
      continue
    }

    items.push(item)
  }

  items
}

fn parse_lock(entry: Entry, key_indexes: Map<Text, Size>) -> Lock {
  var intended = Set<Size>()
  for name in entries.parse_key_names(entry.value) {
    key = key_indexes.get(names.identity(name)) else fail Mistake.unknown_key(name)

    // The repeat is probably a slip for some other key, which would then be left out.
    if not intended.add(key) { fail Mistake.key_listed_twice(name) }
  }

  Lock { name: entry.name, intended }
}

// This includes the keys whose cuts are unreadable, so that their locks aren't blamed as well.
fn index_by_name(key_lines: [Line]) -> Map<Text, Size> {
  var indexes = Map<Text, Size>()
  for index, line in key_lines { indexes[names.identity(line.entry.name)] = index }
  indexes
}

pub fn read_schedule(text: Str) -> Schedule {
  // No line is skipped: apart from blanks and comments, each one is the pins, a key or a lock.
  claim if succeeds {
    count_entries(text.lines()) == 1 + result.keys.size + result.locks.size
  }

  var problems = List<Problem>()
  lines = read_lines(text.lines(), edit problems)
  pins_lines = lines.filter(line => line.entry.kind == :pins)
  key_lines = lines.filter(line => line.entry.kind == :key)
  lock_lines = lines.filter(line => line.entry.kind == :lock)

  pin_counts = parse_each(pins_lines, edit problems, entry => entries.parse_pins(entry.value))
  keys = parse_each(key_lines, edit problems, entry => Key {
    name: entry.name,
    cuts: entries.parse_cuts(entry.value, pin_counts.first()),
  })

  key_indexes = index_by_name(key_lines)
  locks = parse_each(lock_lines, edit problems, entry => parse_lock(entry, key_indexes))

  problems.sort_by(problem => problem.line else 0)
  if pins_lines.is_empty() {
    problems.push(Problem { line: none, mistake: :missing(:pins) })
  }

  if key_lines.is_empty() {
    problems.push(Problem { line: none, mistake: :missing(:key) })
  }

  if lock_lines.is_empty() {
    problems.push(Problem { line: none, mistake: :missing(:lock) })
  }

  if not problems.is_empty() { fail Unreadable { problems } }

  [pins] = pin_counts else panic("a missing or repeated pins line is a problem")
  Schedule { pins, keys, locks }
}
