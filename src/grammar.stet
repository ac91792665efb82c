// What a schedule's text says, for the reader's claims. Nothing here may call the parser.
import unicode
import ./draft { Draft, DraftKey }
import ./names
import ./schedule { Depth, Lock }

// A proof's text can be too long for real code to handle, and then these three give none.
spec fn words_of(text: Str) -> List<Str>? {
  if text.size <= Size.max_items() and unicode.words(text) returns _ {
    unicode.words(text)
  } else {
    none
  }
}

pub spec fn identity_of(name: Str) -> Text? {
  if name.size <= Size.max_items() and names.identity(name) returns _ {
    names.identity(name)
  } else {
    none
  }
}

pub spec fn outline_of(name: Str) -> Text? {
  if name.size <= Size.max_items() and names.outline(name) returns _ {
    names.outline(name)
  } else {
    none
  }
}

// Whether a `#` stands alone in what comes before a line's first colon, as at the start of a note.
pub spec fn has_lone_mark(head: [u8]) -> Bool {
  any at in 0..head.size {
    is_note_mark(head, at) and (at + 1 == head.size or head[at + 1] is ' ' | '\t')
  }
}

// Whether the line begins `KEYWORD NAME:`, with a colon that isn't a note's. Any run of spaces in a
// name counts as one.
pub spec fn has_head(line: Str, keyword: Str, name: Str) -> Bool {
  line.has(':')
    and not has_lone_mark(line.cut(':').0)
    and words_of(line.cut(':').0) is some(words)
    and words.size > 0
    and words[0].lower_ascii() == keyword
    and words[1..].join(" ") == name
}

// Whether there's a `#` here, with a space or a tab just before it.
pub spec fn is_note_mark(rest: [u8], at: Int) -> Bool {
  1 <= at < rest.size and rest[at] == '#' and rest[at - 1] is ' ' | '\t'
}

// Where the note starts in `rest`, which is all that follows the first colon of a pins or key line.
// That's at its end if there's no note.
pub spec fn note_start(rest: [u8]) -> Int {
  range_list(0, rest.size).find_where(at => is_note_mark(rest, at)) else rest.size
}

proof fn note_starts_at_first_mark(rest: [u8]) {
  claim note_start(rest) == rest.size or is_note_mark(rest, note_start(rest))
  claim every at in 0..note_start(rest) { not is_note_mark(rest, at) }
}

pub spec fn rest_of(line: Str) -> Str { line.cut(':').1 else "" }

// What comes before any note, without the spaces at its ends.
pub spec fn value_in(rest: Str) -> Str {
  if rest.size <= Size.max_items() { unicode.trim(rest[..note_start(rest)]) } else { "" }
}

pub spec fn value_of(line: Str) -> Str { value_in(rest_of(line)) }

// Nothing in a note is ever taken for a cut or the number of pins: whatever follows a space or a
// tab and a `#`, the line has the head and the value that it had without them.
pub proof fn note_changes_nothing(line: Str, note: Str, noted: Str) {
  require line.has(':'), line[line.size - 1] is ' ' | '\t'
  require noted == line.bytes + ['#'] + note.bytes, noted.size <= Size.max_items()
  claim noted.cut(':').0 == line.cut(':').0
  claim value_of(noted) == value_of(line)

  spec rest = rest_of(line)
  spec noted_rest = rest_of(noted)
  prove noted_rest == rest.bytes + ['#'] + note.bytes

  // Both have the same marks until `rest` ends, and the added `#` is a mark just there.
  prove rest.size > 0 and is_note_mark(noted_rest, rest.size)
  note_starts_at_first_mark(rest)
  note_starts_at_first_mark(noted_rest)
}

pub spec fn begins_a_name(text: Str, key_names: [Text]) -> Bool {
  outline_of(text) is some(start)
    and any name in key_names { outline_of(name) is some(whole) and whole.starts_with(start) }
}

// What follows the last comma, or all of the list if it has none.
pub spec fn last_item(list: Str) -> Str { list.cut_last(',').1 else list }

// In a lock's line, a mark is part of a name if some key's name begins with the text up to it.
pub spec fn ends_list(rest: Str, at: Int, key_names: [Text]) -> Bool {
  is_note_mark(rest, at) and not begins_a_name(last_item(rest[..at + 1]), key_names)
}

// Like `note_start`, for a lock's line.
pub spec fn list_end(rest: Str, key_names: [Text]) -> Int {
  claim result == rest.size or ends_list(rest, result, key_names)
  claim every at in 0..result { not ends_list(rest, at, key_names) }

  range_list(0, rest.size).find_where(at => ends_list(rest, at, key_names)) else rest.size
}

// Like `value_in`, for a lock's line.
pub spec fn list_in(rest: Str, key_names: [Text]) -> Str {
  if rest.size <= Size.max_items() { unicode.trim(rest[..list_end(rest, key_names)]) } else { "" }
}

// Nothing in a note is ever taken for a lock's key: whatever follows a space or a tab and a `#`
// that's no part of a key's name, the lock has the list that it had without them.
pub proof fn note_lists_nothing(rest: Str, note: Str, noted: Str, key_names: [Text]) {
  require noted == rest.bytes + ['#'] + note.bytes, noted.size <= Size.max_items()
  require ends_list(noted, rest.size, key_names)
  claim list_in(noted, key_names) == list_in(rest, key_names)

  prove every at in 0..rest.size {
    ends_list(noted, at, key_names) == ends_list(rest, at, key_names)
  } by {
    prove noted.bytes[..at + 1] == rest.bytes[..at + 1]
  }
}

// Whether the value is these cuts, as a run of single digits or as one number to a word. An
// open cut is a `?`.
pub spec fn spells_cuts(value: Str, cuts: [Depth?]) -> Bool {
  words = words_of(value) else return false
  if words.size == 1 and cuts.size > 1 {
    digits = utf8_chars(words[0])
    digits.size == cuts.size and every i in 0..cuts.size {
      if cuts[i] is some(depth) {
        depth <= 9 and digits[i] == '0' + depth
      } else {
        digits[i] == '?'
      }
    }
  } else {
    words.size == cuts.size and every i in 0..cuts.size {
      if cuts[i] is some(depth) { words[i].parse_digits(10) == depth } else { words[i] == "?" }
    }
  }
}

// Whether the value is these names, with commas between them.
pub spec fn spells_names(value: Str, key_names: [Text]) -> Bool {
  parts = value.split(',').remaining()
  parts.size == key_names.size and every i in 0..parts.size {
    words_of(parts[i]) is some(words) and words.join(" ") == key_names[i]
  }
}

// Whether the value names just the `intended` keys out of `keys`, and each of them once.
pub spec fn spells_keys(value: Str, intended: Set<Size>, keys: [DraftKey]) -> Bool {
  any listed: List<Text> {
    spells_names(value, listed) and picks_keys(listed, intended, keys)
  }
}

spec fn is_named(key: DraftKey, name: Text) -> Bool {
  identity_of(name) is some(identity) and identity_of(key.name) == identity
}

spec fn picks_keys(listed: [Text], intended: Set<Size>, keys: [DraftKey]) -> Bool {
  listed.size == intended.size
    and (every key in intended {
      key < keys.size and any name in listed { is_named(keys[key], name) }
    })
    and every name in listed {
      any key in intended { is_named(keys[key], name) }
    }
}

// Whether the character isn't a damaged byte, or a control character other than a tab.
pub spec fn is_legible_char(char: Char) -> Bool {
  char != '\u{fffd}' and (char == '\t' or not char.is_unsafe_to_print())
}

pub spec fn is_legible(line: Str) -> Bool {
  every char in line.chars.remaining() { is_legible_char(char) }
}

// Whether the line is a blank or a comment.
pub spec fn is_ignored(line: Str) -> Bool {
  line.size <= Size.max_items() and (unicode.trim(line).size == 0 or unicode.trim(line)[0] == '#')
}

pub spec fn gives_pins(line: Str, pins: Int) -> Bool {
  has_head(line, "pins", "") and value_of(line).parse_digits(10) == pins
}

pub spec fn gives_key(line: Str, key: DraftKey) -> Bool {
  has_head(line, "key", key.name) and spells_cuts(value_of(line), key.cuts)
}

pub spec fn gives_lock(line: Str, lock: Lock, keys: [DraftKey]) -> Bool {
  has_head(line, "lock", lock.name)
    and spells_keys(list_in(rest_of(line), keys.map(key => key.name)), lock.intended, keys)
}

pub spec fn is_on_its_line(key: DraftKey, lines: [Str]) -> Bool {
  1 <= key.line <= lines.size and gives_key(lines[key.line - 1], key)
}

// Whether all of the schedule comes from the lines.
pub spec fn adds_nothing(schedule: Draft, lines: [Str]) -> Bool {
  (any line in lines { gives_pins(line, schedule.pins) })
    and (every key in schedule.keys { is_on_its_line(key, lines) })
    and every lock in schedule.locks {
      any line in lines { gives_lock(line, lock, schedule.keys) }
    }
}

// Whether the line is a blank, a comment, or a complete entry that's in the schedule.
pub spec fn is_covered(line: Str, schedule: Draft) -> Bool {
  is_ignored(line)
    or gives_pins(line, schedule.pins)
    or (any key in schedule.keys { gives_key(line, key) })
    or any lock in schedule.locks { gives_lock(line, lock, schedule.keys) }
}

// Whether each key and lock has a name that can be seen, and that no other of its kind has.
pub spec fn has_clear_names(schedule: Draft) -> Bool {
  (every at, key in schedule.keys {
    not names.is_blank(key.name) and every other in 0..at {
      identity_of(schedule.keys[other].name) != identity_of(key.name)
    }
  })
    and every at, lock in schedule.locks {
      not names.is_blank(lock.name) and every other in 0..at {
        identity_of(schedule.locks[other].name) != identity_of(lock.name)
      }
    }
}
