// Lemmas that tie a schedule to the lines that it was read from.
part of reader

spec fn Line.is_in(self, text_lines: [Str]) -> Bool {
  1 <= @number <= text_lines.size and @entry.is_on(text_lines[@number - 1])
}

spec fn has_no_repeats(lines: [Line]) -> Bool {
  every later in 0..lines.size {
    every earlier in 0..later {
      lines[earlier].entry.kind != lines[later].entry.kind
        or grammar.identity_of(lines[earlier].entry.name)
          != grammar.identity_of(lines[later].entry.name)
    }
  }
}

spec fn Sheet.is_for(self, lines: [Line]) -> Bool {
  @pins == lines.filter(line => line.entry.kind == :pins)
    and @keys == lines.filter(line => line.entry.kind == :key)
    and @locks == lines.filter(line => line.entry.kind == :lock)
    and @roster.key_names == @keys.map(line => line.entry.name)
}

spec fn finds_keys(listed: [Text], roster: Roster, intended: Set<Size>) -> Bool {
  listed.size == intended.size
    and (every key in intended {
      any name in listed { roster.is_named(key, name) }
    })
    and every name in listed {
      any key in intended { roster.is_named(key, name) }
    }
}

spec fn looks_up(value: Str, roster: Roster, intended: Set<Size>) -> Bool {
  any listed: List<Text> {
    grammar.spells_names(value, listed) and finds_keys(listed, roster, intended)
  }
}

proof fn lookup_finds_keys(value: Str, roster: Roster, intended: Set<Size>, keys: [DraftKey]) {
  require looks_up(value, roster, intended)
  require roster.key_names == keys.map(key => key.name)

  claim grammar.spells_keys(value, intended, keys)
}

proof fn kind_has_no_repeats(lines: [Line], kind: Kind) {
  require has_no_repeats(lines)
  claim has_no_repeats(lines.filter(line => line.entry.kind == kind))

  if lines.size > 0 { kind_has_no_repeats(lines[..lines.size - 1], kind) }
}

proof fn kinds_add_up(lines: [Line]) {
  claim lines.size
    == lines.filter(line => line.entry.kind == :pins).size
      + lines.filter(line => line.entry.kind == :key).size
      + lines.filter(line => line.entry.kind == :lock).size
}

spec fn pins_match(pins_lines: [Line], pin_counts: [PinCount]) -> Bool {
  pin_counts.size == pins_lines.size and every at in 0..pin_counts.size {
    grammar.value_in(pins_lines[at].entry.rest).parse_digits(10) == pin_counts[at]
  }
}

spec fn keys_match(key_lines: [Line], keys: [DraftKey]) -> Bool {
  keys.size == key_lines.size and every at in 0..keys.size {
    keys[at].name == key_lines[at].entry.name
      and keys[at].line == key_lines[at].number
      and grammar.spells_cuts(grammar.value_in(key_lines[at].entry.rest), keys[at].cuts)
  }
}

spec fn locks_match(lock_lines: [Line], roster: Roster, locks: [Lock]) -> Bool {
  locks.size == lock_lines.size and every at in 0..locks.size {
    locks[at].name == lock_lines[at].entry.name
      and looks_up(
        grammar.list_in(lock_lines[at].entry.rest, roster.key_names),
        roster,
        locks[at].intended,
      )
  }
}

proof fn keys_are_as_written(source: [Str], lines: [Line], keys: [DraftKey]) {
  spec key_lines = lines.filter(line => line.entry.kind == :key)

  require every line in lines { line.is_in(source) }
  require keys_match(key_lines, keys)

  claim every key in keys { grammar.is_on_its_line(key, source) }

  claim every line in lines {
    if line.entry.kind == :key {
      any key in keys { grammar.gives_key(source[line.number - 1], key) }
    }
  }
}

proof fn locks_are_as_written(
  source: [Str],
  lines: [Line],
  roster: Roster,
  keys: [DraftKey],
  locks: [Lock],
) {
  spec lock_lines = lines.filter(line => line.entry.kind == :lock)

  require every line in lines { line.is_in(source) }
  require locks_match(lock_lines, roster, locks)
  require roster.key_names == keys.map(key => key.name)

  claim every lock in locks {
    any line in source { grammar.gives_lock(line, lock, keys) }
  }

  claim every line in lines {
    if line.entry.kind == :lock {
      any lock in locks { grammar.gives_lock(source[line.number - 1], lock, keys) }
    }
  }

  prove every at in 0..locks.size {
    grammar.gives_lock(source[lock_lines[at].number - 1], locks[at], keys)
  } by {
    lookup_finds_keys(
      grammar.list_in(lock_lines[at].entry.rest, roster.key_names),
      roster,
      locks[at].intended,
      keys,
    )
  }
}

proof fn names_are_clear(source: [Str], lines: [Line], schedule: Draft) {
  spec key_lines = lines.filter(line => line.entry.kind == :key)
  spec lock_lines = lines.filter(line => line.entry.kind == :lock)

  require has_no_repeats(lines), every line in lines { line.is_in(source) }
  require schedule.keys.size == key_lines.size, schedule.locks.size == lock_lines.size
  require every at, key in schedule.keys { key.name == key_lines[at].entry.name }
  require every at, lock in schedule.locks { lock.name == lock_lines[at].entry.name }

  claim grammar.has_clear_names(schedule)

  // Names only have to differ within a kind.
  kind_has_no_repeats(lines, :key)
  kind_has_no_repeats(lines, :lock)
}

// If each kind of line was read without a problem, the draft is just what the text says.
proof fn draft_is_as_written(source: [Str], lines: [Line], sheet: Sheet, draft: Draft) {
  require sheet.is_for(lines), has_no_repeats(lines), every line in lines { line.is_in(source) }
  require every index in 0..source.size {
    grammar.is_ignored(source[index]) or any line in lines { line.number == index + 1 }
  }

  require pins_match(sheet.pins, [draft.pins]), keys_match(sheet.keys, draft.keys)
  require locks_match(sheet.locks, sheet.roster, draft.locks)

  claim lines.size == 1 + draft.keys.size + draft.locks.size
  claim grammar.adds_nothing(draft, source)
  claim every line in source { grammar.is_covered(line, draft) }
  claim grammar.has_clear_names(draft)

  kinds_add_up(lines)
  prove grammar.gives_pins(source[sheet.pins[0].number - 1], draft.pins)
  keys_are_as_written(source, lines, draft.keys)
  locks_are_as_written(source, lines, sheet.roster, draft.keys, draft.locks)
  names_are_clear(source, lines, draft)
}
