// Writes the chosen depths into the schedule's own text, so that every other byte stays.
import ./draft { Bittings, Draft, DraftKey }
import ./grammar
import ./notes
import ./schedule { Depth }

// The bitting's depths at the pins where the key's cut is open.
pub spec fn open_depths(key: DraftKey, bitting: [Depth]) -> [Depth] {
  range_list(0, min(key.cuts.size, bitting.size))
    .filter(pin => key.cuts.get(pin) == some(none))
    .map(pin => bitting.get(pin) else 0)
}

// The pieces, with one of the depths between each two.
spec fn interleaved(pieces: [List<u8>], depths: [Depth]) -> [u8] {
  require pieces.size > depths.size

  last = depths.last() else return pieces[0]
  interleaved(pieces, depths[..depths.size - 1]) + signed_decimal(last) + pieces[depths.size]
}

// Whether `filled` is the line with the depths in place of the `?` marks between its first
// colon and any note.
spec fn fills_line(filled: [u8], line: [u8], depths: [Depth]) -> Bool {
  (head, some(rest)) = line.cut(':') else return false
  pieces = rest[..grammar.note_start(rest)].parts('?')
  note = rest[grammar.note_start(rest)..]
  pieces.size == depths.size + 1 and filled == head + [':'] + interleaved(pieces, depths) + note
}

// Whether each line is unchanged, or is a key's own line with just its `?` cuts filled.
pub spec fn only_fills(
  filled: [Text],
  lines: [List<u8>],
  draft: Draft,
  bittings: Bittings,
) -> Bool {
  filled.size == lines.size and bittings.size == draft.keys.size and every at in 0..lines.size {
    filled[at] == lines[at] or any index, key in draft.keys {
      key.line == at + 1
        and bittings[index] is some(bitting)
        and fills_line(filled[at], lines[at], open_depths(key, bitting))
    }
  }
}

// The depths that the bitting gives to the key's open cuts.
fn chosen_depths(key: DraftKey, bitting: [Depth]) -> List<Depth> {
  require bitting.size == key.cuts.size
  claim result == open_depths(key, bitting)

  var depths = List<Depth>()
  for pin, cut in key.cuts {
    if cut is none { depths.push(bitting[pin]) }
  }

  depths
}

// A name has no colon, so each `?` between a key's first colon and its note is an open cut.
fn filled_line(line: Str, depths: [Depth]) -> Text {
  claim fills_line(result, line, depths)

  (head, some(rest)) = line.cut(':') else panic("a key's line has a colon")
  (value, note) = notes.split_note(rest, none)
  pieces = value.split('?').list()
  if pieces.size != depths.size + 1 { panic("a key's line has a ? for each open cut") }

  var filled = "{head}:{pieces[0]}"
  for at, depth in depths {
    invariant filled == head.bytes + [':'] + interleaved(value.bytes.parts('?'), depths[..at])

    filled.add("{depth}{pieces[at + 1]}")
  }

  filled + note
}

// `draft` has to be what was read from `text`.
pub fn filled_text(text: Str, draft: Draft, bittings: Bittings) -> Text {
  require bittings.size == draft.keys.size
  claim any filled: List<Text> {
    result == filled.join("\n") and only_fills(filled, text.bytes.parts('\n'), draft, bittings)
  }

  // This isn't `lines()`, which would drop carriage returns and a byte order mark.
  lines = text.split('\n').list()
  var filled: List<Text> = lines.map(line => Text(line))
  for index, key in draft.keys {
    invariant only_fills(filled, text.bytes.parts('\n'), draft, bittings)

    if bittings[index] is some(bitting) {
      filled[key.line - 1] = filled_line(lines[key.line - 1], chosen_depths(key, bitting))
    }
  }

  filled.join("\n")
}
