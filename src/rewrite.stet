// Writes the chosen depths into the schedule's own text, so that every other byte stays.
import ./draft { Bittings, Draft, DraftKey }
import ./schedule { Depth }

// The depths that the bitting gives to the key's open cuts.
fn chosen_depths(key: DraftKey, bitting: [Depth]) -> List<Depth> {
  var depths = List<Depth>()
  for pin, cut in key.cuts {
    if cut is none { depths.push(bitting[pin]) }
  }

  depths
}

// A name has no colon, so each `?` after the first colon of a key's line is one of its open cuts.
fn filled_line(line: Str, depths: [Depth]) -> Text {
  (head, some(value)) = line.cut(':') else panic("a key's line has a colon")
  pieces = value.split('?').list()
  if pieces.size != depths.size + 1 { panic("a key's line has a ? for each open cut") }

  var filled = "{head}:{pieces[0]}"
  for at, depth in depths { filled.add("{depth}{pieces[at + 1]}") }
  filled
}

// `draft` has to be what was read from `text`.
pub fn filled_text(text: Str, draft: Draft, bittings: Bittings) -> Text {
  // This isn't `lines()`, which would drop carriage returns and a byte order mark.
  var lines: List<Text> = text.split('\n').map(line => Text(line))
  for index, key in draft.keys {
    if bittings[index] is some(bitting) {
      lines[key.line - 1] = filled_line(lines[key.line - 1], chosen_depths(key, bitting))
    }
  }

  lines.join("\n")
}
