import ./draft { Range }
import ./reader

fn rewritten(text: Str, bittings: Bittings) -> Text {
  filled_text(text, reader.read_draft(text, Range { low: 0, high: 9 }), bittings)
}

test "only open cuts change, however the text is spaced and its lines end" {
  start = each("", "\u{feff}", "# key X: ???\r\n\n")
  end = each("", "\n", "\r\n", "\n\n# why?")
  rest = "\r\nlock Door?: A?, B\npins: 3{end}"
  expect rewritten("{start}KEY A? :\t?\u{a0} 03 ? \r\nkey B:?2?{rest}", [[10, 3, 0], [1, 2, 4]])
    == "{start}KEY A? :\t10\u{a0} 03 0 \r\nkey B:124{rest}"
}

test "a ? in a note isn't a cut" {
  note = each(" #?", "\t# lost? ask: ?? # ?\r")
  expect rewritten("pins: 2{note}\nkey A #?: 1?{note}\nkey B: 35{note}\nlock D: B", [
    [1, 3],
    [3, 5],
  ]) == "pins: 2{note}\nkey A #?: 13{note}\nkey B: 35{note}\nlock D: B"
}

test "a key with no bitting stays open" {
  expect rewritten("pins: 2\nlock D: A\nkey A: 1?\nkey B: 35\nkey C: ??", [none, [3, 5], [7, 9]])
    == "pins: 2\nlock D: A\nkey A: 1?\nkey B: 35\nkey C: 79"
}
