test split_note {
  " 135", none             => (" 135", "")
  " 135 #", none           => (" 135 ", "#")
  " 135\t#a: 1, # b", none => (" 135\t", "#a: 1, # b")
  " # to come", none       => (" ", "# to come")
  "#2, A#1 ## b", none     => ("#2, A#1 ", "## b")
  " 135\u{a0}#a", none     => (" 135\u{a0}#a", "")
  "", none                 => ("", "")
}

test "a key's name only keeps a # from starting a note in a lock's line" {
  roster = Roster.of(["1 #4"])
  (line, value) = each(("pins: 1 #4", "1"), ("key A: 1 #4", "1"), ("lock A: 1 #4 #5", "1 #4"))
  expect value_of(entries.parse_entry(line), roster) == value
}
