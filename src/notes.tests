test split_note {
  " 135"             => (" 135", "")
  " 135 #"           => (" 135 ", "#")
  " 135\t#a: 1, # b" => (" 135\t", "#a: 1, # b")
  " # to come"       => (" ", "# to come")
  "#2, A#1 ## b"     => ("#2, A#1 ", "## b")
  " 135\u{a0}#a"     => (" 135\u{a0}#a", "")
  ""                 => ("", "")
}
