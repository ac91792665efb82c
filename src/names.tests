test "a name is blank if none of it can be seen" {
  expect is_blank(each("", " ", "\u{a0}", "\u{200b}", "\u{200b} \u{200d}", "\u{ad}", "\u{feff}"))
  expect is_blank(each("\u{3164}", "\u{2800}", "\u{1d159}", "\u{fff9}", "\u{fe0f}", "\u{301}"))
}

test "one visible character makes a name, in any script" {
  expect not is_blank(each("A", "7", "-", "\u{200b}A", "e\u{301}", "门", "🔑", "\u{2801}"))
}
