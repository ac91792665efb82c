test "a name is blank if none of it can be seen" {
  expect is_blank(each("", " ", "\u{a0}", "\u{200b}", "\u{200b} \u{200d}", "\u{ad}", "\u{feff}"))
  expect is_blank(each("\u{3164}", "\u{2800}", "\u{1d159}", "\u{fff9}", "\u{fe0f}", "\u{301}"))
}

test "one visible character makes a name, in any script" {
  expect not is_blank(each("A", "7", "-", "\u{200b}A", "e\u{301}", "门", "🔑", "\u{2801}"))
}

test "case, spacing and invisible characters don't change a name" {
  expect identity("Büro 1") == identity(
    each(
      "BÜRO  1",
      "Bu\u{308}ro\u{a0}1",
      "Bü\u{ad}ro 1\u{200b}",
      "Büro \u{200b} 1",
      "Büro 1\u{16fe4}",
      "Bu\u{200d}\u{308}ro 1",
    )
  )
}

test "every character that leaves an empty column is a space in a name" {
  for code in 0..=0x10ffff {
    char = Char.of(u32(code)) else continue

    // The width tables give these a column, but they're only drawn at a line's end, or not at all.
    if char == '\u{ad}' or unicode.category(char) == :unassigned { continue }

    if unicode.char_width(char) > 0 and is_blank("{char}") {
      expect identity("A{char}1") == identity("A 1")
    }
  }
}

test "whatever can be seen tells names apart" {
  expect identity("Büro 1")
    != identity(each("Buro 1", "Büro1", "Büro 2", "Büro 1.", "Büro\u{200b}1"))
}

test "plain ASCII gets the identity that the slower way would give it" (bytes: List<u8>) {
  name = Text.from_chars(bytes.map(byte => Char(byte % 0x80)))
  expect identity(name) == identity("{name}\u{200b}")
}
