// What counts as a name for a key or a lock, and when two names are the same.
import unicode

// Unicode classes these two as symbols, but they're drawn as blanks.
const blank_braille = '\u{2800}'
const blank_notehead = '\u{1d159}'

// Whether the character leaves no mark on a screen, though it isn't a space.
fn is_invisible(char: Char) -> Bool {
  if Int(char) < 0x80 { return false }  // This saves looking up most characters.

  unicode.is_default_ignorable(char)
    or unicode.category(char) == :format
    or char == blank_braille
    or char == blank_notehead
}

// Whether the report would show nothing for this name. An accent has no width, so it needs a
// letter.
pub fn is_blank(name: Str) -> Bool {
  name.chars.all(char => char.is_space() or is_invisible(char) or unicode.char_width(char) == 0)
}

// Leaves one space between words, and none at the ends.
pub fn tidy(name: Str) -> Text { unicode.words(name).join(" ") }

// Two names are the same if their identities are equal. Names that differ only in what can't be
// seen have to be, or the report couldn't tell their keys or doors apart.
pub fn identity(name: Str) -> Text {
  // This is only for speed, since a large schedule may name keys a million times.
  if name.is_ascii() and name.bytes.all(byte => byte >= ' ') and not name.contains("  ") {
    return unicode.name_key(name)
  }

  seen = Text.from_chars(name.char_list().filter(char => not is_invisible(char)))
  unicode.name_key(tidy(seen))
}
