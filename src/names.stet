// What counts as a name for a key or a lock.
import unicode

// Unicode classes these two as symbols, but they're drawn as blanks.
const blank_braille = '\u{2800}'
const blank_notehead = '\u{1d159}'

// Whether the character leaves no mark on a screen, though it isn't a space.
fn is_invisible(char: Char) -> Bool {
  unicode.is_default_ignorable(char)
    or unicode.category(char) == :format
    or char == blank_braille
    or char == blank_notehead
}

// Whether the report would show nothing for this name. An accent has no width, so it needs a
// letter.
pub fn is_blank(name: Str) -> Bool {
  name.chars.all(char => char.is_space() or is_invisible(char) or unicode.char_width(char) == 0)
}
