// What counts as a name for a key or a lock, and when two names are the same.
import unicode

// Unicode classes these as letters or symbols, but each is drawn as an empty column or two.
const blank_glyphs: List<Char> = [
  '\u{115f}',   // Hangul's initial filler
  '\u{2800}',   // blank braille
  '\u{3164}',   // the Hangul filler
  '\u{ffa0}',   // the halfwidth Hangul filler
  '\u{13441}',  // the hieroglyphic full blank
  '\u{13442}',  // the hieroglyphic half blank
  '\u{1d159}',  // the null notehead
]

const khitan_filler = '\u{16fe4}'  // Unicode classes this as an accent.

// Whether the character looks like a space.
fn is_gap(char: Char) -> Bool { char.is_space() or blank_glyphs.has(char) }

// Whether the character leaves neither a mark nor a gap on a screen.
fn is_invisible(char: Char) -> Bool {
  if Int(char) < 0x80 { return false }  // This saves looking up most characters.
  if is_gap(char) { return false }

  unicode.is_default_ignorable(char) or unicode.category(char) == :format or char == khitan_filler
}

// Whether the report would show nothing for this name. An accent has no width, so it needs a
// letter.
pub fn is_blank(name: Str) -> Bool {
  name.chars.all(char => is_gap(char) or is_invisible(char) or unicode.char_width(char) == 0)
}

// Leaves one space between words, and none at the ends.
pub fn tidy(name: Str) -> Text { unicode.words(name).join(" ") }

// Two names are the same if their identities are equal. Names that differ only in what can't be
// seen have to be, or the report couldn't tell their keys or doors apart.
pub fn identity(name: Str) -> Text {
  // This is only for speed, since a large schedule may name keys a million times.
  if name.is_ascii() and name.bytes.all(byte => byte >= ' ') and not name.contains("  ") {
    return unicode.name_key(name)
  }

  seen = name.char_list().filter(char => not is_invisible(char))
  spaced = Text.from_chars(seen.map(char => if is_gap(char) { ' ' } else { char }))
  unicode.name_key(tidy(spaced))
}

// Like `identity`, but it also ignores any space before a `#`. So a slip in that space can't make
// the rest of a name pass for a note.
pub fn outline(name: Str) -> Text { identity(name).replace(" #", "#") }
