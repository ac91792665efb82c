// What a schedule's text says, for the reader's claims. Nothing here may call the parser.
import unicode
import ./names
import ./schedule { Depth, Key, Lock }

// Whether the line begins `KEYWORD NAME:`. Any run of spaces in a name counts as one.
pub spec fn has_head(line: Str, keyword: Str, name: Str) -> Bool {
  words = unicode.words(line.cut(':').0)
  line.has(':')
    and words.size > 0
    and words[0].lower_ascii() == keyword
    and words[1..].join(" ") == name
}

// All that follows the first colon.
pub spec fn value_of(line: Str) -> Str { unicode.trim(line.cut(':').1 else "") }

// Whether the value is these cuts, as a run of single digits or as one number to a word.
pub spec fn spells_cuts(value: Str, cuts: [Depth]) -> Bool {
  words = unicode.words(value)
  if words.size == 1 and cuts.size > 1 {
    digits = words[0].char_list()
    digits.size == cuts.size
      and every i in 0..cuts.size { cuts[i] <= 9 and Int(digits[i]) == 48 + cuts[i] }
  } else {
    words.size == cuts.size and every i in 0..cuts.size { words[i].parse_digits(10) == cuts[i] }
  }
}

// Whether the value is these names, with commas between them.
pub spec fn spells_names(value: Str, key_names: [Text]) -> Bool {
  parts = value.split(',').list()
  parts.size == key_names.size and every i in 0..parts.size { names.tidy(parts[i]) == key_names[i] }
}
