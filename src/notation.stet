// Reads a key's cuts.
import unicode
import ./draft { Range }
import ./grammar
import ./mistakes { Mistake }
import ./schedule { Depth, PinCount }

fn needs_spaces(fill: Range?) -> Bool { fill is some(range) and range.high > 9 }

// These two return none for a `?`, which is only a cut if there's a range to fill it from.
fn parse_digit(char: Char, fill: Range?) -> Depth? {
  if char == '?' and fill is not none { return none }

  depth: Depth = char.to_digit(10) else fail Mistake.bad_cut("{char}")
  depth
}

fn parse_depth(word: Str, fill: Range?) -> Depth? {
  if word == "?" and fill is not none { return none }
  if needs_spaces(fill) and word.has('?') and word.bytes.all(byte => byte is '0'..='9' | '?') {
    fail Mistake.cuts_run_together
  }

  depth: Depth = word.parse_digits(10) else fail Mistake.bad_cut(word)
  depth
}

// The most digits in any cut of a bitting that has a word for each pin. It's none for any other.
pub fn widest_cut(value: Str, pins: PinCount?, fill: Range?) -> Size? {
  words = unicode.words(value)
  if pins != words.size { return none }
  for word in words {
    _ = parse_depth(word, fill) catch _ { return none }
  }

  words.map(word => word.size).max()
}

// A bitting is either a run of single digits, as in 13542, or numbers with spaces between them.
// `pins` is none if the schedule doesn't say, and then the cuts can't be counted. `cut_width` is
// the most digits that a cut has anywhere in the schedule.
pub fn parse_cuts(
  value: Str,
  pins: PinCount?,
  cut_width: Size = 1,
  fill: Range? = none,
) -> List<Depth?> {
  claim if succeeds and pins is some(count) {
    result.size == count and grammar.spells_cuts(value, result)
  }

  claim if succeeds and fill is none {
    every cut in result { cut is not none }
  }

  words = unicode.words(value)
  if words.is_empty() { fail Mistake.no_cuts }

  cuts = if words.size == 1 and pins != 1 {
    words[0].char_list().map(digit => parse_digit(digit, fill))
  } else {
    words.map(word => parse_depth(word, fill))
  }

  is_run = words.size == 1 and cuts.size > 1
  if is_run and needs_spaces(fill) { fail Mistake.cuts_run_together }

  if pins is some(count) and cuts.size != count { fail Mistake.wrong_cut_count(cuts.size, count) }

  // Where cuts can have two digits, 12 may be all that's left of 12 8.
  if is_run and cuts.size <= cut_width { fail Mistake.unclear_cuts(words[0]) }
  cuts
}
