// Reads a key's cuts. They're either a run of single digits, as in 13542, or numbers with spaces
// between them.
import unicode
import ./draft { Range }
import ./grammar
import ./mistakes { Mistake }
import ./schedule { Depth, PinCount }

// All that reading one key's cuts depends on, from the rest of the schedule and the command line.
pub type Notation {
  // It's none if the schedule doesn't say, and then cuts aren't counted.
  pub readonly pins: PinCount?,
  pub readonly fill: Range?,
  cut_width: Size,  // This is the most digits that a cut has anywhere in the schedule.
}

// These two return none for a `?`, which is only a cut if there's a range to fill it from.
fn parse_digit(char: Char, fill: Range?) -> Depth? {
  if char == '?' and fill is not none { return none }

  depth: Depth = char.to_digit(10) else fail Mistake.bad_cut("{char}")
  depth
}

fn parse_depth(word: Str, fill: Range?) -> Depth? {
  if word == "?" and fill is not none { return none }

  depth: Depth = word.parse_digits(10) else fail Mistake.bad_cut(word)
  depth
}

// The most digits in any cut of a bitting that has a word for each pin. It's none for any other.
fn widest_cut(value: Str, pins: PinCount?, fill: Range?) -> Size? {
  words = unicode.words(value)
  if pins != words.size { return none }
  for word in words {
    _ = parse_depth(word, fill) catch _ { return none }
  }

  words.map(word => word.size).max()
}

// `values` has what each of the schedule's key lines gives.
pub fn Notation.of(values: [Str], pins: PinCount?, fill: Range?) -> Notation {
  claim result.pins == pins and result.fill == fill

  cut_width = values.filter_map(value => widest_cut(value, pins, fill)).max() else 1
  Notation { pins, fill, cut_width }
}

// Whether the word is two or more characters, each of which could be a cut.
fn Notation.could_be_run(self, word: Str) -> Bool {
  word.size > 1 and word.bytes.all(byte => byte.is_digit() or (byte == '?' and @fill is not none))
}

// This is the whole rule for when cuts need spaces between them. `is_run` says that the word is to
// be read as all of a key's cuts, and not as one.
fn Notation.check_spacing(self, word: Str, is_run: Bool) {
  // A `?` may become two digits, which no run could hold.
  if @fill is some(range) and range.high > 9 {
    if (is_run or word.has('?')) and @could_be_run(word) { fail Mistake.cuts_run_together }
  }

  // Where cuts can have two digits, 12 may be all that's left of 12 8.
  if is_run and @pins == word.size and word.size <= @cut_width and @could_be_run(word) {
    fail Mistake.unclear_cuts(word)
  }
}

pub fn Notation.parse_cuts(self, value: Str) -> List<Depth?> {
  claim if succeeds and @pins is some(count) {
    result.size == count and grammar.spells_cuts(value, result)
  }

  claim if succeeds and @fill is none {
    every cut in result { cut is not none }
  }

  words = unicode.words(value)
  if words.is_empty() { fail Mistake.no_cuts }

  cuts = if words.size == 1 and @pins != 1 {
    @check_spacing(words[0], is_run: true)
    words[0].char_list().map(digit => parse_digit(digit, @fill))
  } else {
    words.map(word => {
      @check_spacing(word, is_run: false)
      parse_depth(word, @fill)
    })
  }

  if @pins is some(count) and cuts.size != count { fail Mistake.wrong_cut_count(cuts.size, count) }
  cuts
}
