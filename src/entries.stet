// Reads a single line of a schedule, without regard to the others.
import unicode
import ./draft { Range }
import ./grammar
import ./names
import ./roster { Roster }
import ./schedule { Depth, PinCount }

pub type Kind = pins | key | lock

// A line such as `key Master: 13542`. Only `pins` has no name. `rest` is all that follows the
// first colon, including any note.
pub data Entry { kind: Kind, name: Text, rest: Text }

// Whether the entry is what this line says.
pub spec fn Entry.is_on(self, line: Str) -> Bool {
  grammar.has_head(line, @kind.name, @name)
    and @rest == grammar.rest_of(line)
    and if @kind == :pins { @name == "" } else { not names.is_blank(@name) }
}

// Why an entry, or the whole schedule, can't be checked.
pub type Mistake =
  | not_utf8
  | control_character
  | not_an_entry
  | colon_in_note
  | no_name(Kind)
  | comma_in_key_name
  | bad_pin_count
  | no_cuts
  | bad_cut(Text)
  | wrong_cut_count(found: Size, pins: PinCount)
  | unclear_cuts(Text)
  | cuts_run_together
  | no_intended_keys
  | blank_in_key_list
  | unknown_key(Text)
  | key_listed_twice(Text)
  | repeated(Kind, first_line: Int)
  | missing(Kind)

pub fn Mistake.message(self) -> Text {
  match self {
    :not_utf8 => "this line isn't UTF-8 text"
    :control_character => "this line has a control character"
    :not_an_entry => `expected "pins: COUNT", "key NAME: CUTS" or "lock NAME: KEY, KEY"`
    :colon_in_note => "a colon may be missing, since a note seems to start before the first one"
    :no_name(kind) => "this {kind} has no name"
    :comma_in_key_name => "a key's name can't have a comma"
    :bad_pin_count => "the number of pins has to be a whole number, 1 or more"
    :no_cuts => "this key has no cuts"
    :bad_cut(cut) => "can't read \"{cut}\" as a depth"
    :wrong_cut_count(found, pins) => "this key has {found.with_noun("cut", "cuts")}, but the locks have {pins.with_noun("pin", "pins")}"
    :unclear_cuts(digits) =>
      "\"{digits}\" could be one cut in this schedule, so put spaces between the cuts"
    :cuts_run_together => "--fill may choose a depth over 9, so put spaces between the cuts"
    :no_intended_keys => "this lock has no keys"
    :blank_in_key_list => "a key's name is missing beside a comma"
    :unknown_key(name) => "there's no key named \"{name}\""
    :key_listed_twice(name) => "this lock lists the key \"{name}\" twice"
    :repeated(:pins, first_line) => "line {first_line} already gives the number of pins"
    :repeated(kind, first_line) => "line {first_line} already has a {kind} with this name"
    :missing(kind) => "the schedule has no \"{kind}\" line"
  }
}

pub fn is_blank_or_comment(line: Str) -> Bool {
  claim result == grammar.is_ignored(line)

  text = unicode.trim(line)
  text.is_empty() or text.starts_with("#")
}

// This applies to comments and notes too, where a stray line break of another kind could hide an
// entry. Bytes that weren't UTF-8 have been replaced by U+FFFD.
pub fn check_characters(line: Str) {
  claim succeeds == grammar.is_legible(line)

  spec chars = line.chars.remaining()
  spec var done = 0
  for char in line.chars {
    invariant 0 <= done <= chars.size and _rest.chars.remaining() == chars[done..]
    invariant every at in 0..done { grammar.is_legible_char(chars[at]) }

    spec done += 1
    if char == '\u{fffd}' { fail Mistake.not_utf8 }
    if char != '\t' and char.is_unsafe_to_print() { fail Mistake.control_character }
  }
}

fn is_note_mark(text: Str, at: Size) -> Bool {
  require at < text.size

  text[at] == '#' and at > 0 and text[at - 1] is ' ' | '\t'
}

// Splits what follows the first colon of a pins or key line into its value and its note, which is
// empty if there's none. No note starts before the colon, since names such as "Room #4" are common.
pub fn split_note(rest: Str) -> (Str, Str) {
  claim result.0 == rest[..grammar.note_start(rest)]
  claim result.1 == rest[grammar.note_start(rest)..]

  for at in 0..rest.size {
    if is_note_mark(rest, at) { return (rest[..at], rest[at..]) }
  }

  (rest, "")
}

// What a pins or key line gives, without its note.
pub fn Entry.value(self) -> Str {
  claim result == grammar.value_in(@rest)

  unicode.trim(split_note(@rest).0)
}

// A `#` that may be part of a key's name starts no note, or "Apt #4" would be taken for "Apt".
fn ends_list(rest: Str, at: Size, roster: Roster) -> Bool {
  require at < rest.size
  claim result == grammar.ends_list(rest, at, roster.key_names)

  if not is_note_mark(rest, at) { return false }

  listed = rest[..at + 1]
  not roster.has_name_beginning(listed.cut_last(',').1 else listed)
}

fn list_end(rest: Str, roster: Roster) -> Size {
  claim result == grammar.list_end(rest, roster.key_names)

  for at in 0..rest.size {
    if ends_list(rest, at, roster) { return at }
  }

  rest.size
}

// What a lock's line gives, without its note.
pub fn Entry.key_list(self, roster: Roster) -> Str {
  claim result == grammar.list_in(@rest, roster.key_names)

  unicode.trim(@rest[..list_end(@rest, roster)])
}

// A name may have a `#`, as "Room #4" does. One that stands alone is far likelier to start a note.
fn has_lone_mark(head: Str) -> Bool {
  claim result == grammar.has_lone_mark(head)

  for at in 0..head.size {
    if is_note_mark(head, at) and head.get(at + 1) is none | some(' ' | '\t') { return true }
  }

  false
}

pub fn parse_entry(line: Str) -> Entry {
  claim if succeeds { result.is_on(line) }

  (head, some(rest)) = line.cut(':') else fail Mistake.not_an_entry
  words = unicode.words(head)
  keyword = words.first() else fail Mistake.not_an_entry
  kind = Kind.from_name(keyword.lower_ascii()) else fail Mistake.not_an_entry
  if has_lone_mark(head) { fail Mistake.colon_in_note }

  name = words[1..].join(" ")
  if kind == :pins and not name.is_empty() { fail Mistake.not_an_entry }
  if kind != :pins and names.is_blank(name) { fail Mistake.no_name(kind) }
  if kind == :key and name.has(',') { fail Mistake.comma_in_key_name }

  Entry { kind, name, rest }
}

pub fn parse_pins(value: Str) -> PinCount {
  claim if succeeds { value.parse_digits(10) == result }

  number = value.parse_digits(10) else fail Mistake.bad_pin_count
  PinCount.of(number) else fail Mistake.bad_pin_count
}

fn needs_spaces(fill: Range?) -> Bool { fill is some(range) and range.high > 9 }

// These two return none for a `?`, which is only a cut if there's a range to fill it from.
fn parse_digit(char: Char, fill: Range?) -> Depth? {
  if char == '?' and fill is not none { return none }

  depth: Depth = char.to_digit(10) else fail Mistake.bad_cut("{char}")
  depth
}

fn parse_depth(word: Str, fill: Range?) -> Depth? {
  if word == "?" and fill is not none { return none }
  if needs_spaces(fill) and word.has('?') and word.bytes.all(byte => byte is '0'..='9' | '?') {
    fail Mistake.cuts_run_together
  }

  depth: Depth = word.parse_digits(10) else fail Mistake.bad_cut(word)
  depth
}

// The most digits in any cut of a bitting that has a word for each pin. It's none for any other.
pub fn widest_cut(value: Str, pins: PinCount?, fill: Range?) -> Size? {
  words = unicode.words(value)
  if pins != words.size { return none }
  for word in words {
    _ = parse_depth(word, fill) catch _ { return none }
  }

  words.map(word => word.size).max()
}

// A bitting is either a run of single digits, as in 13542, or numbers with spaces between them.
// `pins` is none if the schedule doesn't say, and then the cuts can't be counted. `cut_width` is
// the most digits that a cut has anywhere in the schedule.
pub fn parse_cuts(
  value: Str,
  pins: PinCount?,
  cut_width: Size = 1,
  fill: Range? = none,
) -> List<Depth?> {
  claim if succeeds and pins is some(count) {
    result.size == count and grammar.spells_cuts(value, result)
  }

  claim if succeeds and fill is none {
    every cut in result { cut is not none }
  }

  words = unicode.words(value)
  if words.is_empty() { fail Mistake.no_cuts }

  cuts = if words.size == 1 and pins != 1 {
    words[0].char_list().map(digit => parse_digit(digit, fill))
  } else {
    words.map(word => parse_depth(word, fill))
  }

  is_run = words.size == 1 and cuts.size > 1
  if is_run and needs_spaces(fill) { fail Mistake.cuts_run_together }

  if pins is some(count) and cuts.size != count { fail Mistake.wrong_cut_count(cuts.size, count) }

  // Where cuts can have two digits, 12 may be all that's left of 12 8.
  if is_run and cuts.size <= cut_width { fail Mistake.unclear_cuts(words[0]) }
  cuts
}

pub fn parse_key_names(value: Str) -> List<Text> {
  claim if succeeds { result.size > 0 and grammar.spells_names(value, result) }

  if value.is_empty() { fail Mistake.no_intended_keys }

  key_names = value.split(',').map(names.tidy)
  if key_names.any(names.is_blank) { fail Mistake.blank_in_key_list }
  key_names
}
