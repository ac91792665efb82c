// Reads a single line of a schedule, without regard to the others.
import unicode
import ./grammar
import ./mistakes { Mistake }
import ./names
import ./notes
import ./schedule { PinCount }

pub type Kind = pins | key | lock

// A line such as `key Master: 13542`. Only `pins` has no name. `rest` is all that follows the
// first colon, including any note.
pub data Entry { kind: Kind, name: Text, rest: Text }

// Whether the entry is what this line says.
pub spec fn Entry.is_on(self, line: Str) -> Bool {
  grammar.has_head(line, @kind.name, @name)
    and @rest == grammar.rest_of(line)
    and if @kind == :pins { @name == "" } else { not names.is_blank(@name) }
}

pub fn is_blank_or_comment(line: Str) -> Bool {
  claim result == grammar.is_ignored(line)

  text = unicode.trim(line)
  text.is_empty() or text.starts_with("#")
}

// This applies to comments and notes too, where a stray line break of another kind could hide an
// entry. Bytes that weren't UTF-8 have been replaced by U+FFFD.
pub fn check_characters(line: Str) {
  claim succeeds == grammar.is_legible(line)

  spec chars = line.chars.remaining()
  spec var done = 0
  for char in line.chars {
    invariant 0 <= done <= chars.size and _rest.chars.remaining() == chars[done..]
    invariant every at in 0..done { grammar.is_legible_char(chars[at]) }

    spec done += 1
    if char == '\u{fffd}' { fail Mistake.not_utf8 }
    if char != '\t' and char.is_unsafe_to_print() { fail Mistake.control_character }
  }
}

pub fn parse_entry(line: Str) -> Entry {
  claim if succeeds { result.is_on(line) }

  (head, some(rest)) = line.cut(':') else fail Mistake.not_an_entry
  words = unicode.words(head)
  keyword = words.first() else fail Mistake.not_an_entry
  kind = Kind.from_name(keyword.lower_ascii()) else fail Mistake.not_an_entry
  if notes.has_lone_mark(head) { fail Mistake.colon_in_note }

  name = words[1..].join(" ")
  if kind == :pins and not name.is_empty() { fail Mistake.not_an_entry }
  if kind != :pins and names.is_blank(name) { fail Mistake.no_name(kind) }
  if kind == :key and name.has(',') { fail Mistake.comma_in_key_name }

  Entry { kind, name, rest }
}

pub fn parse_pins(value: Str) -> PinCount {
  claim if succeeds { value.parse_digits(10) == result }

  number = value.parse_digits(10) else fail Mistake.bad_pin_count
  PinCount.of(number) else fail Mistake.bad_pin_count
}

pub fn parse_key_names(value: Str) -> List<Text> {
  claim if succeeds { result.size > 0 and grammar.spells_names(value, result) }

  if value.is_empty() { fail Mistake.no_intended_keys }

  key_names = value.split(',').map(names.tidy)
  if key_names.any(names.is_blank) { fail Mistake.blank_in_key_list }
  key_names
}
