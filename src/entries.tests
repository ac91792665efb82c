import ./roster { Roster }

fn parts_of(line: Str) -> (Kind, Text, Text) {
  entry = parse_entry(line)
  (entry.kind, entry.name, Text(notes.value_of(entry, Roster.of([]))))
}

test "an entry has a kind, a name and a value, however it's spaced" {
  expect parts_of("pins: 5") == (:pins, "", "5")
  expect parts_of(" Key\tGrand   master :135 ") == (:key, "Grand master", "135")
  expect parts_of("lock Room #4, east: A, B") == (:lock, "Room #4, east", "A, B")
}

test "a note is no part of an entry, and only starts after the first colon" {
  expect parts_of("lock Room #4: M, A # east: B, C") == (:lock, "Room #4", "M, A")
}

test "a line that isn't an entry is refused" {
  expect parse_entry(
    each("key A 135", ": 135", "door A: B", "keyA: 1", "pins 5: 5")
  ) fails :not_an_entry
  expect parse_entry("key : 135") fails :no_name(:key)
  expect parse_entry("lock: A") fails :no_name(:lock)
  expect parse_entry("key A, B: 135") fails :comma_in_key_name
}

test "only a # that stands alone before the colon is taken for a note" {
  start = each("key", "key A", "lock Hall M, A")
  before = each("", "x", " ", "\t", "\u{a0}")
  after = each("", "4", "#", "was", " ", "\twas", " was ", "\u{a0}4")
  line = "{start} B{before}#{after}: 1"
  if before is " " | "\t" and after is "" | " " | "\twas" | " was " {
    expect parse_entry(line) fails :colon_in_note
  } else {
    expect parse_entry(line) succeeds
  }
}

test is_blank_or_comment {
  ""                => true
  " \t"             => true
  "  # lock A: B"   => true
  "lock Room #4: B" => false
}

test "damaged text and hidden line breaks are refused, even in a comment" {
  expect check_characters("key Büro:\t135") succeeds
  expect check_characters("key B\u{fffd}ro: 135") fails :not_utf8
  expect check_characters(
    each("# note\rlock A: B", "# note\u{2028}lock A: B", "key \u{1b}[2J: 1")
  ) fails :control_character
}

test "the number of pins is a whole number from 1" {
  expect parse_pins("1") == 1
  expect parse_pins(each("", "0", "-5", "5 6", "five", "9223372036854775807")) fails :bad_pin_count
}

test "a lock's keys have commas between them, and none may be missing" {
  expect parse_key_names("Grand  master,A1 , A2") == ["Grand master", "A1", "A2"]
  expect parse_key_names("") fails :no_intended_keys
  expect parse_key_names(each("A,", ",A", "A, ,B")) fails :blank_in_key_list
}
