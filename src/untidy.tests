// Writes a model's building as a schedule, in the many ways that a person might type it.
import random { Rng }
import unicode
import ./model { Building }

fn pick(edit rng: Rng, choices: [Str]) -> Text { choices[rng.below(choices.size)] }
fn gap(edit rng: Rng) -> Text { pick(edit rng, [" ", " ", "  ", "\t", "\u{a0}"]) }
fn padding(edit rng: Rng) -> Text { pick(edit rng, ["", "", " ", " \t", "\u{3000}"]) }

fn respaced(edit rng: Rng, text: Str) -> Text {
  padding(edit rng) + text.replace(" ", gap(edit rng)) + padding(edit rng)
}

// Another way to type the same name.
fn respelled(edit rng: Rng, name: Str) -> Text {
  spellings: List<Text> = [
    name,
    name.lower_ascii(),
    name.upper_ascii().replace("ü", "Ü"),
    name.replace("ü", "u\u{308}"),
    "{name}\u{200b}",
    name.replace(" ", pick(edit rng, ["\u{2800}", "\u{3164}", " \u{ffa0}"])),
  ]
  spelling = spellings[rng.below(spellings.size)]
  respaced(edit rng, spelling)
}

fn entry(edit rng: Rng, keyword: Str, name: Str, value: Str) -> Text {
  word = pick(edit rng, [keyword, keyword, keyword.upper_ascii()])
  padded = padding(edit rng) + value + padding(edit rng)
  respaced(edit rng, "{word} {name}") + ":" + padded
}

// Each key's bitting. A run of digits is only used where it's longer than any one cut.
fn bittings(building: Building, edit rng: Rng) -> List<Text> {
  zero = pick(edit rng, ["", "0"])
  rows = List.filled_by(building.keys.size, key => {
    building.cuts(key).map(cut => pick(edit rng, ["", zero]) + "{cut}")
  })

  allows_runs = rows.all(row => row.all(cut => cut.size < building.pins))
  List.filled_by(rows.size, key => {
    cuts = building.cuts(key)
    if allows_runs and cuts.all(cut => cut <= 9) and rng.below(2) == 0 {
      cuts.map(cut => "{cut}").join("")
    } else {
      rows[key].join(gap(edit rng))
    }
  })
}

// The keys stay in the building's order, and so do the locks, since the report follows those.
pub fn lines(building: Building, edit rng: Rng) -> List<Text> {
  pins = [entry(edit rng, "pins", "", "{building.pins}")]
  var keys = List<Text>(), locks = List<Text>()
  for key, cuts in bittings(building, edit rng) {
    keys.push(entry(edit rng, "key", building.key_name(key), cuts))
  }

  for lock in 0..building.locks.size {
    listed = building.intended(lock).map(key => respelled(edit rng, building.key_name(key)))
    locks.push(entry(edit rng, "lock", building.lock_name(lock), listed.join(",")))
  }

  var piles: List<List<Text>> = [pins, keys, locks]
  var mixed = List<Text>()
  while not piles.is_empty() {
    if rng.below(4) == 0 {
      mixed.push(pick(edit rng, ["", " \t", "#", " # key Ghost: 1"]))
    }

    pile = rng.below(piles.size)
    mixed.push(piles[pile].remove(0))
    piles.retain(rest => not rest.is_empty())
  }

  mixed
}

// Any of these would change an entry, or spoil it, if it weren't in a note.
const note_parts: List<Text> = [
  "1", " 10", "?", " ?", ", Master", "A", ",", ":", "#", " #", "\t", "门",
]

// The same lines, with a note at the end of about half of those that have a colon.
pub fn with_notes(typed: [Str], edit rng: Rng) -> List<Text> {
  typed.map(line => {
    if not line.has(':') or rng.below(2) == 0 { return Text(line) }

    parts = List.filled_by(rng.below(4), _ => note_parts[rng.below(note_parts.size)])
    line + pick(edit rng, [" #", "\t#", "  # "]) + parts.join("")
  })
}

pub fn file(typed: [Text], edit rng: Rng) -> Text {
  var text = pick(edit rng, ["", "", "\u{feff}"])
  for index, line in with_notes(typed, edit rng) {
    text.add(line)
    if index < typed.size - 1 or rng.below(2) == 0 { text.add(pick(edit rng, ["\n", "\r\n"])) }
  }

  text
}

// Each of these makes any entry unreadable or incomplete.
pub type Slip =
  | misspelled_keyword
  | invisible_name
  | no_colon
  | colon_in_note
  | colon_after_mark
  | no_value
  | invisible_value
  | stray_word
  | stray_comma
  | stray_return
  | lost_character

pub fn Slip.applied_to(self, line: Str) -> Text {
  (head, some(value)) = line.cut(':') else panic("an entry has a colon")
  match self {
    :misspelled_keyword => "x{line}"
    :invisible_name => "{unicode.words(head)[0]} \u{200b}:{value}"
    :no_colon => "{head} {value}"
    :colon_in_note => "{head} {value}\t# was:{value}"
    :colon_after_mark => "{head} {value} #:{value}"
    :no_value => "{head}:"
    :invisible_value => "{head}: \u{200b}"
    :stray_word => "{line} x"
    :stray_comma => "{line},"
    :stray_return => "{head}:\r{value}"
    :lost_character => "{head}\u{fffd}:{value}"
  }
}

pub fn is_entry(line: Str) -> Bool { line.has(':') and not line.starts_with(" #") }
