import random { Rng }

// The problems that the text is refused for, as "line: message".
fn problems_in(text: Str, fill: Range? = none) -> List<Text> {
  _ = read_draft(text, fill) catch unreadable {
    return unreadable.problems.map(problem => "{problem.line else 0}: {problem.mistake.message()}")
  }

  []
}

test "entries can come in any order, and names match whatever their case" {
  text =
    "\u{feff}# A shop\r\nlock Büro: MASTER, a 1\r\n\r\nkey A  1: 1 10\r\nkey Master: 3 5\r\npins: 2"
  expect read_schedule(text) == Schedule {
    pins: 2,
    keys: [Key { name: "A 1", cuts: [1, 10] }, Key { name: "Master", cuts: [3, 5] }],
    locks: [Lock { name: "Büro", intended: Set.of([Size(1), 0]) }],
    form: :spaced,
  }
}

test "a key and a lock can share a name" {
  expect read_schedule("pins: 1\nkey 101: 4\nlock 101: 101") succeeds
}

test "a schedule needs pins, a key and a lock" {
  expect problems_in(each("", "# nothing yet\n")) == [
    `0: the schedule has no "pins" line`,
    `0: the schedule has no "key" line`,
    `0: the schedule has no "lock" line`,
  ]
  expect problems_in("key A: 12\nlock D: A") == [`0: the schedule has no "pins" line`]
  expect problems_in("pins: 2\nkey A: 12") == [`0: the schedule has no "lock" line`]
}

test "one bad line refuses a schedule that's otherwise fine" {
  good = "pins: 2\nkey A: 12\nlock D: A\n"
  note = each("", " # 2", "\t#A")
  expect problems_in(good).is_empty()
  for (line, message) in [
    ("pins: 2", "line 1 already gives the number of pins"),
    ("key a: 12", "line 2 already has a key with this name"),
    ("lock d: A", "line 3 already has a lock with this name"),
    ("key A\u{200b}: 34", "line 2 already has a key with this name"),
    ("lock \u{2060}D: A", "line 3 already has a lock with this name"),
    ("lock E: A, A\u{200b}", "this lock lists the key \"A\u{200b}\" twice"),
    ("key B: 1", "this key has 1 cut, but the locks have 2 pins"),
    ("key B: 1x", `can't read "x" as a depth`),
    ("key B:", "this key has no cuts"),
    ("key: 12", "this key has no name"),
    ("key \u{200b}: 12", "this key has no name"),
    ("key \u{13441}: 12", "this key has no name"),
    ("lock \u{200b}: A", "this lock has no name"),
    ("lock E: A, \u{200b}", "a key's name is missing beside a comma"),
    ("key B, C: 12", "a key's name can't have a comma"),
    ("lock E:", "this lock has no keys"),
    ("lock E: A,", "a key's name is missing beside a comma"),
    ("lock E: A, B", `there's no key named "B"`),
    ("lock E: A, a", `this lock lists the key "a" twice`),
    ("lock E", `expected "pins: COUNT", "key NAME: CUTS" or "lock NAME: KEY, KEY"`),
    ("# note\rlock E: B", "this line has a control character"),
    ("key \u{fffd}: 12", "this line isn't UTF-8 text"),
    ("key B: 12#spare", `can't read "#" as a depth`),
    ("key B:# 12", `can't read "#" as a depth`),
    ("lock E: A#spare", `there's no key named "A#spare"`),
    ("key B: 12 # note\rlock E: B", "this line has a control character"),
    ("key B: 12 # \u{fffd}", "this line isn't UTF-8 text"),
  ] {
    expect problems_in(good + line + note) == ["4: {message}"]
  }
}

test "a note gives no pins, and doesn't make a run of digits unclear" {
  expect problems_in("pins: # 2\nkey A: 12\nlock D: A")
    == ["1: the number of pins has to be a whole number, 1 or more"]
  expect problems_in("pins: 2\nkey A: 12\nkey B: 34 # 10\nlock D: A").is_empty()
}

test "a # after a space is part of a listed name if it goes on like a key's" {
  keys = "pins: 1\nkey Room #4: 1\nkey Room#5: 3\nkey #6: 5\n"
  expect problems_in("{keys}lock D: {each("Room #4", "#6", "Room#5,#6")}").is_empty()
  expect read_schedule("{keys}key Room: 7\nlock D: Room #4").locks[0].intended == Set.of([Size(0)])
}

// Few parts make it common for one name to be the start of another.
fn drawn_name(edit rng: Rng) -> Text {
  var name = Text(["A", "Ü", "#1"][rng.below(3)])
  for _ in 0..rng.below(4) { name.add([" #1", " #2", "#1", " A"][rng.below(4)]) }
  name
}

fn retyped(edit rng: Rng, name: Str) -> Text {
  gap = [" ", "\t", "  ", "\u{a0} ", " \u{200b} ", "\u{2800}\t"][rng.below(6)]
  " {name}".replace(" ", gap).replace("Ü", ["Ü", "ü", "u\u{308}"][rng.below(3)])
}

test "a lock gets just the keys that it lists, whatever # marks their names have" (seed: u64) {
  var rng = random.new(seed), key_names = List<Text>()
  for _ in 0..=rng.below(10) { key_names.push_unique(drawn_name(edit rng)) }
  var listed = List<Size>()
  for _ in 0..=rng.below(4) { listed.push_unique(Size(rng.below(key_names.size))) }

  keys = key_names.map(name => "key {name}: 1\n").join("")
  lock = "lock D:" + listed.map(key => retyped(edit rng, key_names[key])).join(",")
  expect read_schedule("{lock}\n{keys}pins: 1").locks[0].intended == Set.of(listed)

  // A note adds no key. It's refused if it could be more of the last key's name.
  noted = "{lock} # spare, {key_names[0]}\n{keys}pins: 1"
  start = key_names[listed[listed.size - 1]].replace(" #", "#") + "#"
  if key_names.any(name => name.replace(" #", "#").starts_with(start)) {
    problems = problems_in(noted)
    expect problems.size == 1 and problems[0].starts_with("1: there's no key named")
  } else {
    expect read_schedule(noted).locks[0].intended == Set.of(listed)
  }
}

test "a key that lost cuts is refused, however many digits the schedule's depths have" {
  pins = each(2..=5)
  depth = each("7", "07", "12", "335", "1000", "12345")
  wide_at = each(0..pins)
  whole = List.filled_by(pins, pin => if pin == wide_at { depth } else { "1" }).join(" ")
  short = "{depth} ".repeat(each(1..pins))
  (before, after) = each(("key A: {whole}", ""), ("", "key A: {whole}"))

  problems = problems_in("{before}\nkey B: {short}\n{after}\nlock D: A\npins: {pins}")
  expect problems.size == 1 and problems[0].starts_with("2: ")
}

test "a run of digits is refused only if another key has a cut that's as long" {
  expect problems_in("pins: 2\nkey A: 12\nkey B: 1 10\nlock D: A")
    == [`2: "12" could be one cut in this schedule, so put spaces between the cuts`]
  expect problems_in("pins: 2\nkey A: 12\nkey B: 1 9\nlock D: A").is_empty()
  expect problems_in("pins: 3\nkey A: 123\nkey B: 1 10 12\nlock D: A").is_empty()
  expect problems_in("pins: 1\nkey A: 12\nkey B: 100\nlock D: A").is_empty()

  // A bad line isn't held against a good one.
  expect problems_in("pins: 2\nkey A: 12\nkey B: {each("34 new", "34 5 6")}\nlock D: A").size == 1
}

test "every bad line is reported in order, and a bad key isn't held against its locks" {
  expect problems_in("lock D: A, B\nlock E: A\nkey A: 1?\npins: two") == [
    `1: there's no key named "B"`,
    `3: can't read "?" as a depth`,
    "4: the number of pins has to be a whole number, 1 or more",
  ]
}

const digits = Range { low: 0, high: 9 }

test "with a range to fill from, any cut can be open" {
  expect read_draft("pins: 3\n\nkey A?: 1??\nkey B: ? 10  ?\nlock D: A?", digits).keys == [
    DraftKey { name: "A?", line: 3, cuts: [1, none, none] },
    DraftKey { name: "B", line: 4, cuts: [none, 10, none] },
  ]
  expect read_draft("pins: 1\nkey A: ?\nlock D: A", digits).keys[0].cuts == [none]
}

test "a ? is one whole cut, and only in a key" {
  for (lines, problem) in [
    ("pins: 3\nkey A: 1?", "2: this key has 2 cuts, but the locks have 3 pins"),
    ("pins: 2\nkey A: 1? 2", `2: can't read "1?" as a depth`),
    ("pins: 1\nkey A: ??", `2: can't read "??" as a depth`),
    ("pins: ?\nkey A: 1", "1: the number of pins has to be a whole number, 1 or more"),
  ] {
    expect problems_in("{lines}\nlock D: A", digits) == [problem]
  }
}

test "a range that goes over 9 needs spaces in every key" {
  wide = Range { low: 0, high: 10 }
  text = "pins: 3\nkey A: {each("898", "8??", "8910", "10 ??")}\nlock D: A"
  expect problems_in(text, wide)
    == ["2: --fill may choose a depth over 9, so put spaces between the cuts"]
  expect problems_in("pins: 1\nkey A: 12\nkey B: ?\nlock D: A", wide).is_empty()
}

// Otherwise the ordinary check would refuse the schedule once it's filled.
test "a run is refused if an open key has a cut that's as long" {
  run = each("35", "3?")
  text = "pins: 2\nkey A: {run}\nkey B: 10 ?\nlock D: A"
  expect problems_in(text, digits)
    == ["2: \"{run}\" could be one cut in this schedule, so put spaces between the cuts"]
  expect not problems_in(text).any(problem => problem.contains("could be one cut"))
}
