// A slow and obvious checker, which tries every possible bitting in every lock. It's written from
// the spec, and must not call the real code.

// A building uses only four depths, so that keys often share them and twins are common. These lie
// on both sides of 9, where a bitting starts to need spaces, and reach the largest that can be
// read.
const palettes = [[0, 1, 2, 3], [9, 4, 7, 0], [10, 9, 12, 1], [5, 100, 0, 9223372036854775807]]

// Some of these are the start of another, look like a keyword or a bitting, or need Unicode.
const key_names = [
  "Master", "A", "A 1", "A1", "Büro", "Buro", "key", "101", "#2", "门", "Büro 2 #4",
]

const lock_names = ["Front door", "A", "Room #4, east", "101", "pins", "Tür"]

type Choice = Int where 0 <= it < 4
type Pins = Int where 1 <= it <= 8
type Limit = Int where 0 <= it <= 12
type Keys = List<[Choice; 8]> where 1 <= it.size <= 10
type Picks = List<u8> where 1 <= it.size <= 5
type Locks = List<Picks> where 1 <= it.size <= 6

pub data Building {
  pins: Pins,
  palette: Choice,
  first_name: u8,
  keys: Keys,
  locks: Locks,
  max_step: Limit,
  min_wafer: Limit,
}

fn numbers(count: Int) -> List<Int> { List.filled_by(count, i => Int(i)) }
fn joined(depths: [Int], separator: Str) -> Text { depths.map(depth => "{depth}").join(separator) }

fn Building.shown(self, cuts: [Int]) -> Text {
  has_deep_cut = numbers(@keys.size).any(key => @cuts(key).any(cut => cut >= 10))
  joined(cuts, if has_deep_cut { " " } else { "" })
}

pub fn Building.key_name(self, key: Int) -> Text { key_names[(key + @first_name) % key_names.size] }

pub fn Building.lock_name(self, lock: Int) -> Text {
  lock_names[(lock + @first_name) % lock_names.size]
}

pub fn Building.cuts(self, key: Int) -> List<Int> {
  @keys[key][..@pins].map(choice => palettes[@palette][choice])
}

fn Building.label(self, key: Int) -> Text { "key \"{@key_name(key)}\" ({@shown(@cuts(key))})" }

// The lock's keys, in the order that its line gives them.
pub fn Building.intended(self, lock: Int) -> List<Int> {
  var keys = List<Int>()
  for pick in @locks[lock] { keys.push_unique(Int(pick) % @keys.size) }
  keys
}

fn Building.depths(self, lock: Int, pin: Int) -> List<Int> {
  palettes[@palette].sorted().filter(depth => @intended(lock).any(key => @cuts(key)[pin] == depth))
}

// Whether each cut matches at its pin, even if there are fewer cuts than pins.
fn Building.opens(self, lock: Int, cuts: [Int]) -> Bool {
  numbers(cuts.size).all(pin => @intended(lock).any(key => @cuts(key)[pin] == cuts[pin]))
}

fn Building.wrong_keys(self, lock: Int) -> List<Int> {
  numbers(@keys.size).filter(key => @opens(lock, @cuts(key)) and not @intended(lock).has(key))
}

// Tries every depth at each pin in turn, and drops a bitting as soon as one of its cuts misses.
fn Building.accepted(self, lock: Int) -> List<List<Int>> {
  var bittings: List<List<Int>> = [[]]
  for _ in 0..@pins {
    bittings = bittings
      .flat_map(cuts => palettes[@palette].sorted().map(depth => cuts + [depth]))
      .filter(cuts => @opens(lock, cuts))
  }

  bittings
}

fn Building.holders(self, role: Str, keys: [Int], cuts: [Int]) -> List<Text> {
  keys.filter(key => @cuts(key) == cuts).map(key => "{role} \"{@key_name(key)}\"")
}

fn Building.lock_section(self, lock: Int, has_list: Bool) -> Text {
  var listing = "", intended = 0, wrong = 0, unlisted = 0
  wrong_keys = @wrong_keys(lock)
  for cuts in @accepted(lock) {
    meant = @holders("intended", @intended(lock), cuts)
    stray = @holders("WRONG", wrong_keys, cuts)
    if stray.size > 0 { wrong += 1 } else if meant.size > 0 { intended += 1 } else { unlisted += 1 }
    holders = (meant + stray).join(", ")
    listing.add("    {@shown(cuts)}  {if holders == "" { "unlisted" } else { holders[..] }}\n")
  }

  chambers = numbers(@pins).map(pin => {
    depths = @depths(lock, pin)
    if depths.size > 1 { "[{joined(depths, " ")}]" } else { "{depths[0]}" }
  })

  total = (intended + wrong + unlisted).with_commas()
  counts = "{total}: {intended} intended, {wrong} wrong, {unlisted.with_commas()} unlisted"
  head = "lock \"{@lock_name(lock)}\"\n  depths        {chambers.join(" ")}\n"
  "{head}  combinations  {counts}\n{if has_list { listing[..] } else { "" }}\n"
}

fn Building.wrong_doors(self) -> List<Text> {
  numbers(@locks.size).flat_map(lock => {
    @wrong_keys(lock).map(key => "WRONG DOOR  {@label(key)} opens \"{@lock_name(lock)}\"\n")
  })
}

fn Building.steep_cuts(self) -> List<Text> {
  var lines = List<Text>()
  for key in 0..@keys.size {
    for pin in 1..@pins {
      step = max(@cuts(key)[pin - 1], @cuts(key)[pin]) - min(@cuts(key)[pin - 1], @cuts(key)[pin])
      if step <= @max_step { continue }
      place = "between pins {pin} and {pin + 1}"
      lines.push("STEEP CUT   {@label(key)} steps by {step} {place} (the most is {@max_step})\n")
    }
  }

  lines
}

fn Building.thin_wafers(self) -> List<Text> {
  var lines = List<Text>()
  for lock in 0..@locks.size {
    for pin in 0..@pins {
      for low in @depths(lock, pin) {
        high = @depths(lock, pin).filter(depth => depth > low).min() else continue
        if high - low >= @min_wafer { continue }
        wafer = "a wafer of {high - low} at pin {pin + 1}, between depths {low} and {high}"
        lines.push(
          "THIN WAFER  lock \"{@lock_name(lock)}\" needs {wafer} (the least is {@min_wafer})\n"
        )
      }
    }
  }

  lines
}

pub fn Building.passes(self) -> Bool {
  (@wrong_doors() + @steep_cuts() + @thin_wafers()).is_empty()
}

fn counted(count: Int, noun: Str) -> Text { "{count} {noun}{if count == 1 { "" } else { "s" }}" }

// The whole report, with or without every combination listed.
pub fn Building.report(self, has_list: Bool) -> Text {
  var text = numbers(@locks.size).map(lock => @lock_section(lock, has_list)).join("")
  text.add((@wrong_doors() + @steep_cuts() + @thin_wafers()).join(""))
  for key in 0..@keys.size {
    if numbers(@locks.size).any(lock => @intended(lock).has(key)) { continue }
    text.add("note        {@label(key)} isn't meant to open any lock\n")
  }

  text.add(if @passes() { "PASS" } else { "FAIL" })
  text.add(": {counted(@wrong_doors().size, "wrong door")}, ")
  text.add("{counted(@steep_cuts().size, "steep cut")} and ")
  text.add("{counted(@thin_wafers().size, "thin wafer")} in ")
  text + "{counted(@keys.size, "key")} and {counted(@locks.size, "lock")}\n"
}
