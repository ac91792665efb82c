// A slow and obvious checker, which tries every possible bitting in every lock. It's written from
// the spec, and must not call the real code.

const depth_count = 4

// These are few and small, so that keys often share depths and twins are common.
type Depth = Int where 0 <= it < depth_count
type Pins = Int where 1 <= it <= 3
type Limit = Int where 0 <= it <= depth_count
type Keys = List<[Depth; 3]> where 1 <= it.size <= 6
type Picks = List<u8> where 1 <= it.size <= 4
type Locks = List<Picks> where 1 <= it.size <= 3

pub data Building { pins: Pins, keys: Keys, locks: Locks, max_step: Limit, min_wafer: Limit }

fn numbers(count: Int) -> List<Int> { List.filled_by(count, i => Int(i)) }
fn joined(depths: [Int], separator: Str) -> Text { depths.map(depth => "{depth}").join(separator) }

fn Building.cuts(self, key: Int) -> List<Int> { @keys[key][..@pins].map(depth => Int(depth)) }
fn Building.label(self, key: Int) -> Text { "key \"K{key}\" ({joined(@cuts(key), "")})" }

fn Building.intended(self, lock: Int) -> List<Int> {
  numbers(@keys.size).filter(key => @locks[lock].any(pick => Int(pick) % @keys.size == key))
}

fn Building.depths(self, lock: Int, pin: Int) -> List<Int> {
  numbers(depth_count).filter(depth => @intended(lock).any(key => @cuts(key)[pin] == depth))
}

fn Building.opens(self, lock: Int, cuts: [Int]) -> Bool {
  numbers(@pins).all(pin => @intended(lock).any(key => @cuts(key)[pin] == cuts[pin]))
}

fn Building.wrong_keys(self, lock: Int) -> List<Int> {
  numbers(@keys.size).filter(key => @opens(lock, @cuts(key)) and not @intended(lock).has(key))
}

pub fn Building.schedule(self) -> Text {
  var text = "pins: {@pins}\n"
  for key in 0..@keys.size { text.add("key K{key}: {joined(@cuts(key), "")}\n") }
  for lock in 0..@locks.size {
    text.add("lock L{lock}: {@intended(lock).map(key => "K{key}").join(", ")}\n")
  }

  text
}

fn Building.lock_section(self, lock: Int) -> Text {
  var listing = "", intended = 0, wrong = 0, unlisted = 0
  for number in 0..depth_count.pow(@pins) {
    cuts = numbers(@pins).map(pin => number / depth_count.pow(@pins - 1 - pin) % depth_count)
    if not @opens(lock, cuts) { continue }

    meant = @intended(lock).filter(key => @cuts(key) == cuts).map(key => "intended \"K{key}\"")
    stray = @wrong_keys(lock).filter(key => @cuts(key) == cuts).map(key => "WRONG \"K{key}\"")
    if stray.size > 0 { wrong += 1 } else if meant.size > 0 { intended += 1 } else { unlisted += 1 }
    holders = (meant + stray).join(", ")
    listing.add("    {joined(cuts, "")}  {if holders == "" { "unlisted" } else { holders[..] }}\n")
  }

  chambers = numbers(@pins).map(pin => {
    depths = @depths(lock, pin)
    if depths.size > 1 { "[{joined(depths, " ")}]" } else { "{depths[0]}" }
  })

  counts = "{intended + wrong + unlisted}: {intended} intended, {wrong} wrong, {unlisted} unlisted"
  "lock \"L{lock}\"\n  depths        {chambers.join(" ")}\n  combinations  {counts}\n{listing}\n"
}

fn Building.wrong_doors(self) -> List<Text> {
  numbers(@locks.size).flat_map(lock => {
    @wrong_keys(lock).map(key => "WRONG DOOR  {@label(key)} opens \"L{lock}\"\n")
  })
}

fn Building.steep_cuts(self) -> List<Text> {
  var lines = List<Text>()
  for key in 0..@keys.size {
    for pin in 1..@pins {
      step = max(@cuts(key)[pin - 1], @cuts(key)[pin]) - min(@cuts(key)[pin - 1], @cuts(key)[pin])
      if step <= @max_step { continue }
      place = "between pins {pin} and {pin + 1}"
      lines.push("STEEP CUT   {@label(key)} steps by {step} {place} (the most is {@max_step})\n")
    }
  }

  lines
}

fn Building.thin_wafers(self) -> List<Text> {
  var lines = List<Text>()
  for lock in 0..@locks.size {
    for pin in 0..@pins {
      for low in @depths(lock, pin) {
        high = @depths(lock, pin).filter(depth => depth > low).min() else continue
        if high - low >= @min_wafer { continue }
        wafer = "a wafer of {high - low} at pin {pin + 1}, between depths {low} and {high}"
        lines.push("THIN WAFER  lock \"L{lock}\" needs {wafer} (the least is {@min_wafer})\n")
      }
    }
  }

  lines
}

pub fn Building.passes(self) -> Bool {
  (@wrong_doors() + @steep_cuts() + @thin_wafers()).is_empty()
}

fn counted(count: Int, noun: Str) -> Text { "{count} {noun}{if count == 1 { "" } else { "s" }}" }

// The whole report, with every combination listed.
pub fn Building.report(self) -> Text {
  var text = numbers(@locks.size).map(lock => @lock_section(lock)).join("")
  text.add((@wrong_doors() + @steep_cuts() + @thin_wafers()).join(""))
  for key in 0..@keys.size {
    if numbers(@locks.size).any(lock => @intended(lock).has(key)) { continue }
    text.add("note        {@label(key)} isn't meant to open any lock\n")
  }

  text.add(if @passes() { "PASS" } else { "FAIL" })
  text.add(": {counted(@wrong_doors().size, "wrong door")}, ")
  text.add("{counted(@steep_cuts().size, "steep cut")} and ")
  text.add("{counted(@thin_wafers().size, "thin wafer")} in ")
  text + "{counted(@keys.size, "key")} and {counted(@locks.size, "lock")}\n"
}
