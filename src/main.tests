// These tests run the real main on a simulated machine.
import random
import server/scenarios { CommandResult, run_command, start_command }
import ./fill_model { Plan }
import ./model { Building }
import ./untidy { Slip }

const sound = """
  pins: 3
  key Master: 135
  key A: 335
  key B: 155
  lock Office: Master, A
  lock Store: Master, B
  """

const unsound = """
  pins: 3
  key Master: 135
  key A: 335
  key B: 155
  key C: 355
  key D: 2 10 5
  key Lost: 335
  lock Front door: A, B
  lock Store: Master, C, D
  """

const example: [u8] = embed "../example.txt"
const limits = "--max-step 4 --min-wafer 2"

fn with_tool(scene: fn()) {
  scenarios.run(main, autostart: false, files: [("sound", sound), ("unsound", unsound)], scene)
}

// Expects the command to exit with 2 and print nothing, and returns its standard error.
fn refusal_for(arguments: Str, input: [u8] = []) -> Text {
  outcome = run_command(arguments, input: input)
  expect outcome.exit_code == 2 and outcome.stdout == ""
  outcome.stderr
}

test "a sound schedule passes, from a file or from standard input" with scenarios {
  with_tool(() => {
    report = """
      lock "Office"
        depths        [1 3] 3 5
        combinations  2: 2 intended, 0 wrong, 0 unlisted

      lock "Store"
        depths        1 [3 5] 5
        combinations  2: 2 intended, 0 wrong, 0 unlisted

      PASS: 0 wrong doors, 0 steep cuts and 0 thin wafers in 3 keys and 2 locks

      """
    expect run_command("sound {limits}") == CommandResult { stdout: report }
    expect run_command("{limits} -", input: sound) == CommandResult { stdout: report }
  })
}

test "each finding is named, and the schedule fails" with scenarios {
  with_tool(() => {
    report = """
      lock "Front door"
        depths        [1 3] [3 5] 5
        combinations  4: 1 intended, 3 wrong, 0 unlisted

      lock "Store"
        depths        [1 2 3] [3 5 10] 5
        combinations  9: 3 intended, 2 wrong, 4 unlisted

      WRONG DOOR  key "Master" (1 3 5) opens "Front door"
      WRONG DOOR  key "C" (3 5 5) opens "Front door"
      WRONG DOOR  key "Lost" (3 3 5) opens "Front door"
      WRONG DOOR  key "A" (3 3 5) opens "Store"
      WRONG DOOR  key "B" (1 5 5) opens "Store"
      WRONG DOOR  key "Lost" (3 3 5) opens "Store"
      STEEP CUT   key "D" (2 10 5) steps by 8 between pins 1 and 2 (the most is 4)
      STEEP CUT   key "D" (2 10 5) steps by 5 between pins 2 and 3 (the most is 4)
      THIN WAFER  lock "Store" needs a wafer of 1 at pin 1, between depths 1 and 2 (the least is 2)
      THIN WAFER  lock "Store" needs a wafer of 1 at pin 1, between depths 2 and 3 (the least is 2)
      note        key "Lost" (3 3 5) isn't meant to open any lock
      FAIL: 6 wrong doors, 2 steep cuts and 2 thin wafers in 6 keys and 2 locks

      """
    expect run_command("unsound {limits}") == CommandResult { exit_code: 1, stdout: report }
  })
}

test "the example gets the findings that README.md shows" with scenarios {
  with_tool(() => {
    findings = """
      WRONG DOOR  key "Cleaner" (55263) opens "Front door"
      STEEP CUT   key "Store" (37263) steps by 5 between pins 2 and 3 (the most is 4)
      FAIL: 1 wrong door, 1 steep cut and 0 thin wafers in 4 keys and 4 locks
      """
    outcome = run_command("- {limits}", input: example)
    expect outcome.exit_code == 1 and outcome.stdout.ends_with("\n\n{findings}\n")
  })
}

test "--list shows every combination, and the keys that are cut to it" with scenarios {
  with_tool(() => {
    input = "pins: 2\nkey A: 11\nkey B: 33\nkey C: 31\nkey Twin: 33\nlock Office: A, B"
    start = """
      lock "Office"
        depths        [1 3] [1 3]
        combinations  4: 1 intended, 2 wrong, 1 unlisted
          11  intended "A"
          13  unlisted
          31  WRONG "C"
          33  intended "B", WRONG "Twin"

      WRONG DOOR
      """
    outcome = run_command("- --list {limits}", input: input)
    expect outcome.exit_code == 1 and outcome.stdout.starts_with(start)
  })
}

test "the limits are the user's" with scenarios {
  with_tool(() => {
    expect run_command("sound --max-step 3 --min-wafer 2").exit_code == 1
    expect run_command("sound --max-step 4 --min-wafer 3").exit_code == 1
  })
}

test "each limit has to be given once, as a whole number" with scenarios {
  with_tool(() => {
    for options in [
      "--max-step 4",
      "--min-wafer 2",
      "--max-step -1 --min-wafer 2",
      "--max-step 4 --min-wafer 1.5",
      "{limits} --max-step 9",
    ] {
      expect refusal_for("sound {options}") != ""
    }
  })
}

test "an unreadable schedule gets its problems and no report" with scenarios {
  with_tool(() => {
    errors = """
      keycheck: line 2: this line isn't UTF-8 text
      keycheck: line 3: this key has 2 cuts, but the locks have 3 pins
      keycheck: the schedule has no "lock" line
      keycheck: FAIL: the schedule is unreadable or incomplete, so nothing was checked

      """
    input = concat(["pins: 3\nkey ", [0xff], ": 123\nkey B: 12\n"])
    expect run_command("- {limits}", input: input) == CommandResult { exit_code: 2, stderr: errors }
    expect run_command("x {limits}")
      == CommandResult { exit_code: 2, stderr: "keycheck: \"x\": no such file or folder\n" }
  })
}

test "a key or a lock whose name can't be seen is incomplete" with scenarios {
  with_tool(() => {
    for kind, value in Map.of_pairs([("key", "111"), ("lock", "Master")]) {
      errors = refusal_for("- {limits}", input: "{sound}\n{kind} \u{200b}: {value}")
      expect errors.starts_with("keycheck: line 7: this {kind} has no name\n")
    }
  })
}

test "a lock gets the key that its line appears to name" with scenarios {
  with_tool(() => {
    keys = "pins: 3\nkey A 1: 135\nkey A1: 555\nkey Lost: 135"
    outcome = run_command("- {limits}", input: "{keys}\nlock Office: A\u{2800}1")
    expect outcome.exit_code == 1
    expect outcome.stdout.contains(`WRONG DOOR  key "Lost" (135) opens "Office"`)
  })
}

test "a key with only its first cut isn't taken for a run of digits" with scenarios {
  with_tool(() => {
    start = "pins: 2\nkey Master: 10 8\nkey A: 12 10\nlock Office: Master, A"
    expect run_command("- {limits}", input: "{start}\nkey Lost: 12 8").exit_code == 1

    errors = refusal_for("- {limits}", input: "{start}\nkey Lost: 12")
    expect errors.starts_with("keycheck: line 5: ")
  })
}

test "a reader that goes away ends the tool with 141" with scenarios {
  with_tool(() => {
    process = start_command("sound {limits}")
    process.close_output()
    expect process.wait_for_exit(1m) == 141
  })
}

fn options_for(building: Building) -> Text {
  "- --max-step {building.max_step} --min-wafer {building.min_wafer}"
}

test "the whole report matches a model, however the schedule is typed" (
  building: Building,
  seed: u64,
) with scenarios {
  set_time_limit(120s)
  var rng = random.new(seed)
  input = untidy.file(untidy.lines(building, edit rng), edit rng)
  exit_code = if building.passes() { 0 } else { 1 }
  with_tool(() => {
    expect run_command(options_for(building), input: input)
      == CommandResult { exit_code, stdout: building.report(has_list: false) }
    expect run_command("{options_for(building)} --list", input: input)
      == CommandResult { exit_code, stdout: building.report(has_list: true) }
  })
}

fn expect_refused_at(building: Building, input: Str, line_number: Int) {
  errors = refusal_for(options_for(building), input: input)
  expect errors.count("keycheck: line {line_number}: ") == 1
}

test "any schedule is refused for one slip in an entry, or a repeat of it" (
  building: Building,
  seed: u64,
) with scenarios {
  set_time_limit(120s)
  var rng = random.new(seed)
  lines = untidy.lines(building, edit rng)
  var at = rng.below(lines.size)
  while not untidy.is_entry(lines[at]) { at += 1 }  // The last line is always one.

  with_tool(() => {
    for slip in Slip.all {
      spoiled = lines[..at] + [slip.applied_to(lines[at])] + lines[at + 1..]
      expect_refused_at(building, untidy.file(spoiled, edit rng), at + 1)
    }

    expect_refused_at(building, untidy.file(lines + [lines[at]], edit rng), lines.size + 1)
  })
}

test "a sound schedule is refused if any one of its entries is cut short" with scenarios {
  with_tool(() => {
    lines = sound.lines()
    for index, line in lines {
      for size in 1..line.size {
        // This is a complete entry, for a lock with one key fewer.
        if line[..size].ends_with(": Master") { continue }

        input = lines[..index].join("\n") + "\n{line[..size]}\n" + lines[index + 1..].join("\n")
        expect refusal_for("- {limits}", input: input) != ""
      }
    }
  })
}

// Expects --fill to turn `schedule` into the same text with these lines in place of its open keys.
fn expect_fill(options: Str, schedule: Str, changes: [(Str, Str)], stuck_at: Str? = none) {
  var stdout = Text(schedule)
  for (open, filled) in changes { stdout = stdout.replace(open, filled) }

  expected = if stuck_at is some(name) {
    CommandResult { exit_code: 1, stdout, stderr: "keycheck: no safe bitting for key \"{name}\"\n" }
  } else {
    CommandResult { stdout }
  }

  expect run_command("- --min-wafer 2 {options}", input: schedule) == expected
}

const shop = """
  # Who cleans on Fridays?
  pins: 5

  key Master: 35243
  key Office: 55443
  key Store: 37263
  key Cleaner: 5????

  lock Office: Master, Office
  lock Store room: Master, Store
  lock Front door: Master, Office, Store
  lock Closet: Master, Cleaner

  """

test "--fill prints the schedule with its open cuts chosen" with scenarios {
  with_tool(() => {
    expect_fill("--max-step 5 --fill 1-7", shop, [("5????", "51211")])
    expect_fill("--max-step 4 --fill 1-7", sound, [])

    floor = """
      pins: 4
      key GM: 3524
      key Floor: 5724
      key Lost: 5706
      key A1: 57??
      key A2: 57??
      key A3?: 5 7  ? ?
      lock Room 1: GM, Floor, A1
      lock Room 2: GM, Floor, A2
      lock Room 3: GM, Floor, A3?
      lock Hall: GM, Floor, A1, A2, A3?
      lock Roof: GM

      """
    rooms = [("A1: 57??", "A1: 5726"), ("A2: 57??", "A2: 5728"), ("5 7  ? ?", "5 7  4 0")]
    expect_fill("--max-step 7 --fill 0-9", floor, rooms)

    suite = "pins: 3\nkey A: ???\nkey B: 535\nkey M: ???\nlock One: M, A\nlock Two: M, B\n"
    expect_fill("--max-step 4 --fill 3-7", suite, [("A: ???", "A: 337"), ("M: ???", "M: 335")])

    deep =
      "pins: 3\r\nkey M: 8 9 8\r\nkey A: ? ? ?\r\nkey B: ? ? 8\r\nlock One: M, A\r\nlock Two: M, B"
    expect_fill("--max-step 4 --fill 8-12", deep, [("? ? ?", "8 9 10"), ("? ? 8", "8 11 8")])
  })
}

test "--fill stops at a key that has no safe bitting" with scenarios {
  with_tool(() => {
    schedule = """
      pins: 3
      key M: 135
      key A: 1?5
      key B: 1?5
      key Cellar: 1?5
      key D: ???
      lock One: M, A
      lock Two: M, B
      lock Three: M, Cellar
      lock Four: M, D

      """
    changes = [("A: 1?5", "A: 155"), ("B: 1?5", "B: 175")]
    expect_fill("--max-step 6 --fill 1-7", schedule, changes, stuck_at: "Cellar")
  })
}

test "--fill gives the complete keys' faults in place of a schedule" with scenarios {
  with_tool(() => {
    input = shop.replace("5????", "55263").replace("key Store", "key New: ?????\nkey Store")
    stderr = "WRONG DOOR  key \"Cleaner\" (55263) opens \"Front door\"\n"
    expect run_command("- --max-step 5 --min-wafer 2 --fill 1-7", input: "{input}lock Shed: New\n")
      == CommandResult { exit_code: 1, stderr }

    report = run_command("unsound {limits}").stdout.lines()
    faults = report.filter(line => ["WRONG", "STEEP", "THIN"].any(word => line.starts_with(word)))
    open = each("", "key New: ???\nlock Shed: New\n")
    expect run_command("- {limits} --fill 1-7", input: open + unsound)
      == CommandResult { exit_code: 1, stderr: faults.join("\n") + "\n" }
  })
}

test "a ? is unreadable without --fill, and so is a run if the range goes over 9" with scenarios {
  with_tool(() => {
    for (options, input, message) in [
      ("", shop, `line 7: can't read "?" as a depth`),
      ("--fill 8-12", "pins: 3\nkey M: 898\nkey A: ? ? ?\nlock One: M, A\n", "put spaces between"),
    ] {
      expect refusal_for("- {limits} {options}", input: input).contains(message)
    }
  })
}

test "--fill needs one range of whole numbers, and can't go with --list" with scenarios {
  with_tool(() => {
    for range in [
      "", "5", "7-1", "1-", "-7", "-1-7", "1--7", "+1-7", "1-7-9", "1.5-7", "a-z", "1-7 --list",
      "1-7 --fill 1-7",
    ] {
      expect refusal_for("sound {limits} --fill {range}").contains("--fill")
    }

    expect run_command("sound {limits} --fill 4-4").exit_code == 0
  })
}

test "a reader that goes away ends --fill with 141" with scenarios {
  with_tool(() => {
    process = start_command("sound {limits} --fill 1-7")
    process.close_output()
    expect process.wait_for_exit(1m) == 141
  })
}

// One seed gives a schedule the same notes before and after it's filled.
fn noted(schedule: Str, seed: u64) -> Text {
  var rng = random.new(seed)
  untidy.with_notes(schedule.split('\n').list(), edit rng).join("\n")
}

test "--fill matches a model, and what it fills in passes the check" (seed: u64) with scenarios {
  set_time_limit(120s)
  var plan = Plan.from_seed(seed)
  options = "- --max-step {plan.max_step} --min-wafer {plan.min_wafer}"
  with_tool(() => {
    outcome =
      run_command("{options} --fill {plan.low}-{plan.high}", input: noted(plan.text(), seed))
    if plan.has_fault() {
      expect outcome.exit_code == 1 and outcome.stdout == "" and outcome.stderr != ""
      labels = plan.complete().sum(key => outcome.stderr.count(plan.label(key)))
      expect labels == outcome.stderr.count("key \"")
    } else if plan.fill() is some(key) {
      stderr = "keycheck: no safe bitting for key \"K #{key}\"\n"
      expect outcome == CommandResult { exit_code: 1, stdout: noted(plan.text(), seed), stderr }
    } else {
      expect outcome == CommandResult { stdout: noted(plan.text(), seed) }
      expect run_command(options, input: outcome.stdout).exit_code == 0
    }
  })
}

test "a lost key is replaced and a floor is added as README.md shows" with scenarios {
  with_tool(() => {
    options = "--max-step 5 --fill 1-7"
    lost = """
      pins: 5
      key Master: 35243
      key Store: 37263
      key Lost: 55443
      key Office: 5????
      lock Office: Master, Office
      lock Store room: Master, Store
      lock Front door: Master, Office, Store
      """
    expect_fill(options, lost, [("5????", "51211")])

    floor = """
      key Floor 2: 7?243
      key 201: 7????
      key 202: 7????
      lock Room 201: Master, Floor 2, 201
      lock Room 202: Master, Floor 2, 202
      """
    changes = [("7?243", "72243"), ("201: 7????", "201: 72215"), ("202: 7????", "202: 72246")]
    expect_fill(options, "{lost.replace("5????", "51211")}\n{floor}", changes)
  })
}

test "a line can end with a note, which isn't in the report" with scenarios {
  with_tool(() => {
    input = """
      pins: 5  # the old cylinders
      key Master: 35243 #
      key Office: 55443  # two copies, one in the safe
      lock Office: Master, Office  #upstairs: second door

      """
    stdout = """
      lock "Office"
        depths        [3 5] 5 [2 4] 4 3
        combinations  4: 2 intended, 0 wrong, 2 unlisted

      PASS: 0 wrong doors, 0 steep cuts and 0 thin wafers in 2 keys and 1 lock

      """
    expect run_command("- {limits}", input: input) == CommandResult { stdout }
  })
}

test "a note can follow a tab, have digits and # marks, and end with CR LF" with scenarios {
  with_tool(() => {
    input = """
      pins: 3\t# was 4
      key M: 8 10 8\t# 2 copies # 1 spare
      key A: 8 12 8 #3
      lock Room #4: M, A # east: see plan 2

      """
    stdout = """
      lock "Room #4"
        depths        8 [10 12] 8
        combinations  2: 2 intended, 0 wrong, 0 unlisted
          8 10 8  intended "M"
          8 12 8  intended "A"

      PASS: 0 wrong doors, 0 steep cuts and 0 thin wafers in 2 keys and 1 lock

      """
    expect run_command("- {limits} --list", input: input.replace("\n", "\r\n"))
      == CommandResult { stdout }
  })
}

test "a key that's only named in a lock's note isn't meant for that lock" with scenarios {
  with_tool(() => {
    input = """
      # A small shop
      pins: 5
      key Master: 35243
      key Office: 55443
      key Store: 37263
      key Cleaner: 55263 # Fridays
      lock Front door: Master, Office, Store # by day, Cleaner
      lock Closet: Master, Cleaner

      """
    stdout = """
      lock "Front door"
        depths        [3 5] [5 7] [2 4] [4 6] 3
        combinations  16: 3 intended, 1 wrong, 12 unlisted

      lock "Closet"
        depths        [3 5] 5 2 [4 6] 3
        combinations  4: 2 intended, 0 wrong, 2 unlisted

      WRONG DOOR  key "Cleaner" (55263) opens "Front door"
      FAIL: 1 wrong door, 0 steep cuts and 0 thin wafers in 4 keys and 2 locks

      """
    expect run_command("- --max-step 5 --min-wafer 2", input: input)
      == CommandResult { exit_code: 1, stdout }
  })
}

test "a note doesn't complete an entry, and needs a space before it" with scenarios {
  with_tool(() => {
    start = "pins: 5\nkey Master: 35243\nkey Office: 55443"
    for (input, message) in [
      ("pins: 3\nkey M: 1 3 5\nkey A: 1 5 # 5\nlock One: M, A\n", "line 3: this key has 2 cuts"),
      (
        "{start}\nlock Office: Master, # Office\n",
        "line 4: a key's name is missing beside a comma",
      ),
      ("{start}#spare\nlock Office: Master, Office\n", `line 3: can't read "#" as a depth`),
    ] {
      expect refusal_for("- {limits}", input: input).contains(message)
    }
  })
}

test "--fill keeps each note as it's written" with scenarios {
  with_tool(() => {
    schedule = """
      pins: 5 # the old cylinders
      key Master: 35243
      key Store: 37263
      key Lost: 55443  # lost in May{each("", "?")}
      key Office: 5????  # cut 2 copies{each("", "? or 3?")}
      lock Office: Master, Office  # repin
      lock Store room: Master, Store
      lock Front door: Master, Office, Store\t# repin, too

      """
    expect_fill("--max-step 5 --fill 1-7", schedule, [("5????", "51211")])
  })
}

const apartments = "pins: 5\nkey M: 35243\nkey Apt: 55243\nkey Apt #4: 55443\nlock Lobby: M, Apt\n"

test "a lock that lists Apt #4 isn't pinned for Apt" with scenarios {
  with_tool(() => {
    stdout = """
      lock "Lobby"
        depths        [3 5] 5 2 4 3
        combinations  2: 2 intended, 0 wrong, 0 unlisted

      lock "Four"
        depths        [3 5] 5 [2 4] 4 3
        combinations  4: 2 intended, 1 wrong, 1 unlisted

      WRONG DOOR  key "Apt" (55243) opens "Four"
      FAIL: 1 wrong door, 0 steep cuts and 0 thin wafers in 3 keys and 2 locks

      """
    expect run_command("- {limits}", input: "{apartments}lock Four: M, Apt #4\n")
      == CommandResult { exit_code: 1, stdout }
  })
}

test "a lock can list keys with a # in their names, and still have a note" with scenarios {
  with_tool(() => {
    input = """
      pins: 3
      lock Room #4: apt  #4, #7, M # top floor, Spare
      key M: 135
      key Apt #4: 155
      key #7: 335
      key Spare: 531 # kept: in the safe
      lock Safe: Spare #2

      """
    stdout = """
      lock "Room #4"
        depths        [1 3] [3 5] 5
        combinations  4: 3 intended, 0 wrong, 1 unlisted

      lock "Safe"
        depths        5 3 1
        combinations  1: 1 intended, 0 wrong, 0 unlisted

      PASS: 0 wrong doors, 0 steep cuts and 0 thin wafers in 4 keys and 2 locks

      """
    expect run_command("- {limits}", input: input) == CommandResult { stdout }
  })
}

test "a name with a # that only begins like a key's is unknown" with scenarios {
  with_tool(() => {
    (key, listed) = each(("Apt #4", "Apt #5"), ("Apt#4", "Apt #4"), ("Apt #4", "Apt # lobby"))
    input = "{apartments.replace("Apt #4", key)}lock Four: M, {listed}\n"
    errors = refusal_for("- {limits}", input: input)
    expect errors.starts_with("keycheck: line 6: there's no key named \"{listed}\"\n")
  })
}

test "--fill knows the locks of a key with a # in its name" with scenarios {
  with_tool(() => {
    schedule = """
      pins: 3
      key M: 135
      key Apt: 155
      key Apt #4: ??? # who?
      lock Lobby: M, Apt
      lock Four: M, Apt #4 # repin

      """
    expect_fill("--max-step 4 --fill 1-7", schedule, [("???", "137")])
  })
}

test "an entry that lacks its colon is refused, though its note has one" with scenarios {
  with_tool(() => {
    for (lines, number) in [
      ("key Lost 135 # was: 551\nlock Hall: M\n", 3),
      ("key A: 155\nlock Hall M, A # spare: M\n", 4),
    ] {
      errors = refusal_for("- {limits}", input: "pins: 3\nkey M: 135\n{lines}")
      expect errors.starts_with("keycheck: line {number}: a colon may be missing")
    }
  })
}

test "every bitting in the report has spaces if any key has a depth over 9" with scenarios {
  with_tool(() => {
    input = "pins: 2\nkey M: 0 9\nkey B: 10 9\nlock Hall: M, B\n"
    stdout = """
      lock "Hall"
        depths        [0 10] 9
        combinations  2: 2 intended, 0 wrong, 0 unlisted
          0 9  intended "M"
          10 9  intended "B"

      STEEP CUT   key "M" (0 9) steps by 9 between pins 1 and 2 (the most is 8)
      FAIL: 0 wrong doors, 1 steep cut and 0 thin wafers in 2 keys and 1 lock

      """
    expect run_command("- --max-step 8 --min-wafer 2 --list", input: input)
      == CommandResult { exit_code: 1, stdout }
  })
}

test "a depth over 9 puts spaces in --fill's fault lines, even from an open key" with scenarios {
  with_tool(() => {
    (other, shown) = each(("10 9", "0 9"), ("10 ?", "0 9"), ("9 ?", "09"))
    input = "pins: 2\nkey M: 0 9\nkey B: {other}\nlock Hall: M, B\n"
    stderr = "STEEP CUT   key \"M\" ({shown}) steps by 9 between pins 1 and 2 (the most is 8)\n"
    expect run_command("- --max-step 8 --min-wafer 2 --fill 0-9", input: input)
      == CommandResult { exit_code: 1, stderr }
  })
}
