// Notes at the ends of lines, and the names that have a # but no note.
import server/scenarios { CommandResult, run_command }
import ./main { expect_fill, limits, refusal_for, with_tool }

const apartments = "pins: 5\nkey M: 35243\nkey Apt: 55243\nkey Apt #4: 55443\nlock Lobby: M, Apt\n"

test "a line can end with a note, which isn't in the report" with scenarios {
  with_tool(() => {
    input = """
      pins: 5  # the old cylinders
      key Master: 35243 #
      key Office: 55443  # two copies, one in the safe
      lock Office: Master, Office  #upstairs: second door

      """
    stdout = """
      lock "Office"
        depths        [3 5] 5 [2 4] 4 3
        combinations  4: 2 intended, 0 wrong, 2 unlisted

      PASS: 0 wrong doors, 0 steep cuts and 0 thin wafers in 2 keys and 1 lock

      """
    expect run_command("- {limits}", input: input) == CommandResult { stdout }
  })
}

test "a note can follow a tab, have digits and # marks, and end with CR LF" with scenarios {
  with_tool(() => {
    input = """
      pins: 3\t# was 4
      key M: 8 10 8\t# 2 copies # 1 spare
      key A: 8 12 8 #3
      lock Room #4: M, A # east: see plan 2

      """
    stdout = """
      lock "Room #4"
        depths        8 [10 12] 8
        combinations  2: 2 intended, 0 wrong, 0 unlisted
          8 10 8  intended "M"
          8 12 8  intended "A"

      PASS: 0 wrong doors, 0 steep cuts and 0 thin wafers in 2 keys and 1 lock

      """
    expect run_command("- {limits} --list", input: input.replace("\n", "\r\n"))
      == CommandResult { stdout }
  })
}

test "a key that's only named in a lock's note isn't meant for that lock" with scenarios {
  with_tool(() => {
    input = """
      # A small shop
      pins: 5
      key Master: 35243
      key Office: 55443
      key Store: 37263
      key Cleaner: 55263 # Fridays
      lock Front door: Master, Office, Store # by day, Cleaner
      lock Closet: Master, Cleaner

      """
    stdout = """
      lock "Front door"
        depths        [3 5] [5 7] [2 4] [4 6] 3
        combinations  16: 3 intended, 1 wrong, 12 unlisted

      lock "Closet"
        depths        [3 5] 5 2 [4 6] 3
        combinations  4: 2 intended, 0 wrong, 2 unlisted

      WRONG DOOR  key "Cleaner" (55263) opens "Front door"
      FAIL: 1 wrong door, 0 steep cuts and 0 thin wafers in 4 keys and 2 locks

      """
    expect run_command("- --max-step 5 --min-wafer 2", input: input)
      == CommandResult { exit_code: 1, stdout }
  })
}

test "a note doesn't complete an entry, and needs a space before it" with scenarios {
  with_tool(() => {
    start = "pins: 5\nkey Master: 35243\nkey Office: 55443"
    for (input, message) in [
      ("pins: 3\nkey M: 1 3 5\nkey A: 1 5 # 5\nlock One: M, A\n", "line 3: this key has 2 cuts"),
      (
        "{start}\nlock Office: Master, # Office\n",
        "line 4: a key's name is missing beside a comma",
      ),
      ("{start}#spare\nlock Office: Master, Office\n", `line 3: can't read "#" as a depth`),
    ] {
      expect refusal_for("- {limits}", input: input).contains(message)
    }
  })
}

test "an entry that lacks its colon is refused, though its note has one" with scenarios {
  with_tool(() => {
    for (lines, number) in [
      ("key Lost 135 # was: 551\nlock Hall: M\n", 3),
      ("key A: 155\nlock Hall M, A # spare: M\n", 4),
    ] {
      errors = refusal_for("- {limits}", input: "pins: 3\nkey M: 135\n{lines}")
      expect errors.starts_with("keycheck: line {number}: a colon may be missing")
    }
  })
}

test "--fill keeps each note as it's written" with scenarios {
  with_tool(() => {
    schedule = """
      pins: 5 # the old cylinders
      key Master: 35243
      key Store: 37263
      key Lost: 55443  # lost in May{each("", "?")}
      key Office: 5????  # cut 2 copies{each("", "? or 3?")}
      lock Office: Master, Office  # repin
      lock Store room: Master, Store
      lock Front door: Master, Office, Store\t# repin, too

      """
    expect_fill("--max-step 5 --fill 1-7", schedule, [("5????", "51211")])
  })
}

test "a lock that lists Apt #4 isn't pinned for Apt" with scenarios {
  with_tool(() => {
    stdout = """
      lock "Lobby"
        depths        [3 5] 5 2 4 3
        combinations  2: 2 intended, 0 wrong, 0 unlisted

      lock "Four"
        depths        [3 5] 5 [2 4] 4 3
        combinations  4: 2 intended, 1 wrong, 1 unlisted

      WRONG DOOR  key "Apt" (55243) opens "Four"
      FAIL: 1 wrong door, 0 steep cuts and 0 thin wafers in 3 keys and 2 locks

      """
    expect run_command("- {limits}", input: "{apartments}lock Four: M, Apt #4\n")
      == CommandResult { exit_code: 1, stdout }
  })
}

test "a lock can list keys with a # in their names, and still have a note" with scenarios {
  with_tool(() => {
    input = """
      pins: 3
      lock Room #4: apt  #4, #7, M # top floor, Spare
      key M: 135
      key Apt #4: 155
      key #7: 335
      key Spare: 531 # kept: in the safe
      lock Safe: Spare #2

      """
    stdout = """
      lock "Room #4"
        depths        [1 3] [3 5] 5
        combinations  4: 3 intended, 0 wrong, 1 unlisted

      lock "Safe"
        depths        5 3 1
        combinations  1: 1 intended, 0 wrong, 0 unlisted

      PASS: 0 wrong doors, 0 steep cuts and 0 thin wafers in 4 keys and 2 locks

      """
    expect run_command("- {limits}", input: input) == CommandResult { stdout }
  })
}

test "a name with a # that only begins like a key's is unknown" with scenarios {
  with_tool(() => {
    (key, listed) = each(("Apt #4", "Apt #5"), ("Apt#4", "Apt #4"), ("Apt #4", "Apt # lobby"))
    input = "{apartments.replace("Apt #4", key)}lock Four: M, {listed}\n"
    errors = refusal_for("- {limits}", input: input)
    expect errors.starts_with("keycheck: line 6: there's no key named \"{listed}\"\n")
  })
}

test "--fill knows the locks of a key with a # in its name" with scenarios {
  with_tool(() => {
    schedule = """
      pins: 3
      key M: 135
      key Apt: 155
      key Apt #4: ??? # who?
      lock Lobby: M, Apt
      lock Four: M, Apt #4 # repin

      """
    expect_fill("--max-step 4 --fill 1-7", schedule, [("???", "137")])
  })
}
