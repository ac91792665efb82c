// The ordinary check's report.
import server/scenarios { CommandResult, run_command }
import ./main { limits, sound, with_tool }

test "a sound schedule passes, from a file or from standard input" with scenarios {
  with_tool(() => {
    report = """
      lock "Office"
        depths        [1 3] 3 5
        combinations  2: 2 intended, 0 wrong, 0 unlisted

      lock "Store"
        depths        1 [3 5] 5
        combinations  2: 2 intended, 0 wrong, 0 unlisted

      PASS: 0 wrong doors, 0 steep cuts and 0 thin wafers in 3 keys and 2 locks

      """
    expect run_command("sound {limits}") == CommandResult { stdout: report }
    expect run_command("{limits} -", input: sound) == CommandResult { stdout: report }
  })
}

test "each finding is named, and the schedule fails" with scenarios {
  with_tool(() => {
    report = """
      lock "Front door"
        depths        [1 3] [3 5] 5
        combinations  4: 1 intended, 3 wrong, 0 unlisted

      lock "Store"
        depths        [1 2 3] [3 5 10] 5
        combinations  9: 3 intended, 2 wrong, 4 unlisted

      WRONG DOOR  key "Master" (1 3 5) opens "Front door"
      WRONG DOOR  key "C" (3 5 5) opens "Front door"
      WRONG DOOR  key "Lost" (3 3 5) opens "Front door"
      WRONG DOOR  key "A" (3 3 5) opens "Store"
      WRONG DOOR  key "B" (1 5 5) opens "Store"
      WRONG DOOR  key "Lost" (3 3 5) opens "Store"
      STEEP CUT   key "D" (2 10 5) steps by 8 between pins 1 and 2 (the most is 4)
      STEEP CUT   key "D" (2 10 5) steps by 5 between pins 2 and 3 (the most is 4)
      THIN WAFER  lock "Store" needs a wafer of 1 at pin 1, between depths 1 and 2 (the least is 2)
      THIN WAFER  lock "Store" needs a wafer of 1 at pin 1, between depths 2 and 3 (the least is 2)
      note        key "Lost" (3 3 5) isn't meant to open any lock
      FAIL: 6 wrong doors, 2 steep cuts and 2 thin wafers in 6 keys and 2 locks

      """
    expect run_command("unsound {limits}") == CommandResult { exit_code: 1, stdout: report }
  })
}

test "--list shows every combination, and the keys that are cut to it" with scenarios {
  with_tool(() => {
    input = "pins: 2\nkey A: 11\nkey B: 33\nkey C: 31\nkey Twin: 33\nlock Office: A, B"
    start = """
      lock "Office"
        depths        [1 3] [1 3]
        combinations  4: 1 intended, 2 wrong, 1 unlisted
          11  intended "A"
          13  unlisted
          31  WRONG "C"
          33  intended "B", WRONG "Twin"

      WRONG DOOR
      """
    outcome = run_command("- --list {limits}", input: input)
    expect outcome.exit_code == 1 and outcome.stdout.starts_with(start)
  })
}

test "a lock gets the key that its line appears to name" with scenarios {
  with_tool(() => {
    keys = "pins: 3\nkey A 1: 135\nkey A1: 555\nkey Lost: 135"
    outcome = run_command("- {limits}", input: "{keys}\nlock Office: A\u{2800}1")
    expect outcome.exit_code == 1
    expect outcome.stdout.contains(`WRONG DOOR  key "Lost" (135) opens "Office"`)
  })
}

test "every bitting in the report has spaces if any key has a depth over 9" with scenarios {
  with_tool(() => {
    input = "pins: 2\nkey M: 0 9\nkey B: 10 9\nlock Hall: M, B\n"
    stdout = """
      lock "Hall"
        depths        [0 10] 9
        combinations  2: 2 intended, 0 wrong, 0 unlisted
          0 9  intended "M"
          10 9  intended "B"

      STEEP CUT   key "M" (0 9) steps by 9 between pins 1 and 2 (the most is 8)
      FAIL: 0 wrong doors, 1 steep cut and 0 thin wafers in 2 keys and 1 lock

      """
    expect run_command("- --max-step 8 --min-wafer 2 --list", input: input)
      == CommandResult { exit_code: 1, stdout }
  })
}

test "a key on no lock is checked, and a key can be too steep at every pin" with scenarios {
  with_tool(() => {
    input = """
      pins: 4
      key Master: 2464
      key Shop: 3484
      key Yard: 2716
      key Retired: 3464
      lock Shop: Master, Shop
      lock Gate: Yard

      """
    stdout = """
      lock "Shop"
        depths        [2 3] 4 [6 8] 4
        combinations  4: 2 intended, 1 wrong, 1 unlisted

      lock "Gate"
        depths        2 7 1 6
        combinations  1: 1 intended, 0 wrong, 0 unlisted

      WRONG DOOR  key "Retired" (3464) opens "Shop"
      STEEP CUT   key "Yard" (2716) steps by 5 between pins 1 and 2 (the most is 4)
      STEEP CUT   key "Yard" (2716) steps by 6 between pins 2 and 3 (the most is 4)
      STEEP CUT   key "Yard" (2716) steps by 5 between pins 3 and 4 (the most is 4)
      THIN WAFER  lock "Shop" needs a wafer of 1 at pin 1, between depths 2 and 3 (the least is 2)
      note        key "Retired" (3464) isn't meant to open any lock
      FAIL: 1 wrong door, 3 steep cuts and 1 thin wafer in 4 keys and 2 locks

      """
    expect run_command("- {limits}", input: input) == CommandResult { exit_code: 1, stdout }
  })
}

test "twins count as one combination, and each opens the other's door" with scenarios {
  with_tool(() => {
    input = """
      pins: 2
      key A: 15
      key B: 33
      key Twin: 33
      key C: 35
      lock Hall: A, B
      lock Shed: Twin, C

      """
    stdout = """
      lock "Hall"
        depths        [1 3] [3 5]
        combinations  4: 1 intended, 2 wrong, 1 unlisted
          13  unlisted
          15  intended "A"
          33  intended "B", WRONG "Twin"
          35  WRONG "C"

      lock "Shed"
        depths        3 [3 5]
        combinations  2: 1 intended, 1 wrong, 0 unlisted
          33  intended "Twin", WRONG "B"
          35  intended "C"

      WRONG DOOR  key "Twin" (33) opens "Hall"
      WRONG DOOR  key "C" (35) opens "Hall"
      WRONG DOOR  key "B" (33) opens "Shed"
      FAIL: 3 wrong doors, 0 steep cuts and 0 thin wafers in 4 keys and 2 locks

      """
    expect run_command("- {limits} --list", input: input) == CommandResult { exit_code: 1, stdout }
  })
}

test "a one-pin schedule's cut can have two digits, and lines can be in any order" with scenarios {
  with_tool(() => {
    input = """
      lock Vault: grand  MASTER, Vault
      key Vault: 14
      key Grand Master: 12
      pins: 1

      """
    stdout = """
      lock "Vault"
        depths        [12 14]
        combinations  2: 2 intended, 0 wrong, 0 unlisted

      PASS: 0 wrong doors, 0 steep cuts and 0 thin wafers in 2 keys and 1 lock

      """
    expect run_command("- --max-step 0 --min-wafer 2", input: input) == CommandResult { stdout }
  })
}

test "a leading zero puts no spaces in the report's bittings" with scenarios {
  with_tool(() => {
    input = """
      pins: 2
      key M: 07 1
      key B: 1 3
      lock Hall: M, B

      """
    stdout = """
      lock "Hall"
        depths        [1 7] [1 3]
        combinations  4: 2 intended, 0 wrong, 2 unlisted
          11  unlisted
          13  intended "B"
          71  intended "M"
          73  unlisted

      PASS: 0 wrong doors, 0 steep cuts and 0 thin wafers in 2 keys and 1 lock

      """
    expect run_command("- --max-step 6 --min-wafer 2 --list", input: input)
      == CommandResult { stdout }
  })
}
