// The ordinary check's report.
import server/scenarios { CommandResult, run_command }
import ./main { limits, sound, with_tool }

test "a sound schedule passes, from a file or from standard input" with scenarios {
  with_tool(() => {
    report = """
      lock "Office"
        depths        [1 3] 3 5
        combinations  2: 2 intended, 0 wrong, 0 unlisted

      lock "Store"
        depths        1 [3 5] 5
        combinations  2: 2 intended, 0 wrong, 0 unlisted

      PASS: 0 wrong doors, 0 steep cuts and 0 thin wafers in 3 keys and 2 locks

      """
    expect run_command("sound {limits}") == CommandResult { stdout: report }
    expect run_command("{limits} -", input: sound) == CommandResult { stdout: report }
  })
}

test "each finding is named, and the schedule fails" with scenarios {
  with_tool(() => {
    report = """
      lock "Front door"
        depths        [1 3] [3 5] 5
        combinations  4: 1 intended, 3 wrong, 0 unlisted

      lock "Store"
        depths        [1 2 3] [3 5 10] 5
        combinations  9: 3 intended, 2 wrong, 4 unlisted

      WRONG DOOR  key "Master" (1 3 5) opens "Front door"
      WRONG DOOR  key "C" (3 5 5) opens "Front door"
      WRONG DOOR  key "Lost" (3 3 5) opens "Front door"
      WRONG DOOR  key "A" (3 3 5) opens "Store"
      WRONG DOOR  key "B" (1 5 5) opens "Store"
      WRONG DOOR  key "Lost" (3 3 5) opens "Store"
      STEEP CUT   key "D" (2 10 5) steps by 8 between pins 1 and 2 (the most is 4)
      STEEP CUT   key "D" (2 10 5) steps by 5 between pins 2 and 3 (the most is 4)
      THIN WAFER  lock "Store" needs a wafer of 1 at pin 1, between depths 1 and 2 (the least is 2)
      THIN WAFER  lock "Store" needs a wafer of 1 at pin 1, between depths 2 and 3 (the least is 2)
      note        key "Lost" (3 3 5) isn't meant to open any lock
      FAIL: 6 wrong doors, 2 steep cuts and 2 thin wafers in 6 keys and 2 locks

      """
    expect run_command("unsound {limits}") == CommandResult { exit_code: 1, stdout: report }
  })
}

test "--list shows every combination, and the keys that are cut to it" with scenarios {
  with_tool(() => {
    input = "pins: 2\nkey A: 11\nkey B: 33\nkey C: 31\nkey Twin: 33\nlock Office: A, B"
    start = """
      lock "Office"
        depths        [1 3] [1 3]
        combinations  4: 1 intended, 2 wrong, 1 unlisted
          11  intended "A"
          13  unlisted
          31  WRONG "C"
          33  intended "B", WRONG "Twin"

      WRONG DOOR
      """
    outcome = run_command("- --list {limits}", input: input)
    expect outcome.exit_code == 1 and outcome.stdout.starts_with(start)
  })
}

test "a lock gets the key that its line appears to name" with scenarios {
  with_tool(() => {
    keys = "pins: 3\nkey A 1: 135\nkey A1: 555\nkey Lost: 135"
    outcome = run_command("- {limits}", input: "{keys}\nlock Office: A\u{2800}1")
    expect outcome.exit_code == 1
    expect outcome.stdout.contains(`WRONG DOOR  key "Lost" (135) opens "Office"`)
  })
}

test "every bitting in the report has spaces if any key has a depth over 9" with scenarios {
  with_tool(() => {
    input = "pins: 2\nkey M: 0 9\nkey B: 10 9\nlock Hall: M, B\n"
    stdout = """
      lock "Hall"
        depths        [0 10] 9
        combinations  2: 2 intended, 0 wrong, 0 unlisted
          0 9  intended "M"
          10 9  intended "B"

      STEEP CUT   key "M" (0 9) steps by 9 between pins 1 and 2 (the most is 8)
      FAIL: 0 wrong doors, 1 steep cut and 0 thin wafers in 2 keys and 1 lock

      """
    expect run_command("- --max-step 8 --min-wafer 2 --list", input: input)
      == CommandResult { exit_code: 1, stdout }
  })
}
