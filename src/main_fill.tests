// What --fill prints, and when it stops.
import server/scenarios { CommandResult, run_command }
import ./main { expect_fill, limits, refusal_for, sound, unsound, with_tool }

const shop = """
  # Who cleans on Fridays?
  pins: 5

  key Master: 35243
  key Office: 55443
  key Store: 37263
  key Cleaner: 5????

  lock Office: Master, Office
  lock Store room: Master, Store
  lock Front door: Master, Office, Store
  lock Closet: Master, Cleaner

  """

test "--fill prints the schedule with its open cuts chosen" with scenarios {
  with_tool(() => {
    expect_fill("--max-step 5 --fill 1-7", shop, [("5????", "51211")])
    expect_fill("--max-step 4 --fill 1-7", sound, [])

    floor = """
      pins: 4
      key GM: 3524
      key Floor: 5724
      key Lost: 5706
      key A1: 57??
      key A2: 57??
      key A3?: 5 7  ? ?
      lock Room 1: GM, Floor, A1
      lock Room 2: GM, Floor, A2
      lock Room 3: GM, Floor, A3?
      lock Hall: GM, Floor, A1, A2, A3?
      lock Roof: GM

      """
    rooms = [("A1: 57??", "A1: 5726"), ("A2: 57??", "A2: 5728"), ("5 7  ? ?", "5 7  4 0")]
    expect_fill("--max-step 7 --fill 0-9", floor, rooms)

    suite = "pins: 3\nkey A: ???\nkey B: 535\nkey M: ???\nlock One: M, A\nlock Two: M, B\n"
    expect_fill("--max-step 4 --fill 3-7", suite, [("A: ???", "A: 337"), ("M: ???", "M: 335")])

    deep =
      "pins: 3\r\nkey M: 8 9 8\r\nkey A: ? ? ?\r\nkey B: ? ? 8\r\nlock One: M, A\r\nlock Two: M, B"
    expect_fill("--max-step 4 --fill 8-12", deep, [("? ? ?", "8 9 10"), ("? ? 8", "8 11 8")])
  })
}

test "--fill stops at a key that has no safe bitting" with scenarios {
  with_tool(() => {
    schedule = """
      pins: 3
      key M: 135
      key A: 1?5
      key B: 1?5
      key Cellar: 1?5
      key D: ???
      lock One: M, A
      lock Two: M, B
      lock Three: M, Cellar
      lock Four: M, D

      """
    changes = [("A: 1?5", "A: 155"), ("B: 1?5", "B: 175")]
    expect_fill("--max-step 6 --fill 1-7", schedule, changes, stuck_at: "Cellar")
  })
}

test "--fill gives the complete keys' faults in place of a schedule" with scenarios {
  with_tool(() => {
    input = shop.replace("5????", "55263").replace("key Store", "key New: ?????\nkey Store")
    stderr = "WRONG DOOR  key \"Cleaner\" (55263) opens \"Front door\"\n"
    expect run_command("- --max-step 5 --min-wafer 2 --fill 1-7", input: "{input}lock Shed: New\n")
      == CommandResult { exit_code: 1, stderr }

    report = run_command("unsound {limits}").stdout.lines()
    faults = report.filter(line => ["WRONG", "STEEP", "THIN"].any(word => line.starts_with(word)))
    open = each("", "key New: ???\nlock Shed: New\n")
    expect run_command("- {limits} --fill 1-7", input: open + unsound)
      == CommandResult { exit_code: 1, stderr: faults.join("\n") + "\n" }
  })
}

test "a depth over 9 puts spaces in --fill's fault lines, even from an open key" with scenarios {
  with_tool(() => {
    (other, shown) = each(("10 9", "0 9"), ("10 ?", "0 9"), ("9 ?", "09"))
    input = "pins: 2\nkey M: 0 9\nkey B: {other}\nlock Hall: M, B\n"
    stderr = "STEEP CUT   key \"M\" ({shown}) steps by 9 between pins 1 and 2 (the most is 8)\n"
    expect run_command("- --max-step 8 --min-wafer 2 --fill 0-9", input: input)
      == CommandResult { exit_code: 1, stderr }
  })
}

test "a ? is unreadable without --fill, and so is a run if the range goes over 9" with scenarios {
  with_tool(() => {
    for (options, input, message) in [
      ("", shop, `line 7: can't read "?" as a depth`),
      ("--fill 8-12", "pins: 3\nkey M: 898\nkey A: ? ? ?\nlock One: M, A\n", "put spaces between"),
    ] {
      expect refusal_for("- {limits} {options}", input: input).contains(message)
    }
  })
}

test "a range over 9 puts no spaces in --fill's fault lines" with scenarios {
  with_tool(() => {
    input = "pins: 2\nkey M: 0 9\nkey B: ? ?\nlock Hall: M, B\n"
    stderr = "STEEP CUT   key \"M\" (09) steps by 9 between pins 1 and 2 (the most is 8)\n"
    expect run_command("- --max-step 8 --min-wafer 2 --fill 0-12", input: input)
      == CommandResult { exit_code: 1, stderr }
  })
}

test "--fill cuts a grand master, and rooms that alternate between two wings" with scenarios {
  with_tool(() => {
    schedule = """
      pins: 4
      key GM: ????
      key East: 5735
      key West: 7535
      key E1: ????
      key W1: ????
      key E2: ????
      key W2: ????
      key E3: ????
      lock E1: GM, East, E1
      lock W1: GM, West, W1
      lock E2: GM, East, E2
      lock W2: GM, West, W2
      lock E3: GM, East, E3

      """
    filled = [
      ("GM: ????", "GM: 1131"),
      ("E1: ????", "E1: 1137"),
      ("W1: ????", "W1: 1151"),
      ("E2: ????", "E2: 1163"),
      ("W2: ????", "W2: 1171"),
      ("E3: ????", "E3: 1361"),
    ]
    expect_fill("--max-step 6 --fill 1-7", schedule, filled)
  })
}
