// The examples in README.md.
import server/scenarios { run_command }
import ./main { expect_fill, limits, with_tool }

const readme: [u8] = embed "../README.md"
const example: [u8] = embed "../example.txt"
const plan: [u8] = embed "../plan.txt"

// Whether README.md has just these lines as one of its indented blocks.
fn is_shown(text: [u8]) -> Bool {
  lines = text.utf8_lossy().lines().map(line => if line.is_empty() { "\n" } else { "    {line}\n" })
  readme.contains(":\n\n{lines.join("")}\n")
}

test "the example gets the findings that README.md shows" with scenarios {
  with_tool(() => {
    findings = """
      WRONG DOOR  key "Cleaner" (55263) opens "Front door"
      STEEP CUT   key "Store" (37263) steps by 5 between pins 2 and 3 (the most is 4)
      FAIL: 1 wrong door, 1 steep cut and 0 thin wafers in 4 keys and 4 locks
      """
    outcome = run_command("- {limits}", input: example)
    expect outcome.exit_code == 1 and outcome.stdout.ends_with("\n\n{findings}\n")
    expect is_shown(example) and is_shown(outcome.stdout)
  })
}

test "a lost key is replaced and a floor is added as README.md shows" with scenarios {
  with_tool(() => {
    options = "--max-step 5 --fill 1-7"
    lost = plan.utf8_lossy()
    filled = lost.replace("5????", "51211")
    expect is_shown(lost) and is_shown(filled)
    expect_fill(options, lost, [("5????", "51211")])
    expect run_command("- --max-step 5 --min-wafer 2", input: filled).exit_code == 0

    floor = """
      key Floor 2: 7?243
      key 201: 7????
      key 202: 7????
      lock Room 201: Master, Floor 2, 201
      lock Room 202: Master, Floor 2, 202
      """
    changes = [("7?243", "72243"), ("201: 7????", "201: 72215"), ("202: 7????", "202: 72246")]
    expect_fill(options, filled + floor, changes)
  })
}

test "--fill can choose the keys that README.md warns of" with scenarios {
  with_tool(() => {
    options = "--max-step 5 --fill 1-7"
    rooms = "pins: 5\nkey M: 35243\nkey A: ?????\nkey B: ?????\nlock One: M, A\nlock Two: M, B\n"
    expect_fill(options, rooms, [("A: ?????", "A: 11215"), ("B: ?????", "B: 11227")])

    shed = "pins: 3\nkey M: 113\nkey A: 331\nkey New: 1?1\nlock Hall: M, A\nlock Shed: New\n"
    expect_fill(options, shed, [("1?1", "121")])
  })
}

test "the schedules that README.md warns of do pass" with scenarios {
  with_tool(() => {
    input = each(
      "pins: 3\nkey A: 98 99 98\nlock Hall: A\n",
      "pins: 3\nkey M: 135\nlock Hall: M # east" + "key Lost: 135\n",
      "pins: 3\nkey M: 135\nlock Hall: M\n# the end" + "key Lost: 135\n",
    )
    expect run_command("- {limits}", input: input).exit_code == 0
  })
}

test "the report's counts don't show that a lock lost its last key" with scenarios {
  with_tool(() => {
    start = "pins: 3\nkey M: 157\nkey B: 355\nkey A: 357\nlock Shed: A\nlock Hall: M"
    (rest, exit_code) = each((", B", 1), ("", 0))
    outcome = run_command("- {limits}", input: start + rest)
    expect outcome.exit_code == exit_code and outcome.stdout.ends_with(" in 3 keys and 2 locks\n")
  })
}
