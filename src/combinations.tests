import ./audit { Audit }
import ./reader
import ./schedule { Limits }

// The first lock's total, and its intended, wrong and unlisted combinations.
fn tally_of(text: Str) -> Text {
  schedule = reader.read_schedule(text)
  audit = Audit.of(schedule, Limits { max_step: 9, min_wafer: 1 }).locks[0]
  tally = Account.of(schedule, 0, audit).tally
  "{tally.total} = {tally.intended} + {tally.wrong} + {tally.unlisted}"
}

test "a lock with one key accepts just that key" {
  expect tally_of("pins: 3\nkey A: 123\nkey B: 124\nlock D: A") == "1 = 1 + 0 + 0"
}

test "each mixture is counted as wrong or unlisted" {
  expect tally_of("pins: 3\nkey A: 111\nkey B: 331\nkey C: 551\nkey X: 151\nlock D: A, B, C")
    == "9 = 3 + 1 + 5"
}

test "twins are one combination, which is wrong if either of them is" {
  keys = "pins: 2\nkey A: 11\nkey Twin: 11\nkey B: 33\n"
  expect tally_of("{keys}lock D: A, Twin, B") == "4 = 2 + 0 + 2"
  expect tally_of("{keys}lock D: A, B") == "4 = 1 + 1 + 2"
}

test "a count that's too large for 64 bits is exact" {
  expect tally_of("pins: 70\nkey A: {"1".repeat(70)}\nkey B: {"3".repeat(70)}\nlock D: A, B")
    == "1180591620717411303424 = 2 + 0 + 1180591620717411303422"
}
