#!/bin/sh
# Fills hundreds or thousands of open room keys, under masters that are already cut.
set -eu
. "$(dirname "$0")/helpers.sh"

# Ten floor masters, with 50 open keys under each. With "floor", a room's key starts with its floor
# master's two cuts. With "none", it's all open.
building() {
  awk -v given="$1" 'BEGIN {
    print "pins: 6\nkey GM: 313524"
    split("57 59 79 75 95 97 55 77 99 53", starts)
    for (floor = 1; floor <= 10; floor++) {
      print "key F" floor ": " starts[floor] "3524"
      hall = "lock Hall " floor ": GM, F" floor
      for (n = 1; n <= 50; n++) {
        room = floor "-" n
        print "key " room ": " (given == "floor" ? starts[floor] : "??") "????"
        print "lock Room " room ": GM, F" floor ", " room
        hall = hall ", " room
      }
      if (given == "floor") print hall
    }
  }'
}

for given in floor none; do
  building $given > open
  expect_exit 0 fill_within 20 0-9
  mv out filled
  expect_exit 0 "$PROGRAM" filled --max-step 7 --min-wafer 2
  expect_line out "PASS: 0 wrong doors, 0 steep cuts and 0 thin wafers in 511 keys and $(grep -c ^lock open) locks"

  # Each byte that changed was a ?, which is 77 in octal, and all of them changed.
  expect_equal "the filled schedule's size" "$(wc -c < open)" "$(wc -c < filled)"
  expect_equal "the count of other bytes that changed" 0 "$(cmp -l open filled | awk '$2 != 77' | wc -l)"
  expect_equal "the count of lines that still have a ?" 0 "$(grep -c '?' filled)"
done

# Each checksum below is of the output from a search that started every key at the lowest cuts,
# which takes minutes.
expect_fill() {
  expect_exit 0 fill_within 40 0-9
  expect_equal "the filled schedule's checksum" "$1" "$(cksum < out)"
}

# One master, and a key for each room.
awk 'BEGIN {
  print "pins: 6\nkey GM: 313524"
  for (n = 0; n < 4000; n++) print "key " n ": ??????\nlock " n ": GM, " n
}' > open
expect_fill '637673464 144693'

# Ten floor masters, with the rooms listed floor by floor, and then with the floors mixed.
floors() {
  awk -v mixed="$1" 'BEGIN {
    print "pins: 7\nkey GM: 3135246"
    split("57 59 79 75 95 97 55 77 99 53", starts)
    for (floor = 0; floor < 10; floor++) print "key F" floor ": " starts[floor + 1] "35246"
    for (n = 0; n < 2000; n++) {
      floor = mixed ? n % 10 : int(n / 200)
      print "key " n ": ???????\nlock " n ": GM, F" floor ", " n
    }
  }'
}

floors 0 > open
expect_fill '3836858690 80854'
floors 1 > open
expect_fill '254090822 80854'

# Two open keys for each door.
awk 'BEGIN {
  print "pins: 6\nkey GM: 313524"
  for (n = 0; n < 1000; n++) {
    print "key " n "a: ??????\nkey " n "b: ??????\nlock " n ": GM, " n "a, " n "b"
  }
}' > open
expect_fill '3065553864 58473'
