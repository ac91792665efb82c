#!/bin/sh
# Fills thousands of fully open keys with the built program. Each checksum is of the output from a
# search that started every key at the lowest cuts, which takes minutes.
set -eu

# The time limit allows for a slow machine.
expect_fill() {
  timeout 40 "$PROGRAM" open --max-step 7 --min-wafer 2 --fill 0-9 > filled
  [ "$(cksum < filled)" = "$1" ]
}

# One master, and a key for each room.
awk 'BEGIN {
  print "pins: 6\nkey GM: 313524"
  for (n = 0; n < 4000; n++) print "key " n ": ??????\nlock " n ": GM, " n
}' > open
expect_fill '637673464 144693'

# Ten floor masters, with the rooms listed floor by floor, and then with the floors mixed.
floors() {
  awk -v mixed="$1" 'BEGIN {
    print "pins: 7\nkey GM: 3135246"
    split("57 59 79 75 95 97 55 77 99 53", starts)
    for (floor = 0; floor < 10; floor++) print "key F" floor ": " starts[floor + 1] "35246"
    for (n = 0; n < 2000; n++) {
      floor = mixed ? n % 10 : int(n / 200)
      print "key " n ": ???????\nlock " n ": GM, F" floor ", " n
    }
  }'
}

floors 0 > open
expect_fill '3836858690 80854'
floors 1 > open
expect_fill '254090822 80854'

# Two open keys for each door.
awk 'BEGIN {
  print "pins: 6\nkey GM: 313524"
  for (n = 0; n < 1000; n++) {
    print "key " n "a: ??????\nkey " n "b: ??????\nlock " n ": GM, " n "a, " n "b"
  }
}' > open
expect_fill '3065553864 58473'
