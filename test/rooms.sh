#!/bin/sh
# Fills thousands of fully open keys with the built program. Each checksum is of the output from a
# search that started every key at the lowest cuts, which takes minutes.
set -eu

# The time limit allows for a slow machine.
expect_fill() {
  timeout 40 "$PROGRAM" open --max-step 7 --min-wafer 2 --fill 0-9 > filled
  [ "$(cksum < filled)" = "$1" ]
}

# One master, and a key for each room.
awk 'BEGIN {
  print "pins: 6\nkey GM: 313524"
  for (n = 0; n < 4000; n++) print "key " n ": ??????\nlock " n ": GM, " n
}' > open
expect_fill '637673464 144693'
