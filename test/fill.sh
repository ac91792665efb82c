#!/bin/sh
# Fills a whole building with the built program: ten floor masters, with 50 open keys under each.
set -eu

# With "floor", a room's key starts with its floor master's two cuts. With "none", it's all open.
building() {
  awk -v given="$1" 'BEGIN {
    print "pins: 6\nkey GM: 313524"
    split("57 59 79 75 95 97 55 77 99 53", starts)
    for (floor = 1; floor <= 10; floor++) {
      print "key F" floor ": " starts[floor] "3524"
      hall = "lock Hall " floor ": GM, F" floor
      for (n = 1; n <= 50; n++) {
        room = floor "-" n
        print "key " room ": " (given == "floor" ? starts[floor] : "??") "????"
        print "lock Room " room ": GM, F" floor ", " room
        hall = hall ", " room
      }
      if (given == "floor") print hall
    }
  }'
}

# Each takes under a second. The time limit allows for a slow machine.
for given in floor none; do
  building $given > open
  timeout 20 "$PROGRAM" open --max-step 7 --min-wafer 2 --fill 0-9 > filled
  "$PROGRAM" filled --max-step 7 --min-wafer 2 > out
  grep -qxF 'PASS: 0 wrong doors, 0 steep cuts and 0 thin wafers in 511 keys and '"$(grep -c ^lock open)"' locks' out

  # Each byte that changed was a ?, which is 77 in octal, and all of them changed.
  [ "$(wc -c < open)" = "$(wc -c < filled)" ]
  [ "$(cmp -l open filled | awk '$2 != 77' | wc -l)" = 0 ]
  [ "$(grep -c '?' filled)" = 0 ]
done

# One open master, over 3,000 rooms that have the first bittings made of 3, 5, 7 and 9.
awk 'BEGIN {
  print "pins: 6\nkey GM: ??????"
  for (n = 0; n < 3000; n++) {
    cuts = ""
    for (pin = 0; pin < 6; pin++) cuts = (3 + 2 * (int(n / 4 ^ pin) % 4)) cuts
    print "key " n ": " cuts "\nlock " n ": GM, " n
  }
}' > open
timeout 20 "$PROGRAM" open --max-step 7 --min-wafer 2 --fill 0-9 > filled
sed 's/??????/001001/' open | cmp - filled

# With these scattered rooms, every master lets some key in, in more ways than the search keeps.
awk 'BEGIN {
  print "pins: 11\nkey GM: ???????????"
  for (n = 0; n < 500; n++) {
    cuts = ""
    for (pin = 0; pin < 11; pin++) { state = (75 * state + 74) % 65537; cuts = cuts (3 + 2 * (state % 4)) }
    print "key " n ": " cuts "\nlock " n ": GM, " n
  }
}' > open
code=0
timeout 20 "$PROGRAM" open --max-step 7 --min-wafer 2 --fill 3-9 > out 2> err || code=$?
[ "$code" = 1 ]
grep -qF 'no safe bitting for key "GM"' err

# The widest range isn't walked through to find that a key has no safe bitting.
printf 'pins: 3\nkey M: ? ? ?\nkey A: 0 0 0\nlock Office: M, A\nlock Roof: M\n' > open
code=0
timeout 20 "$PROGRAM" open --max-step 7 --min-wafer 2 --fill 0-9223372036854775807 > out 2> err || code=$?
[ "$code" = 1 ]
cmp open out
grep -qF 'no safe bitting for key "M"' err
