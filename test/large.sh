#!/bin/sh
# Runs the built program on a schedule the size of a campus, and on a very long listing.
set -eu

# 4,096 offices each have a key of their own and the master, and one entrance takes all of those
# keys. No office key shares a depth with the master, so none opens another office.
awk 'BEGIN {
  print "pins: 6"
  print "key Master: 000000"
  for (n = 0; n < 4096; n++) {
    cuts = ""
    for (pin = 0; pin < 6; pin++) cuts = cuts (2 + 2 * (int(n / 4 ^ pin) % 4))
    print "key K" n ": " cuts
    print "lock Office " n ": Master, K" n
  }
  printf "lock Entrance: Master"
  for (n = 0; n < 4096; n++) printf ", K%d", n
  print ""
}' > campus
"$PROGRAM" campus --max-step 8 --min-wafer 2 > out
grep -qxF '  combinations  15,625: 4,097 intended, 0 wrong, 11,528 unlisted' out
grep -qxF 'PASS: 0 wrong doors, 0 steep cuts and 0 thin wafers in 4,097 keys and 4,097 locks' out

# This key opens the 4 offices that agree with its five 2s, and the entrance.
echo 'key Stray: 222220' >> campus
code=0
"$PROGRAM" campus --max-step 8 --min-wafer 2 > out || code=$?
[ "$code" = 1 ]
[ "$(grep -c '^WRONG DOOR  key "Stray"' out)" = 5 ]
grep -q '^FAIL: 5 wrong doors, 0 steep cuts and 0 thin wafers' out

# Two keys that differ at each of 20 pins make 2^20 combinations.
cat > wide <<'END'
pins: 20
key A: 11111111111111111111
key B: 33333333333333333333
lock Vault: A, B
END
"$PROGRAM" wide --list --max-step 8 --min-wafer 2 > out
[ "$(grep -c '  unlisted$' out)" = 1048574 ]
