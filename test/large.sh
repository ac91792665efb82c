#!/bin/sh
# Runs the built program on a schedule the size of a campus, a very long listing and many findings.
set -eu

# 4,096 offices each have a key of their own and the master, and one entrance takes all of those
# keys. No office key shares a depth with the master, so none opens another office.
awk 'BEGIN {
  print "pins: 6"
  print "key Master: 000000"
  for (n = 0; n < 4096; n++) {
    cuts = ""
    for (pin = 0; pin < 6; pin++) cuts = cuts (2 + 2 * (int(n / 4 ^ pin) % 4))
    print "key K" n ": " cuts
    print "lock Office " n ": Master, K" n
  }
  printf "lock Entrance: Master"
  for (n = 0; n < 4096; n++) printf ", K%d", n
  print ""
}' > campus
"$PROGRAM" campus --max-step 8 --min-wafer 2 > out
grep -qxF '  combinations  15,625: 4,097 intended, 0 wrong, 11,528 unlisted' out
grep -qxF 'PASS: 0 wrong doors, 0 steep cuts and 0 thin wafers in 4,097 keys and 4,097 locks' out

# This key opens the 4 offices that agree with its five 2s, and the entrance.
echo 'key Stray: 222220' >> campus
code=0
"$PROGRAM" campus --max-step 8 --min-wafer 2 > out || code=$?
[ "$code" = 1 ]
[ "$(grep -c '^WRONG DOOR  key "Stray"' out)" = 5 ]
grep -q '^FAIL: 5 wrong doors, 0 steep cuts and 0 thin wafers' out

# Two keys that differ at each of 20 pins make 2^20 combinations.
cat > wide <<'END'
pins: 20
key A: 11111111111111111111
key B: 33333333333333333333
lock Vault: A, B
END
"$PROGRAM" wide --list --max-step 8 --min-wafer 2 > out
[ "$(grep -c '  unlisted$' out)" = 1048574 ]

# No finding is left out of a long report. Each key is too steep and has a twin that isn't meant for
# the lock, and the lock's depths are all 1 apart.
awk 'BEGIN {
  print "pins: 2"
  for (n = 0; n < 3000; n++) print "key K" n ": " n " " n + 9 "\nkey Twin " n ": " n " " n + 9
  printf "lock Hall: K0"
  for (n = 1; n < 3000; n++) printf ", K%d", n
  print ""
}' > faulty
code=0
"$PROGRAM" faulty --max-step 8 --min-wafer 2 > out || code=$?
[ "$code" = 1 ]
[ "$(sort -u out | grep -c '^WRONG DOOR  key "Twin ')" = 3000 ]
[ "$(sort -u out | grep -c '^STEEP CUT ')" = 6000 ]
[ "$(sort -u out | grep -c '^THIN WAFER ')" = 5998 ]
grep -qxF '  combinations  9,000,000: 0 intended, 3,000 wrong, 8,997,000 unlisted' out
grep -qxF 'FAIL: 3,000 wrong doors, 6,000 steep cuts and 5,998 thin wafers in 6,000 keys and 1 lock' out
