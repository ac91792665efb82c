#!/bin/sh
# Checks a schedule the size of a campus, a very long listing and many findings.
set -eu
. "$(dirname "$0")/helpers.sh"

check() { "$PROGRAM" "$@" --max-step 8 --min-wafer 2; }

# 4,096 offices each have a key of their own and the master, and one entrance takes all of those
# keys. No office key shares a depth with the master, so none opens another office.
awk 'BEGIN {
  print "pins: 6"
  print "key Master: 000000"
  for (n = 0; n < 4096; n++) {
    cuts = ""
    for (pin = 0; pin < 6; pin++) cuts = cuts (2 + 2 * (int(n / 4 ^ pin) % 4))
    print "key K" n ": " cuts
    print "lock Office " n ": Master, K" n
  }
  printf "lock Entrance: Master"
  for (n = 0; n < 4096; n++) printf ", K%d", n
  print ""
}' > campus
expect_exit 0 check campus
expect_line out '  combinations  15,625: 4,097 intended, 0 wrong, 11,528 unlisted'
expect_line out 'PASS: 0 wrong doors, 0 steep cuts and 0 thin wafers in 4,097 keys and 4,097 locks'

# This key opens the 4 offices that agree with its five 2s, and the entrance.
echo 'key Stray: 222220' >> campus
expect_exit 1 check campus
expect_equal "the count of Stray's wrong doors" 5 "$(grep -c '^WRONG DOOR  key "Stray"' out)"
expect_line out 'FAIL: 5 wrong doors, 0 steep cuts and 0 thin wafers in 4,098 keys and 4,097 locks'

# Two keys that differ at each of 20 pins make 2^20 combinations.
cat > wide <<'END'
pins: 20
key A: 11111111111111111111
key B: 33333333333333333333
lock Vault: A, B
END
expect_exit 0 check wide --list
expect_equal "the count of unlisted combinations" 1048574 "$(grep -c '  unlisted$' out)"

# No finding is left out of a long report. Each key is too steep and has a twin that isn't meant for
# the lock, and the lock's depths are all 1 apart.
awk 'BEGIN {
  print "pins: 2"
  for (n = 0; n < 3000; n++) print "key K" n ": " n " " n + 9 "\nkey Twin " n ": " n " " n + 9
  printf "lock Hall: K0"
  for (n = 1; n < 3000; n++) printf ", K%d", n
  print ""
}' > faulty
expect_exit 1 check faulty
expect_equal "the count of different wrong doors" 3000 "$(sort -u out | grep -c '^WRONG DOOR  key "Twin ')"
expect_equal "the count of different steep cuts" 6000 "$(sort -u out | grep -c '^STEEP CUT ')"
expect_equal "the count of different thin wafers" 5998 "$(sort -u out | grep -c '^THIN WAFER ')"
expect_line out '  combinations  9,000,000: 0 intended, 3,000 wrong, 8,997,000 unlisted'
expect_line out 'FAIL: 3,000 wrong doors, 6,000 steep cuts and 5,998 thin wafers in 6,000 keys and 1 lock'
