#!/bin/sh
# Fills one open master, over rooms whose keys are already cut.
set -eu
. "$(dirname "$0")/helpers.sh"

# These 3,000 rooms have the first bittings made of 3, 5, 7 and 9.
awk 'BEGIN {
  print "pins: 6\nkey GM: ??????"
  for (n = 0; n < 3000; n++) {
    cuts = ""
    for (pin = 0; pin < 6; pin++) cuts = (3 + 2 * (int(n / 4 ^ pin) % 4)) cuts
    print "key " n ": " cuts "\nlock " n ": GM, " n
  }
}' > open
expect_exit 0 fill_within 20 0-9
sed 's/??????/001001/' open > wanted
expect_same wanted out

# With these scattered rooms, every master lets some key in, in more ways than the search keeps.
awk 'BEGIN {
  print "pins: 11\nkey GM: ???????????"
  for (n = 0; n < 500; n++) {
    cuts = ""
    for (pin = 0; pin < 11; pin++) { state = (75 * state + 74) % 65537; cuts = cuts (3 + 2 * (state % 4)) }
    print "key " n ": " cuts "\nlock " n ": GM, " n
  }
}' > open
expect_exit 1 fill_within 20 3-9
expect_text err 'no safe bitting for key "GM"'

# The widest range isn't walked through to find that a key has no safe bitting.
printf 'pins: 3\nkey M: ? ? ?\nkey A: 0 0 0\nlock Office: M, A\nlock Roof: M\n' > open
expect_exit 1 fill_within 20 0-9223372036854775807
expect_same open out
expect_text err 'no safe bitting for key "M"'
