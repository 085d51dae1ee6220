#!/bin/sh
# Repairs a misread look-alike with the built program, $PROGRAM, against a million printed codes and
# in the longest code.
set -eu
. "$(dirname "$0")/helpers.sh"

# With two checks that catch any two wrong characters, only the code that was printed can fit.
expect_exit 0 design doubles --alphabet 0-9A-Z --length 12 --mistakes double --look-alikes 0OQ,1I,8B
expect_exit 0 draw doubles may --count 1000000
meant=$(grep 0 may | tail -n 1)
typed=$(echo "$meant" | sed 's/0/O/')
expect_exit 1 repair doubles "$typed" --printed may
expect_exit 0 repair doubles "$typed" --printed may --misread
expect_equal "$(cat out)" "$meant"

# Every printed code that begins with 0 or Q is a reading of O, if none begins with O itself.
grep -v '^O' may > june
expect_exit 1 repair doubles 'O???????????' --printed june --misread --limit 1000000
sed -n 's/^  //p' out > listed
grep '^[0Q]' june | LC_ALL=C sort | cmp - listed

# In the longest code, every character may have been misread. The first reading is the one meant.
expect_exit 0 design long_alike --alphabet 0-9A-Z --length 1000 --checks 2 --look-alikes 0OQ
expect_exit 1 repair long_alike "$(printf 'O%0999d' 0)" --misread
sed -n 's/^  //p' out > listed
expect_equal "$(head -n 1 listed)" "$(printf '%01000d' 0)"
expect_exit 0 check long_alike < listed

# With a ?, every one of them is tried, though something fits as typed.
expect_exit 0 repair long_alike "$(printf '??%0998d' 0)"
expect_equal "$(cat out)" "$(printf '%01000d' 0)"
expect_exit 1 repair long_alike "$(printf '??%0998d' 0)" --misread --limit 2000
sed -n 's/^  //p' out > listed
expect_equal "$(head -n 1 listed)" "$(printf '%01000d' 0)"
expect_equal "$(head -n 1 out)" "Not repaired: $(count . listed) readings fit."
LC_ALL=C sort -cu listed
expect_exit 0 check long_alike < listed
