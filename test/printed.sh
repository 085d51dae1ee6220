#!/bin/sh
# Checks and repairs against a million printed codes with the built program, $PROGRAM. That includes
# a code that's over half smudged, and a file's name that stands as a code.
set -eu
. "$(dirname "$0")/helpers.sh"

expect_exit 0 design two_checks --alphabet 0-9A-Z --length 12 --checks 2
expect_exit 0 draw two_checks may --count 1000000

# Every one is valid, and can be a reading, even from a pipe.
expect_exit 0 check two_checks --printed may < may
expect_equal "$(count ': valid$' out)" 1000000
expect_exit 1 repair two_checks '????????????' --printed may --limit 3
expect_equal "$(sed -n 's/^  //p' out)" "$(LC_ALL=C sort may | sed -n 1,3p)"
last=$(tail -n 1 may)
cat may | expect_exit 0 repair two_checks "${last%??}??" --printed /dev/stdin
expect_equal "$(cat out)" "$last"

# Brackets count as smudged, though they leave only the one code.
expect_exit 1 repair two_checks "$(echo "$last" | sed 's/./[&]/g')" --printed may
expect_equal "$(head -n 1 out)" "Not repaired: too little is legible, though 1 printed code fits."

# A second file is noticed on a real disk too, even by its whole path or as a pipe.
for name in "$PWD/may" /dev/stdin; do
  echo "$last" | expect_exit 2 check two_checks --printed may "$name" "$last"
  expect_equal "$(count 'each file needs its own --printed$' err)" 1
done
