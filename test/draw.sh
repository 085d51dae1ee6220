#!/bin/sh
# Draws a million codes and the largest run with the built program, $PROGRAM.
set -eu
. "$(dirname "$0")/helpers.sh"

expect_exit 0 design caps --alphabet 0-9A-Z --length 12 --checks 2

# A million are drawn, and checked and repaired against, even from a pipe.
expect_exit 0 draw caps may --count 1000000
expect_equal "$(cat out)" "Drew 1000000 codes."
cut -c 1-10 may | "$PROGRAM" complete caps | cmp - may
expect_exit 0 check caps --printed may < may
expect_equal "$(count ': valid$' out)" 1000000
expect_exit 1 repair caps '????????????' --printed may --limit 3
expect_equal "$(sed -n 's/^  //p' out)" "$(LC_ALL=C sort may | sed -n 1,3p)"
last=$(tail -n 1 may)
cat may | expect_exit 0 repair caps "${last%??}??" --printed /dev/stdin
expect_equal "$(cat out)" "$last"

# Brackets count as smudged, though they leave only the one code.
expect_exit 1 repair caps "$(echo "$last" | sed 's/./[&]/g')" --printed may
expect_equal "$(head -n 1 out)" "Not repaired: too little is legible, though 1 printed code fits."

# A second file is noticed on a real disk too, even by its whole path or as a pipe.
for name in "$PWD/may" /dev/stdin; do
  echo "$last" | expect_exit 2 check caps --printed may "$name" "$last"
  expect_equal "$(count 'each file needs its own --printed$' err)" 1
done

# Another process draws other codes. Of 36^10 bodies, two runs of 10 all but never share one.
expect_exit 0 draw caps first --count 10
expect_exit 0 draw caps second --count 10
expect_equal "$(sort -u first second | wc -l | tr -d ' ')" 20

# The largest run, which takes every code of a scheme.
expect_exit 1 design tens --alphabet 0-9 --length 8 --checks 1 --modulus 10
expect_exit 0 draw tens all --count 10000000
expect_equal "$(count . all)" 10000000
expect_equal "$(cut -c 1-7 all | LC_ALL=C sort -u | wc -l | tr -d ' ')" 10000000

# With a million printed, it says exactly how many are left.
expect_exit 1 design six --alphabet 0-9 --length 7 --checks 1 --modulus 10
expect_exit 0 draw six most --count 999997
expect_exit 1 draw six none --count 4 --printed most
expect_equal "$(cat out)" "Not drawn: 4 wanted, 3 left."
