#!/bin/sh
# Draws runs with the built program, $PROGRAM: a million codes, the largest run, and one for which
# too few are left.
set -eu
. "$(dirname "$0")/helpers.sh"

expect_exit 0 design two_checks --alphabet 0-9A-Z --length 12 --checks 2

# A million are drawn, and each is the code that complete gives its body.
expect_exit 0 draw two_checks may --count 1000000
expect_equal "$(cat out)" "Drew 1000000 codes."
cut -c 1-10 may | "$PROGRAM" complete two_checks | cmp - may

# Another process draws other codes. Of 36^10 bodies, two runs of 10 all but never share one.
expect_exit 0 draw two_checks first --count 10
expect_exit 0 draw two_checks second --count 10
expect_equal "$(sort -u first second | wc -l | tr -d ' ')" 20

# The largest run, which takes every code of a scheme.
expect_exit 1 design tens --alphabet 0-9 --length 8 --checks 1 --modulus 10
expect_exit 0 draw tens all --count 10000000
expect_equal "$(count . all)" 10000000
expect_equal "$(cut -c 1-7 all | LC_ALL=C sort -u | wc -l | tr -d ' ')" 10000000

# With a million printed, it says exactly how many are left.
expect_exit 1 design six --alphabet 0-9 --length 7 --checks 1 --modulus 10
expect_exit 0 draw six most --count 999997
expect_exit 1 draw six none --count 4 --printed most
expect_equal "$(cat out)" "Not drawn: 4 wanted, 3 left."
