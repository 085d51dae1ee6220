#!/bin/sh
# Completes a million bodies with the built program, $PROGRAM, then checks the codes and repairs
# one. It also sends them to a full disk and to a pipe that closes early.
set -eu
. "$(dirname "$0")/helpers.sh"

# Every one of a million bodies is either completed or reported, and all that are completed pass.
expect_exit 0 design all_kinds --alphabet 0-9A-Z --length 12 --mistakes all --look-alikes 0OQ,8B
awk 'BEGIN { for (n = 1; n <= 1000000; n++) printf "CAP%07d\n", n * 7 }' > bodies
expect_exit 1 complete all_kinds < bodies
mv out codes
sed 's/^prizecode: skipped \(.*\): no check characters fit it$/\1/' err > skipped
cut -c 1-10 codes | cat - skipped | LC_ALL=C sort | cmp - bodies
expect_equal "$(count . codes)" 922908  # The rest would need a check character worth 36.
expect_exit 0 check all_kinds < codes
expect_equal "$(count ': valid$' out)" "$(count . codes)"

# None of them passes with two characters swapped, and two smudges can be solved.
sed 's/^\(..\)\(.\)\(.\)/\1\3\2/' codes > swapped
expect_exit 1 check all_kinds < swapped
expect_equal "$(count ': invalid, it fails the check$' out)" "$(count . codes)"
last=$(tail -n 1 codes)
expect_exit 0 repair all_kinds "$(echo "$last" | sed 's/./?/2; s/./?/9')"
expect_equal "$(cat out)" "$last"

# Codes that couldn't be written aren't mistaken for bodies that were skipped.
if [ -w /dev/full ]; then
  code=0
  head -n 1000 bodies | "$PROGRAM" complete all_kinds > /dev/full 2> err || code=$?
  expect_equal "$code" 2
  expect_equal "$(tail -n 1 err)" "prizecode: the output couldn't all be written"
fi

# A pipe that's closed early ends it quietly, as it does other commands, and never with a yes or a no.
{ "$PROGRAM" check all_kinds < codes || echo $? > status; } | head -n 1 > out
expect_equal "$(cat status)" 141
