#!/bin/sh
# Designs, repairs, audits, draws and checks codes of 1,000 characters with the built program,
# $PROGRAM.
set -eu
. "$(dirname "$0")/helpers.sh"

# The longest code, wholly smudged, and with more weaknesses than are listed.
expect_exit 0 design long --alphabet 0-9A-Z --length 1000 --checks 2
expect_exit 1 repair long "$(printf '%01000d' 0 | tr 0 '?')" --limit 1000
expect_equal "$(count '^  [0-9A-Z]*$' out)" 1000
expect_exit 1 audit long --mistakes double --limit 500
awk '/->/ { print $6; print $7 }' out > witnesses
expect_exit 0 check long < witnesses
expect_equal "$(count ': valid$' out)" 1000
expect_exit 0 draw long long-run --count 1000
expect_exit 0 check long --printed long-run < long-run
