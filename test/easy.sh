#!/bin/sh
# Tests that the built program, $PROGRAM, is quick on easy boards. It runs in an empty folder.
set -eu
. "$(dirname "$0")/helpers.sh"

# Each of these takes a few seconds at most.
expect_quick() { expect_exit 0 "$PROGRAM" "$@" --seconds 20; }

# An upright bar can't be laid in one row, even if it fits in another island.
"$PROGRAM" --empty 1x1200 -l xxx -r xxx > usual
expect_exit 0 "$PROGRAM" --empty 1x1200 -l xxx -r xxx -l x/x/x --seconds 2
expect_text out 'The board is worth *16'
cmp usual out

printf '%3000s\n\n \n \n \n' '' | tr ' ' . > strips
expect_quick strips -l xxx -r xxx -l x/x/x
expect_text out 'The board is worth 1*33'
