#!/bin/sh
# Tests that the built program, $PROGRAM, is quick on large late games that aren't close. It runs in
# an empty folder.
set -eu
. "$(dirname "$0")/helpers.sh"

late_game() { python3 "$(dirname "$0")/late_game.py" "$@"; }

late_game 2 1000 340000 > board
expect_quick board
expect_text out 'Island 59441 is worth'
expect_text out 'Right wins, whoever moves first.'

late_game 2 300 30600 > board
expect_quick board
expect_text out 'Right wins, whoever moves first.'
