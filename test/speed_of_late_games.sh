#!/bin/sh
# Tests that the built program, $PROGRAM, is quick on large late games that aren't close. It runs in
# an empty folder.
set -eu
. "$(dirname "$0")/helpers.sh"

late_game() { python3 "$(dirname "$0")/late_game.py" "$@"; }

late_game 2 1000 340000 > board
expect_quick board
expect_text out 'Island 59441 is worth'
expect_text out 'Right wins, whoever moves first.'

late_game 2 300 30600 > board
expect_quick board
expect_text out 'Right wins, whoever moves first.'

# Whoever has the board's mean on their side wins, if it's at least 8 moves.
for game in '3 1000 340000' '4 1000 350000' '5 600 122000' '6 600 125000' '3 300 30600' \
    '11 300 30600' '12 300 30600' '6 300 31500' '7 200 13600' '8 200 13600'; do
  late_game $game > board
  for effort in '' '--effort 0' '--effort 1000'; do
    expect_quick board --advise 0 $effort
    leader=$(awk '/^The board has mean/ {
      mean = split($5, sides, "/") == 2 ? sides[1] / sides[2] : sides[1]
      print (mean >= 8 ? "Left" : mean <= -8 ? "Right" : "Nobody")
    }' out)
    grep -qx "$leader wins, whoever moves first." out || { echo "$game: $leader leads"; exit 1; }

    # Only the total depends on the effort.
    grep -vE '^The board is worth|^  G|^G1 and|^$' out > "rest$effort"
    cmp rest "rest$effort"
  done
done
