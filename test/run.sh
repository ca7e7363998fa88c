#!/bin/sh
# Tests the output and exit codes of the built program, $PROGRAM. It runs in an empty folder.
set -eu
. "$(dirname "$0")/helpers.sh"

printf '..#.#\n..#.#\n###..\n' > board
expect_exit 0 "$PROGRAM" board
expect_text out 'The board is worth {3/2|-1/2}'
expect_text out 'Whoever moves first wins.'

# Whoever lays their dominoes along the longer side wins.
expect_exit 0 "$PROGRAM" --empty 4x8
expect_text out 'Right wins, whoever moves first.'

# These four answers were found by trying every move, which took 15 to 55 seconds each.
expect_exit 0 "$PROGRAM" --empty 6x6
expect_text out 'worth G1, which stops at 1 if Left starts and at -1 if Right does'
expect_text out 'f1-f2, a3-a4, b3-b4, c3-c4, d3-d4, e3-e4, f3-f4, a5-a6,'

# Its advice has to come within the default limits. The best moves score the stops above.
expect_exit 0 "$PROGRAM" --empty 6x6 --advise 3
expect_text out 'Island 1 has mean 0 and temperature 1'
expect_text out 'b1-b2 in island 1 scores 1 and wins'
expect_text out 'a2-b2 in island 1 scores -1 and wins'

expect_exit 0 "$PROGRAM" "$(dirname "$0")/winding.txt"
expect_text out 'Island 1 is worth G1, which stops at 5/2 if Left starts and at 1 if Right does'
expect_text out 'The board is worth G2, which stops at 6 if Left starts and at 9/2 if Right does'

expect_exit 0 "$PROGRAM" "$(dirname "$0")/bars.txt" -l x/x/x -r xxx
expect_text out 'worth G1, which stops at 3/4 if Left starts and at -13/4 if Right does'
expect_text out 'in island 1: b1-b2-b3, c1-c2-c3'

expect_exit 0 "$PROGRAM" "$(dirname "$0")/impartial.txt" -l x/x -l xx -r x/x -r xx
expect_text out 'The board is worth *16'
expect_text out 'in island 1: a4-a5, d4-d5, d5-d6, g5-g6, g6-g7, b7-c7'

# These take a few seconds in halves. By shapes, they took a minute each, and had the same values.
for size in 4x9 5x7; do
  expect_exit 0 timeout 30 "$PROGRAM" --empty "$size" -l x/x -l xx -r x/x -r xx
  grep -qx 'The board is worth \*' out || { echo "$size: expected *, but got: $(cat out)"; exit 1; }
done

# A late game with 25 islands. The canonical form of its total takes minutes to find, and agrees.
expect_exit 0 "$PROGRAM" "$(dirname "$0")/late.txt"
expect_text out 'Right wins, whoever moves first.'

# The best moves score that canonical form's stops, however many terms the total is left in.
for effort in 1000 1000000; do
  expect_exit 0 "$PROGRAM" "$(dirname "$0")/late.txt" --advise 3 --effort "$effort"
  expect_text out 'x19-x20 in island 21 scores -11/2 and loses'
  expect_text out 'w20-x20 in island 21 scores -29/4 and wins'
  grep -E ' has mean | best moves| scores ' out > "advice-$effort"
done
cmp advice-1000 advice-1000000

# A strip that's too long for one word.
expect_exit 0 "$PROGRAM" --empty 1x201
expect_text out 'The board is worth -100'

# Dawson's Kayles repeats with a period of 34, so 4,030 squares are worth as much as 86 are.
expect_exit 0 timeout 30 "$PROGRAM" --empty 1x4030 -l xx -r xx
expect_text out 'The board is worth *9'

# With a bar of three for both players, these strips are worth *18, *33 and *18, and their moves
# leave nimbers above *100.
for length in 4000 3000 1000; do printf "%${length}s\n\n" '' | tr ' ' .; done > strips
expect_exit 0 timeout 30 "$PROGRAM" strips -l xxx -r xxx
expect_text out 'The board is worth *33'

# The largest board, as 333 rows of 250 islands. Each is {2|-1/2}, and two of those make 3/2.
awk 'BEGIN {
  for (i = 0; i < 250; i++) { free = free "...#"; wall = wall "####" }
  for (row = 0; row < 1000; row++) print (row % 3 == 0 ? wall : free)
}' > largest
expect_exit 0 "$PROGRAM" largest
expect_text out 'Island 83250 is worth {2|-1/2}'
expect_text out 'The board is worth 124875/2'

expect_exit 0 "$PROGRAM" largest --advise 1000000
expect_text out 'The board has mean 124875/2'
expect_text out "Left's best moves, 249750 of 249750:"
expect_text out "Right's best moves, 333000 of 333000:"

# Its only fractions are halves and quarters, and --decimal changes nothing else.
awk '{
  while (match($0, /[0-9]+\/[0-9]+/)) {
    split(substr($0, RSTART, RLENGTH), sides, "/")
    $0 = substr($0, 1, RSTART - 1) sprintf("%.10g", sides[1] / sides[2]) substr($0, RSTART + RLENGTH)
  }
  print
}' out > divided
expect_exit 0 "$PROGRAM" largest --advise 1000000 --decimal
expect_text out 'The board has mean 62437.5'
cmp divided out

# The most moves that can be listed, on the board with the highest value.
expect_exit 0 "$PROGRAM" --empty 1000000x1 -l x --advise 1000000
expect_text out 'The board has mean 1000000'
expect_text out 'a1000000 in island 1000000 scores 999999 and wins'

echo . >> largest
expect_exit 2 "$PROGRAM" largest
expect_text err 'at most 1,000,000 squares'

# The longest strip that can be solved has a game of 4,095 moves.
expect_exit 0 "$PROGRAM" --empty 1x8191
expect_text out 'The board is worth -4095'

for size in 1x8192 1x9000 1000000x1 100x100; do
  expect_exit 1 timeout 30 "$PROGRAM" --empty "$size"
  expect_text err 'an island is too large to solve'
done

if [ -w /dev/full ]; then
  expect_exit 3 sh -c '"$PROGRAM" board > /dev/full'
  expect_text err 'the output is incomplete'
fi

expect_exit 2 "$PROGRAM" missing
expect_text err 'no such file or folder'

expect_exit 0 "$PROGRAM" --help
expect_text out usage
