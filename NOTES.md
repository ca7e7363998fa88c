# Notes

## Open questions about the spec
SPEC.md is a short brief. These are the readings that were chosen where it's silent.
- **Which tiles?** Any that are one piece, and a player may have several. They're laid as drawn, and never turned. With none given, the game is Domineering.
- **What's an island?** Two free squares are in the same island if a chain of overlapping moves joins them. So squares that touch can be in different islands, and a square that no tile can cover is in none.
- **Must the total be one canonical value?** Each island's always is. The total's can take minutes when the winner takes a moment, so it's left as an exact sum of several values once it's slow to add up, as `--effort` sets.
- **How large?** The spec gives no limits, but fixed-point numbers and the stack need the four below. Passing one is an error, never a wrong answer.

## Rules that must always hold
1. The winner that's announced is the one that a direct search of the whole board finds.
2. Every move that's listed as winning is legal and wins, and no winning move is left out.
3. An island's value behaves just as the island does, and is the simplest game that does. So equal islands are given the same value.
4. A number is an exact fraction with a power of two below the line. Nothing is ever rounded, even when it's written as a decimal.
5. Swapping the players' tiles negates every value.
6. Splitting a board loses no move and invents none: each move lies within exactly one island.
7. A limit never changes an answer. The output is either the whole answer, just as it is with no limits, or a refusal and no part of one.
8. Unless a limit is lifted, no board or set of tiles makes the program run or grow without end.
9. A defect in the program is never reported as a limit that was passed.
10. With `--advise`, a move is marked `wins` just when it wins, and no move that's omitted ranks above one that's listed.
11. Unless the board is worth a number, each player's best move scores exactly the board's stop when that player starts.
12. Swapping the players' tiles negates every mean and score, and keeps every temperature.
13. `--advise` changes nothing in the rest of the output, and its section is the same at any `--effort`.
14. `--decimal` changes only how numbers are written. Labels and the order of rival moves go by a value's text in fractions, with or without it.
15. A board with spaces is either refused, by the rule in README.md, or answered just as it is with `#` for each space.
16. A tile that fits nowhere on an island changes nothing about that island.
17. The islands' values, the winner and the winning moves are the same at any `--effort`, and the total's terms add up exactly to the board's value.

## Other rules
- A board has at most 1,000,000 squares, counted as its rows times its longest row.
- A board isn't solved if a position that has to be solved needs a denominator above 2^40, if an island's search goes 4,096 or more moves deep, as that of the empty 1x8192 does, or if the total becomes more than 100,000 moves deep as the islands are added, as a sum of 100,000 ups does.
- It gives up on a board after `--seconds` of processor time (120 by default) or at `--memory` megabytes (2000 by default), with one line on standard error and exit code 1. Each is from 0 to 1,000,000, and 0 lifts that limit alone.
- The limits are for the whole board, from when it has been read until its answer is ready to print. So they cover the advice and putting the answer into words, and its text counts as memory. Waiting for input or for the output's reader doesn't count.
- If the machine has less memory than `--memory` allows, no limit has been passed when it runs out, so that's a trace and exit code 102.
- A megabyte is 2^20 bytes, and a table counts in full once it's allocated. If both limits are found to be passed at once, the message names `--seconds`.
- Squares are named as in a spreadsheet: a1 is at the top left, and column aa follows z.
- Islands are numbered in reading order of their first squares.
- A board with a bad symbol is never refused for its spaces. One that's both spaced and too large is refused for its spaces, unless it has over 3,000,000 bytes and so isn't read.
- Islands whose values are opposites, apart from a number, cancel at any `--effort` if those values are more than three moves deep. No term of a total is a plain number, unless it's the only one.
- An addition that passes `--effort` ends its term. One that passes ten times that, or 1,000,000 comparisons if that's more, is dropped, and its island starts the next term.
- If the board's mean is further from zero than about five moves plus twice the highest temperature, that second limit also covers the whole total. Once it's passed, an addition is dropped after 1,000 comparisons.
- Short rows end in taken squares. A board with no moves is worth 0, and has no islands.
- A player who has no winning move is only given advice with `--advise`.
- `--advise N` takes 0 to 1,000,000. Its section comes after the winning moves, and before anything about labels. With 0 it ends at the board's mean, and no move is scored.
- Islands are advised on hottest first and numbers last, with ties in the islands' order. A value such as `1*` has temperature 0, and a number has none.
- Moves rank by winning, then by score, then by island, and then by their squares one by one in reading order, so a1 precedes a1-b1, which precedes a1-a2. Moves that cover the same squares count once.
- With `--advise`, a board is also refused if an island's mean or temperature, or a score, needs a denominator above 2^40. The means of positions within an island may be finer. The limit on the total's depth also covers the sum that moves are scored against.
- A value of more than 72 characters, when it's written in fractions, gets a label, and is shown with its stops: the numbers that best play reaches when Left starts and when Right does. In a total of several terms, each labeled term's stops have a line of their own.
- The numbers of the labels that only `--full` shows, and the counts from `--stats`, depend on the order of the work, so they can change when the program does.
- Nothing is printed until the whole board is solved. If the output can't be written, the exit code is 3.
