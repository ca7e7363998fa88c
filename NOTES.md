# Notes

## Rules that must always hold
1. The winner that's announced is the one that a direct search of the whole board finds.
2. Every move that's listed as winning is legal and wins, and no winning move is left out. In the advice too, a move is marked `wins` just when it wins.
3. An island's value behaves just as the island does, and is the simplest game that does. So equal islands are given the same value.
4. A number is an exact fraction with a power of two below the line. Nothing is ever rounded, even when it's written as a decimal.
5. Swapping the players' tiles negates every value, mean and score, and keeps every temperature.
6. Splitting a board loses no move and invents none: each move lies within exactly one island.
7. A tile that fits nowhere on an island changes nothing about that island.
8. A board with spaces is either refused, by the rule in README.md, or answered just as it is with `#` for each space.
9. The total's terms add up exactly to the board's value. The islands' values, the winner, the winning moves and the advice are the same at any `--effort`.
10. No move that the advice omits ranks above one that it lists. Unless the board is worth a number, each player's best move scores exactly the board's stop when that player starts.
11. `--advise` only adds its section, and `--decimal` changes only how numbers are written. Labels and the order of rival moves go by a value's text in fractions, with or without it.
12. No limit, whether on size, depth, time or memory, ever changes an answer. The output is either the whole answer, just as it is with no limits, or a refusal and no part of one.
13. Unless a limit is lifted, no board or set of tiles makes the program run or grow without end.
14. A defect in the program is never reported as a limit that was passed.

## Other rules
These are the ones that neither SPEC.md nor README.md gives.

### Boards
- Short rows end in taken squares. A board with no moves is worth 0, and has no islands.
- A board with a bad symbol is never refused for its spaces. One that's both spaced and too large is refused for its spaces, unless it has over 3,000,000 bytes and so isn't read.
- Islands are numbered in reading order of their first squares. Column aa follows z.

### Values and totals
- A value of more than 72 characters, when it's written in fractions, gets a label, and is shown with its stops. In a total of several terms, each labeled term's stops have a line of their own.
- Islands whose values are opposites, apart from a number, cancel at any `--effort` if those values are more than three moves deep. No term of a total is a plain number, unless it's the only one.
- An addition that passes `--effort` is finished, and ends its term. One that passes ten times that, or 1,000,000 comparisons if that's more, is dropped, and its island starts the next term.
- If the game isn't close, as README.md defines that, the second of those limits also covers the whole total. Once it's passed, an addition is dropped after 1,000 comparisons.
- The numbers of the labels that only `--full` shows, and the counts from `--stats`, depend on the order of the work, so they can change when the program does.

### Advice
- Its section comes after the winning moves, and before anything about labels.
- Islands that are numbers are advised on last, and ties in temperature go by the islands' order.
- Moves that are otherwise tied rank by their squares, one by one in reading order, so a1 precedes a1-b1, which precedes a1-a2. Moves that cover the same squares count once.
- The limit of 2^40 doesn't cover the means of positions within an island, which may be finer. The limit on the total's depth also covers the sum that moves are scored against.

### Giving up
- The limits on time and memory apply from when the board has been read until its answer has been put into words.
- A megabyte is 2^20 bytes. If both limits are found to be passed at once, the message names `--seconds`.
