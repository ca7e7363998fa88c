# islands

A calculator for games in which two players, Left and Right, take turns laying their own tiles, and
whoever can't move loses. It splits the board into islands, finds each one's exact value, adds them,
and says who wins and by which moves.

    stet build -o islands
    printf '..#.#\n..#.#\n###..\n' | ./islands

```
Island 1 is worth {1|-1}
    a b
  1 . .
  2 . .

Island 2 is worth 1/2
    d e
  1 . #
  2 . #
  3 . .

The board is worth {3/2|-1/2}
Whoever moves first wins.
Left, moving first, wins by playing
  in island 1: a1-a2, b1-b2
Right, moving first, wins by playing
  in island 1: a1-b1, a2-b2
```

Draw a free square as `.`, and a taken one as `#`, a letter or a space. The game is Domineering,
where Left's dominoes are upright and Right's lie flat, unless you draw other tiles with `x` for a
square, `.` for a gap and `/` between rows. Tiles aren't turned, so list each way that one may lie.

    ./islands test/late.txt                           # a board from a file
    ./islands --empty 5x5 --stats                     # an empty one, and how much work it took
    ./islands --empty 4x5 -l xx/x. -r xxx -r x/x/x    # an L against bars that lie either way
    ./islands --empty 4x4 --full                      # with long values spelled out

It exits with 1 if it can't solve the board, and with 2 for a bad board, tile or option.

## Reading a value
| Value | Meaning |
|-|-|
| `2`, `-3/4` | That many spare moves for Left, or for Right if it's negative |
| `{2\|-1/2}` | Left's best move leaves 2, and Right's leaves -1/2. Commas separate rival moves |
| `*`, `*2` | Nimbers: the player who moves first wins |
| `^`, `v`, `^2` | Up, down and twice up: advantages that are smaller than any number |
| `1^*` | Their sum, 1 + `^` + `*` |
| `G1`, `G1+2` | A value that's too long for a line, and that plus 2. `--full` spells it out |

If the total's simplest form would be slow to find, it's left as a sum such as `G1 + G2`. That's
still exact, and so are the winner and the moves. A larger `--effort` adds more of it up.

## How long it takes
The time grows exponentially with an island's size, and with the number of unsettled islands when
the game is close. It uses one core, and everything that's solved stays in memory.

| Board | Time | Memory |
|-|-|-|
| Empty 5x6 | 0.01 s | 2 MB |
| Empty 4x8 | 0.06 s | 5 MB |
| Empty 6x6 | 0.09 s | 5 MB |
| Empty 7x7 | 44 s | 700 MB |
| test/winding.txt, 13x13 with an island of 46 squares | 0.02 s | 4 MB |
| test/late.txt, 25x25 | 0.05 s | 7 MB |
| test/bars.txt, 9x9, with `-l x/x/x -r xxx` | 0.01 s | 2 MB |
| test/impartial.txt, 8x8, with dominoes either way for both | 0.03 s | 5 MB |
| 1000x1000, in islands of 2x3 | 0.2 s | 35 MB |

Each island is solved in one of three ways, which give the same value.
- **By search,** if it has 13 to 128 moves. Its value is guessed from its best moves, and a search for
  a winner shows that no other move can change it.
- **In halves,** if both players have the same tiles and at most 64 moves each, and the island is
  narrow somewhere. The nimbers of all the pairs of the halves' states fill one table.
- **By shapes** otherwise, and for a straight strip. That tries every move on every shape that can be
  left, and is far slower on a large island.

## What's proved and what's tested
Proved:
- Reducing a number gives exactly the same number, in lowest terms, with a power of two below the
  line. Turning that fraction into text is only tested.
- The number that's chosen from a range lies in that range. That it's the simplest is only tested.
- On an island that's solved by shapes and fits in one word, the flood fill never stops between two
  squares that are marked as joined. Marking them, stopping everywhere else, and the floods that the
  other two ways use are only tested.

Tested against plain models, on generated boards and tiles:
- The winner and the list of winning moves match a direct search of the whole board. That's also
  tried on every Domineering board of 3 by 4.
- A value that's found by shapes equals its board's whole game tree, and has no option that could be
  simplified away.
- Solving by search or in halves gives the same values and winning moves as solving by shapes.
- Swapping the players' tiles negates the value.
- The islands are just the groups of moves that overlap.
- A value's text, read back, is that value.

Some published values of Domineering and Dawson's Kayles are tested too. Overflow and indexes are
checked at run time.

## The code
| In src/ | What it has |
|-|-|
| tiles, grid | Tiles, and a bitboard of any size |
| dyadic, forms, memo | Exact fractions, and the tables that store each form once |
| order, games, sums | Comparing, reducing and adding values |
| solver, patch, symmetry | Solving by shapes, with a bitboard that fits in one word and its reflections |
| moves, conflicts | An island as a graph of the moves that overlap |
| explorer, duels, floors | Solving by search: the guess, the search for a winner, and what that remembers |
| rivals, cuts, mirrors | What the search can skip: outdone moves, lost causes and mirror images |
| nimbers, halves | Solving in halves |
| study, analysis | Choosing the way for each island, and then the winner and the winning moves |
| notation, report, main | The command |
| plain_games, plain_boards | The tests' models |
