# Notes

## Open questions about the spec
SPEC.md is a short brief. These are the readings that were chosen where it's silent.
- **Which tiles?** Any that are one piece, and a player may have several. They're laid as drawn, and never turned. With none given, the game is Domineering.
- **What's an island?** Two free squares are in the same island if a chain of overlapping moves joins them. So squares that touch can be in different islands, and a square that no tile can cover is in none.

## Rules that must always hold
1. The winner that's announced is the one that a direct search of the whole board finds.
2. Every move that's recommended is legal and wins, and no winning move is left out.
3. An island's value behaves just as the island does, and is the simplest game that does. So equal islands are given the same value.
4. A number is an exact fraction with a power of two below the line. Nothing is ever rounded.
5. Swapping the players' tiles negates every value.
6. Splitting a board loses no move and invents none: each move lies within exactly one island.
