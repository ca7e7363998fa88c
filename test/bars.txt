.........
.........
......###
..#...###
#.#.....#
#.#...#.#
#.....#.#
..###.#..
.....###.
