###.#..##.###
##..##.####..
.#...###.#...
###.##...##.#
###.....#...#
.##.....#...#
.###..#.....#
.#.##.###...#
..##.##.##..#
##....#..###.
.######....#.
...#.##.##.#.
...######..#.
