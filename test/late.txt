.##.....##.#.##...##...#.
..##.#####.##......##..#.
..#..#.#....#.#..###.####
..#####..###..#..###.....
...##.#....#..######.#.##
##...##.####..####...#.##
##.#..#####..####.######.
...#..#....###..#...##...
#.....##.##..#####...####
#####..####.#.##..##.####
.###..####.####...###.##.
.#.#####.###.#.##...#....
.#..###....###.##..#...#.
.##.##.....#.......#...#.
.###.#.##.##.#..##..###.#
.###.####..###.....#..#.#
..##.##..####.##.###.####
........##.##..##.....##.
#..###....##.##..##..#...
##############....##.#...
##.....##.........###..##
#...##..##...##.###..##..
#.#.##..####.#####..#....
#.#..####....#.###..###.#
#......####....#...##...#
