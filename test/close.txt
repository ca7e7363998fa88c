##..###.###.#.#####...#..###....###.######.##
.########.#######..#.#.#.######..###.###.#.#.
.#.##..###...#.#.#..#..#..#...##...########.#
..##.#.#.#.##.#.....#####.#.####.##..#.#.....
##.#.######.##..#.###.#..#..##.###.#...#.#.#.
##....####.####.##.######..#.#####..#.#..###.
..####.###.##.#######.#.##.########.####.####
#.#####.#####.##.##.#.##.##.#..######..#..#.#
#####...#..##.#.##.####.#.###.#.#.####..#..#.
#....#.#.#####....#..#.####.###########.##...
#.##.#....#####.#..#..#....#....#..#..###.##.
##.#.##.##########..#.###..#.....#.##.#.##.#.
.#####.#.......######..##...##.####.##.###.#.
.######.####...##.####..##.#######.#.#..#.##.
#####.#..#.##..##.####..#..#....#.###.#..#..#
#####..##.#####...#.#.##.#...##.##.###.######
..#...####.#.##..###..##.#.######..#.####.###
##..####.#..####.#....##.#.####.##.########.#
...####.###..####..#####.#.##############.###
##.###.#..################.#.#.##.#..####...#
#..######.#..####.##.##..##.#.###.##...#####.
.#..#...#.#.##.#.####..#.###..#.#.##...#..###
##.#...######.##.#..####.####..##.##.#..###.#
##....####.##..##.#.##..##.##.####.#.##....##
.#...###....#.###..#.......##.#####.#.###...#
##.####..########..#.###.#.###.########....##
#.#...###...####..#..#.#.#.#####..########...
####....###.####.####.....##.#.###.##..#..#..
..###.###...###.#####.##.#.###...##....##..#.
..###.#...######.###.###.###.#.#...########..
#.##..####.##.#.####.###########.###..######.
###.#.###.#..##.#.#..###.....##.#####.#####.#
#..#.#...####.###..###.#.#..######.#..#.####.
.########.##...#.#.#.#..#.##.###.#####..##..#
#.###.##.####.#.#..####..##....#...######..#.
..#####.#.#######.##.###.....##...#.#..#.##.#
#..####.##.##.###...###.############.#.#.####
#..#..###.######.#..##.....#..####..#.#.#...#
###.#..#.##...####.#..###.##.##.######.######
######.#...###..#.#.#....#....###..#.##.#####
#.#..###..##.####.##.##.#.##...##..#.#.#.#...
.##.#.....##.###.###.##.#.#..####.##.#.#...#.
###.####.#...####.###.#####...##.##########.#
.##.###...####.###.#...#########.##.#..##..##
###..##.##.####.####..############..######.##
