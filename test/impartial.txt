.####...
##..#...
.##.#...
........
.##.....
.##.#...
....##..
##.#####
