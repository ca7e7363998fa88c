import ./bridge { cells_at, grid_of, places_of, rules_of }
import ./plain_boards { Cells, Setup, domineering, moves, random_setup }

fn islands_of(setup: Setup) -> List<Text> {
  grid_of(setup).islands(rules_of(setup)).map(island => island.grid.drawing().join("/"))
}

test "letters, spaces and the ends of short lines aren't free" {
  expect Grid.parse(".L.\r\n .\n\n#.\n\n").drawing() == [".#.", "#.#", "###", "#.#"]
  expect Grid.parse("").count() == 0
}

test "a bad drawing of a board is refused" {
  expect Grid.parse("\u{feff}..") fails :unknown_symbol(Square { row: 0, column: 0 })
  expect Grid.parse("..\n.?") fails :unknown_symbol(Square { row: 1, column: 1 })
  expect Grid.parse(".".repeat(1001) + "\n.".repeat(999)) fails :too_large
  expect Grid.parse(". ".repeat(1000) + "\n.".repeat(999)) fails :spaced
  expect Grid.parse(". .\t.") fails :unknown_symbol(Square { row: 0, column: 3 })
  expect Grid.parse(".".repeat(1000) + "\n.".repeat(999)).count() == 1999
}

test "any bytes are read as a board or refused" (drawing: List<u8>) {
  board_read = Grid.parse(drawing) catch _ { return }
  expect board_read.count() == drawing.count(symbol => symbol == '.')
}

// Some row has two marks, and none has two side by side.
fn looks_spaced(drawing: Str) -> Bool {
  var has_two = false, are_together = false
  for row in drawing.split('\n') {
    marks = row.bytes.map(symbol => symbol is '.' | '#' | 'a')
    has_two |= marks.count(is_mark => is_mark) >= 2
    for at in 1..marks.size { are_together |= marks[at - 1] and marks[at] }
  }

  has_two and not are_together
}

test "every short drawing is refused for its spaces, or else read as with # for each" {
  set_time_limit(120s)
  symbols = [".", "#", "a", " ", each("\n", "\r\n")]
  for number in 0..symbols.size.pow(7) {
    drawing =
      List.filled_by(7, at => symbols[number / symbols.size.pow(at) % symbols.size]).join("")
    free: List<Square>? = Grid.parse(drawing).squares() catch _ { none }
    walled = Grid.parse(drawing.replace(" ", "#")).squares()
    expect free == if looks_spaced(drawing) { none } else { walled }
    expect Grid.parse("{drawing} ?") fails :unknown_symbol(_)
  }
}

test "an island doesn't wrap around the edge, or reach across a corner" {
  expect islands_of(domineering("##../..##/##.#")) == ["..", ".."]
}

test "squares that touch are apart if no tile can cover both" {
  expect islands_of(Setup { board: "..##/....", left: ["xx/xx"], right: ["xxxxx"] }) == ["../.."]
  expect islands_of(Setup { board: "../..", left: ["x"], right: ["xx"] }) == ["..", ".."]
}

test "a tile's places are just the legal ones" (seed: u64) {
  setup = random_setup(seed, 13, 11, 70)
  for drawing in setup.left + setup.right {
    tile = Tile.parse(drawing)
    found = places_of(tile, grid_of(setup)).map(corner => cells_at(corner, tile.squares))
    expect found == moves(setup.free(), [drawing])
  }
}

test "the islands are the groups of moves that overlap" (seed: u64) {
  setup = random_setup(seed, 13, 11, 50)
  var groups = List<Cells>()
  for move in moves(setup.free(), setup.left + setup.right) {
    touched = groups.filter(group => move.any(cell => group.has(cell)))
    groups.retain(group => not touched.has(group))
    groups.push(Set.of(touched.flatten() + move).keys().sorted())
  }

  islands = grid_of(setup).islands(rules_of(setup))
  expect islands.map(island => cells_at(island.corner, island.grid.squares())) == groups.sorted()
}
