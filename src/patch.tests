import ./bridge { grid_of, places_of, rules_of }
import ./plain_boards { random_setup }

// The frames here fill as much of the word as they can, to try its top bits.
test "a word has the same places and islands as a Grid" (seed: u64, width: Side, free: Side) {
  height = max_squares / width
  setup = random_setup(seed, width, height, min(Int(free), width * height))
  (board, rules) = (grid_of(setup), rules_of(setup))
  whole = Patch.of(board) else panic("the board fits")
  fitting = stencils(rules, width)

  var places = List<(Player, Square)>(), expected = List<(Player, Square)>()
  for stencil in fitting {
    each_bit(stencil.places(whole.cells), at => {
      places.push((stencil.player, Square { row: at / width, column: at % width }))
    })
  }

  for player in Player.all {
    for tile in rules.tiles(player) {
      expected.append(places_of(tile, board).map(at => (player, at)))
    }
  }

  expect places == expected

  var islands = List<Patch?>()
  each_island(whole.cells, width, fitting, island => islands.push(island))
  expect islands == board.islands(rules).map(island => Patch.of(island.grid))
}

test "a frame of 64 squares fits, and one of 65 doesn't" {
  expect Patch.of(Grid.full(64, 1)) == Patch { cells: u64.max_value(), width: 64, height: 1 }
  expect Patch.of(Grid.full(13, 5)) is none
}
