// Finds the value of an island, by trying every move and adding up the islands that it leaves.
import ./forms { Value }
import ./games { Games, Options }
import ./grid { Grid }
import ./tiles { Player, Rules }

// It remembers every island that it has solved.
pub type Solver { pub readonly rules: Rules, pub games: Games, grids: Map<Grid, Value> }

pub fn Solver.new(take rules: Rules) -> Solver {
  Solver { rules, games: Games.new(), grids: Map() }
}

pub fn Solver.solved_count(self) -> Size { @grids.size }

// Returns the value of any set of free squares.
pub fn Solver.board_value(edit self, board: Grid) -> Value {
  var total = forms.zero
  for island in board.islands(@rules) {
    value = @island_value(island.grid)
    total = @games.sum(total, value)
  }

  total
}

pub fn Solver.island_value(edit self, island: Grid) -> Value {
  if @grids.get(island) is some(known) { return known }

  var options = Options.new()
  for player in Player.all {
    for tile in copy @rules.tiles(player) {
      for corner in island.places(tile) {
        after = @board_value(island.after(tile, corner))
        @offer(edit options, player, after)
      }
    }
  }

  value = @games.reduce(options)
  @grids[island] = value
  value
}

inline fn Solver.offer(edit self, edit options: Options, player: Player, option: Value) {
  match player {
    :left => @games.offer_left(edit options, option)
    :right => @games.offer_right(edit options, option)
  }
}
