// What the islands of one board share, whichever way each is solved: the rules, the values that
// have been stored, and the tables of shapes and strips that have been solved.
import ./forms { Value }
import ./games { Games }
import ./grid { Grid }
import ./shapes { Shapes }
import ./strips { Strip }
import ./tiles { Rules }

pub type Solver {
  pub readonly rules: Rules,
  pub games: Games,
  shapes: List<Shapes>,  // by TileSet
}

// Some of a Solver's tiles. Each set has its own tables, since it has its own symmetries.
pub type TileSet { index: Int }

pub const all_tiles = TileSet { index: 0 }

pub fn Solver.new(take rules: Rules) -> Solver {
  Solver { shapes: [Shapes.new(rules)], rules, games: Games.new() }
}

pub fn Solver.tile_set(edit self, rules: Rules) -> TileSet {
  index = @shapes.find_where(shapes => shapes.rules == rules) else @shapes.size
  if index == @shapes.size { @shapes.push(Shapes.new(rules)) }
  TileSet { index }
}

pub fn Solver.positions_solved(self) -> Int { @shapes.sum(shapes => shapes.positions_solved()) }

// Returns the value of any set of free squares, by shapes. `set` has to have every tile that fits
// there.
pub fn Solver.board_value(edit self, board: Grid, set: TileSet = all_tiles) -> Value {
  @shapes[set.index].board_value(edit @games, board)
}

pub fn Solver.island_value(edit self, island: Grid, set: TileSet = all_tiles) -> Value {
  @shapes[set.index].island_value(edit @games, island)
}

pub fn Solver.strip_value(edit self, strip: Strip, set: TileSet) -> Value {
  @shapes[set.index].strip_value(edit @games, strip)
}
