// Finds the value of an island, by trying every move and adding up the islands that it leaves.
import ./forms { Value }
import ./games { Games }
import ./grid { Grid }
import ./memo { Memo }
import ./patch { Patch, Side, Stencil }
import ./strips { Strips }
import ./symmetry { Standard, Symmetries }
import ./tiles { Player, Rules }

// What's known about the patches of one width.
type Shelf { stencils: List<Stencil>, values: Memo<u64, Value> }

// It remembers every island that it has solved.
pub type Solver { pub readonly rules: Rules, pub games: Games, shapes: List<Shapes> }

// Some of a Solver's tiles. Each set has its own tables, since it has its own symmetries.
pub type TileSet { index: Int }

pub const all_tiles = TileSet { index: 0 }

pub fn Solver.new(take rules: Rules) -> Solver {
  Solver { shapes: [Shapes.new(rules)], rules, games: Games.new() }
}

pub fn Solver.tile_set(edit self, rules: Rules) -> TileSet {
  index = @shapes.find_where(shapes => shapes.rules == rules) else @shapes.size
  if index == @shapes.size { @shapes.push(Shapes.new(rules)) }
  TileSet { index }
}

pub fn Solver.solved_count(self) -> Int { @shapes.sum(shapes => shapes.solved_count()) }

// Returns the value of any set of free squares. `set` has to have every tile that fits there.
pub fn Solver.board_value(edit self, board: Grid, set: TileSet = all_tiles) -> Value {
  @shapes[set.index].board_value(edit @games, board)
}

pub fn Solver.island_value(edit self, island: Grid, set: TileSet = all_tiles) -> Value {
  @shapes[set.index].island_value(edit @games, island)
}

// The islands that have been solved with one set of tiles.
type Shapes {
  rules: Rules,
  symmetries: Symmetries,
  shelves: List<Shelf>,     // by width - 1
  grids: Map<Grid, Value>,  // the islands that don't fit in a patch
  rows: Strips,
  columns: Strips,
  pending: List<Step> = [],
}

// The work that's left on the patches being solved, as a stack. Each move has a step for each of
// the islands that it leaves, and then one to offer their sum to its player.
type Step = add(Standard) | offer(Player)

fn Shapes.new(take rules: Rules) -> Shapes {
  shelves = List.filled_by(patch.max_squares, i => {
    Shelf { stencils: patch.stencils(rules, Side(i + 1)), values: Memo.new(u64(0), forms.zero) }
  })

  symmetries = Symmetries.of(rules)
  (rows, columns) = (Strips.new(rules, :flat), Strips.new(rules, :upright))
  Shapes { rules, symmetries, shelves, grids: Map(), rows, columns }
}

fn Shapes.solved_count(self) -> Int {
  strips = @rows.solved_count() + @columns.solved_count()
  strips + @grids.size + @shelves.sum(shelf => shelf.values.size)
}

fn Shapes.board_value(edit self, edit games: Games, board: Grid) -> Value {
  var total = forms.zero
  for island in board.islands(@rules) {
    value = @island_value(edit games, island.grid)
    total = games.sum(total, value)
  }

  total
}

fn Shapes.island_value(edit self, edit games: Games, island: Grid) -> Value {
  // This keeps the search within the stack. It takes a level for each move in the game.
  max_depth 4096

  if island.height == 1 { return @rows.value(edit games, island.width) }
  if island.width == 1 { return @columns.value(edit games, island.height) }
  if Patch.of(island) is some(small) {
    return @patch_value(edit games, @symmetries.standard(small))
  }

  if @grids.get(island) is some(known) { return known }

  var options = games.no_options()
  for player in Player.all {
    for tile in copy @rules.tiles(player) {
      island.each_place(tile, corner => {
        after = @board_value(edit games, island.after(tile, corner))
        games.offer(edit options, player, after)
      })
    }
  }

  value = games.reduce(options)
  @grids[island] = value
  value
}

inline fn Shapes.patch_value(edit self, edit games: Games, standard: Standard) -> Value {
  island = standard.patch
  value = @shelves[island.width - 1].values.get(island.cells) else @solve_patch(edit games, island)
  if standard.is_negated { games.negative(value) } else { value }
}

fn Shapes.solve_patch(edit self, edit games: Games, island: Patch) -> Value {
  start = @pending.size
  plan(edit @pending, @shelves, @symmetries, island)

  var options = games.no_options(), after = forms.zero
  for at in start..@pending.size {
    match @pending[at] {
      :add(part) => {
        value = @patch_value(edit games, part)
        after = games.sum(after, value)
      }
      :offer(player) => {
        games.offer(edit options, player, after)
        after = forms.zero
      }
    }
  }

  @pending.truncate(start)
  value = games.reduce(options)
  @shelves[island.width - 1].values.put(island.cells, value)
  value
}

// Every move is listed before any is looked up, so that the waits for memory overlap.
fn plan(edit steps: List<Step>, shelves: [Shelf], symmetries: Symmetries, island: Patch) {
  stencils = shelves[island.width - 1].stencils
  for stencil in stencils {
    patch.each_bit(stencil.places(island.cells), corner => {
      patch.each_island(island.cells ^ (stencil.shape << corner), island.width, stencils, part => {
        standard = symmetries.standard(part)
        shelves[standard.patch.width - 1].values.prefetch(standard.patch.cells)
        steps.push(:add(standard))
      })

      steps.push(:offer(stencil.player))
    })
  }
}
