// Solves by shapes. It finds an island's value by trying every move and adding up the islands that
// it leaves, and remembers each one by its shape.
import ./forms { Value }
import ./games { Games }
import ./grid { Grid }
import ./memo { Memo }
import ./patch { Patch, Side, Stencil }
import ./strips { Strip, Strips }
import ./symmetry { Standard, Symmetries }
import ./tiles { Player, Rules }

// What's known about the patches of one width.
type Shelf { stencils: List<Stencil>, values: Memo<u64, Value> }

// The islands that have been solved with one set of tiles.
pub type Shapes {
  pub readonly rules: Rules,
  symmetries: Symmetries,
  shelves: List<Shelf>,     // by width - 1
  grids: Map<Grid, Value>,  // the islands that don't fit in a patch
  rows: Strips,
  columns: Strips,
  pending: List<Step> = [],
}

// The work that's left on the patches being solved, as a stack. Each move has a step for each of
// the islands that it leaves, and then one to offer their sum to its player.
type Step = add(Standard) | offer(Player)

pub fn Shapes.new(take rules: Rules) -> Shapes {
  shelves = List.filled_by(patch.max_squares, i => {
    Shelf { stencils: patch.stencils(rules, Side(i + 1)), values: Memo.new(u64(0), forms.zero) }
  })

  symmetries = Symmetries.of(rules)
  (rows, columns) = (Strips.new(rules, :flat), Strips.new(rules, :upright))
  Shapes { rules, symmetries, shelves, grids: Map(), rows, columns }
}

pub fn Shapes.positions_solved(self) -> Int {
  strips = @rows.positions_solved() + @columns.positions_solved()
  strips + @grids.size + @shelves.sum(shelf => shelf.values.size)
}

pub fn Shapes.board_value(edit self, edit games: Games, board: Grid) -> Value {
  var total = forms.zero
  for island in board.islands(@rules) {
    value = @island_value(edit games, island.grid)
    total = games.sum(total, value)
  }

  total
}

pub fn Shapes.strip_value(edit self, edit games: Games, strip: Strip) -> Value {
  match strip.direction {
    :flat => @rows.value(edit games, strip.length)
    :upright => @columns.value(edit games, strip.length)
  }
}

pub fn Shapes.island_value(edit self, edit games: Games, island: Grid) -> Value {
  // This keeps the search within the stack. It takes a level for each move in the game.
  max_depth 4096

  // A move in any island may leave a strip.
  if Strip.of(island) is some(strip) { return @strip_value(edit games, strip) }
  if Patch.of(island) is some(small) {
    return @patch_value(edit games, @symmetries.standard(small))
  }

  if @grids.get(island) is some(known) { return known }

  var options = games.no_options()
  for player in Player.all {
    for tile in copy @rules.tiles(player) {
      island.each_place(tile, corner => {
        after = @board_value(edit games, island.after(tile, corner))
        games.offer(edit options, player, after)
      })
    }
  }

  value = games.reduce(options)
  @grids[island] = value
  value
}

inline fn Shapes.patch_value(edit self, edit games: Games, standard: Standard) -> Value {
  island = standard.patch
  value = @shelves[island.width - 1].values.get(island.cells) else @solve_patch(edit games, island)
  if standard.is_negated { games.negative(value) } else { value }
}

fn Shapes.solve_patch(edit self, edit games: Games, island: Patch) -> Value {
  start = @pending.size
  plan(edit @pending, @shelves, @symmetries, island)

  var options = games.no_options(), after = forms.zero
  for at in start..@pending.size {
    match @pending[at] {
      :add(part) => {
        value = @patch_value(edit games, part)
        after = games.sum(after, value)
      }
      :offer(player) => {
        games.offer(edit options, player, after)
        after = forms.zero
      }
    }
  }

  @pending.truncate(start)
  value = games.reduce(options)
  @shelves[island.width - 1].values.put(island.cells, value)
  value
}

// Every move is listed before any is looked up, so that the waits for memory overlap.
fn plan(edit steps: List<Step>, shelves: [Shelf], symmetries: Symmetries, island: Patch) {
  stencils = shelves[island.width - 1].stencils
  for stencil in stencils {
    patch.each_bit(stencil.places(island.cells), corner => {
      patch.each_island(island.cells ^ (stencil.shape << corner), island.width, stencils, part => {
        standard = symmetries.standard(part)
        shelves[standard.patch.width - 1].values.prefetch(standard.patch.cells)
        steps.push(:add(standard))
      })

      steps.push(:offer(stencil.player))
    })
  }
}
