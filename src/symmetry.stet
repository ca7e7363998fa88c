// Lets one patch stand for all of its turns and reflections that the rules treat alike.
//
// If reflecting the tiles gives each player the same set, a reflected island has the same value. If
// it gives each player the other's set, as a quarter turn does in Domineering, the value is
// negated.
import ./grid { Grid }
import ./patch { Patch }
import ./tiles { Rules, Square, Tile }

type Effect = keeps | negates | changes

// The symmetries that every rectangle has.
pub table Flip  | reverses_rows: Bool | reverses_columns: Bool {
  unflipped     | false               | false
  left_to_right | false               | true
  top_to_bottom | true                | false
  both_ways     | true                | true
}

// One of the eight symmetries of a square. If it's transposed, rows become columns before the flip.
pub data Turn { is_transposed: Bool, flip: Flip }

// Returns where a square goes, in a frame that has this size afterward.
pub fn Turn.moved(self, square: Square, width: Int, height: Int) -> Square {
  (row, column) = if @is_transposed {
    (square.column, square.row)
  } else {
    (square.row, square.column)
  }

  Square {
    row: if @flip.reverses_rows { height - 1 - row } else { row },
    column: if @flip.reverses_columns { width - 1 - column } else { column },
  }
}

// What each Flip does to values. `transposed` is for the same after rows have become columns.
pub type Symmetries { upright: [Effect; 4], transposed: [Effect; 4], can_transpose: Bool }

pub fn Symmetries.of(rules: Rules) -> Symmetries {
  transposed = effects_of(rules, is_transposed: true)
  Symmetries {
    upright: effects_of(rules, is_transposed: false),
    transposed,
    can_transpose: transposed.any(effect => effect != :changes),
  }
}

fn effects_of(rules: Rules, is_transposed: Bool) -> [Effect; 4] {
  var effects = [Effect.changes; 4]
  for flip in Flip.all {
    effects[Int(flip)] = effect_of(rules, Turn { is_transposed, flip })
  }

  effects
}

fn effect_of(rules: Rules, turn: Turn) -> Effect {
  (left, right) = (Set.of(rules.left), Set.of(rules.right))
  images = (
    Set.of(rules.left.map(tile => tile_image(tile, turn))),
    Set.of(rules.right.map(tile => tile_image(tile, turn))),
  )

  if images == (left, right) {
    :keeps
  } else if images == (right, left) {
    :negates
  } else {
    :changes
  }
}

// A tile is measured from its own corner, so any frame will do.
fn tile_image(tile: Tile, turn: Turn) -> Tile { tile.moved(square => turn.moved(square, 1, 1)) }

// A symmetry that keeps values or negates them.
pub data Motion { turn: Turn, negates: Bool }

// Returns the motions that take the island to itself, apart from the one that moves nothing.
pub fn Symmetries.motions_of(self, island: Grid) -> List<Motion> {
  var motions = List<Motion>()
  squares = island.squares()
  for is_transposed in [false, true] {
    if is_transposed and island.width != island.height { break }
    for flip in Flip.all {
      effect = if is_transposed { @transposed[Int(flip)] } else { @upright[Int(flip)] }
      if effect == :changes or (not is_transposed and flip == :unflipped) { continue }
      turn = Turn { is_transposed, flip }
      if squares.all(square => island.has(turn.moved(square, island.width, island.height))) {
        motions.push(Motion { turn, negates: effect == :negates })
      }
    }
  }

  motions
}

// An island has the value of `patch`, or else the negative of that.
pub data Standard { patch: Patch, is_negated: Bool }

// Of the island's images that the rules allow, this chooses the widest, and then the least as a
// word.
pub inline fn Symmetries.standard(self, island: Patch) -> Standard {
  if not @can_transpose or island.width > island.height { return least_image(island, @upright) }

  turned = least_image(transposed(island), @transposed)
  if island.width < island.height { return turned }

  unturned = least_image(island, @upright)
  if turned.patch.cells < unturned.patch.cells { turned } else { unturned }
}

inline fn least_image(island: Patch, effects: [Effect; 4]) -> Standard {
  spare = 64 - Int(island.width) * island.height
  flipped = flipped_cells(island)

  // These are in the order of Flip.
  images = [
    island.cells,
    flipped.reverse_bits() >> spare,
    flipped,
    island.cells.reverse_bits() >> spare,
  ]
  var cells = u64.max_value(), is_negated = false
  for flip in 0..4 {
    is_better = (effects[flip] != :changes) & (images[flip] <= cells)
    cells = if is_better { images[flip] } else { cells }
    is_negated = if is_better { effects[flip] == :negates } else { is_negated }
  }

  Standard { patch: Patch { ..island, cells }, is_negated }
}

inline fn flipped_cells(island: Patch) -> u64 {
  var cells: u64 = 0
  for row in 0..Int(island.height) { cells = patch.lowered(cells, island.width) | island.row(row) }
  cells
}

// Entry 256 * (width - 1) + row is that row of up to 8 squares as a column, in a patch that wide.
const columns: List<u64> = List.filled_by(256 * patch.max_squares, entry => {
  var column: u64 = 0
  for bit in 0..8 {
    at = bit * (entry / 256 + 1)
    if at < patch.max_squares { column |= u64((entry >> bit) & 1) << at }
  }

  column
})

inline fn transposed(island: Patch) -> Patch {
  require island.width <= 8  // That's so of any patch that's at least as tall as it's wide.

  var cells: u64 = 0
  for row in 0..Int(island.height) {
    cells |= columns[256 * (Int(island.height) - 1) + Int(island.row(row))] << row
  }

  Patch { cells, width: island.height, height: island.width }
}
