// Lets one patch stand for all of its turns and reflections that the rules treat alike.
//
// If reflecting the tiles gives each player the same set, a reflected island has the same value. If
// it gives each player the other's set, as a quarter turn does in Domineering, the value is
// negated.
import ./grid { Grid }
import ./patch { Patch }
import ./tiles { Rules, Square, Tile }

type Effect = keeps | negates | changes

// What each symmetry of a rectangle does to values, in the order: as it is, mirrored left to right,
// flipped top to bottom, and both. `transposed` is for the same after rows have become columns.
pub type Symmetries { upright: [Effect; 4], transposed: [Effect; 4], can_transpose: Bool }

pub fn Symmetries.of(rules: Rules) -> Symmetries {
  transposed = effects_of(rules, is_transposed: true)
  Symmetries {
    upright: effects_of(rules, is_transposed: false),
    transposed,
    can_transpose: transposed.any(effect => effect != :changes),
  }
}

fn effects_of(rules: Rules, is_transposed: Bool) -> [Effect; 4] {
  var effects = [Effect.changes; 4]
  for kind in 0..4 { effects[kind] = effect_of(rules, is_transposed, kind) }
  effects
}

fn effect_of(rules: Rules, is_transposed: Bool, kind: Int) -> Effect {
  (left, right) = (Set.of(rules.left), Set.of(rules.right))
  images = (
    Set.of(rules.left.map(tile => tile_image(tile, is_transposed, kind))),
    Set.of(rules.right.map(tile => tile_image(tile, is_transposed, kind))),
  )

  if images == (left, right) {
    :keeps
  } else if images == (right, left) {
    :negates
  } else {
    :changes
  }
}

fn tile_image(tile: Tile, is_transposed: Bool, kind: Int) -> Tile {
  tile.moved(square => {
    (row, column) = if is_transposed {
      (square.column, square.row)
    } else {
      (square.row, square.column)
    }

    Square {
      row: if kind >= 2 { -row } else { row },
      column: if kind % 2 == 1 { -column } else { column },
    }
  })
}

// A symmetry that keeps values or negates them.
pub data Motion { is_transposed: Bool, kind: Int, negates: Bool }

// Returns where a square goes, in a frame that the motion leaves the same shape.
pub fn Motion.moved(self, square: Square, frame: Grid) -> Square {
  (row, column) = if @is_transposed {
    (square.column, square.row)
  } else {
    (square.row, square.column)
  }

  Square {
    row: if @kind >= 2 { frame.height - 1 - row } else { row },
    column: if @kind % 2 == 1 { frame.width - 1 - column } else { column },
  }
}

// Returns the motions that take the island to itself, apart from the one that moves nothing.
pub fn Symmetries.motions_of(self, island: Grid) -> List<Motion> {
  var motions = List<Motion>()
  squares = island.squares()
  for number in 1..if island.width == island.height { 8 } else { 4 } {
    (is_transposed, kind) = (number >= 4, number % 4)
    effect = if is_transposed { @transposed[kind] } else { @upright[kind] }
    motion = Motion { is_transposed, kind, negates: effect == :negates }
    if effect != :changes and squares.all(square => island.has(motion.moved(square, island))) {
      motions.push(motion)
    }
  }

  motions
}

// An island has the value of `patch`, or else the negative of that.
pub data Standard { patch: Patch, is_negated: Bool }

// Of the island's images that the rules allow, this chooses the widest, and then the least as a
// word.
pub inline fn Symmetries.standard(self, island: Patch) -> Standard {
  if not @can_transpose or island.width > island.height { return least_image(island, @upright) }

  turned = least_image(transposed(island), @transposed)
  if island.width < island.height { return turned }

  unturned = least_image(island, @upright)
  if turned.patch.cells < unturned.patch.cells { turned } else { unturned }
}

inline fn least_image(island: Patch, effects: [Effect; 4]) -> Standard {
  spare = 64 - Int(island.width) * island.height
  flipped = flipped_cells(island)
  images = [
    island.cells,
    flipped.reverse_bits() >> spare,
    flipped,
    island.cells.reverse_bits() >> spare,
  ]
  var cells = u64.max_value(), is_negated = false
  for kind in 0..4 {
    is_better = (effects[kind] != :changes) & (images[kind] <= cells)
    cells = if is_better { images[kind] } else { cells }
    is_negated = if is_better { effects[kind] == :negates } else { is_negated }
  }

  Standard { patch: Patch { ..island, cells }, is_negated }
}

inline fn flipped_cells(island: Patch) -> u64 {
  var cells: u64 = 0
  for row in 0..Int(island.height) { cells = patch.lowered(cells, island.width) | island.row(row) }
  cells
}

// Entry 256 * (width - 1) + row is that row of up to 8 squares as a column, in a patch that wide.
const columns: List<u64> = List.filled_by(256 * patch.max_squares, entry => {
  var column: u64 = 0
  for bit in 0..8 {
    at = bit * (entry / 256 + 1)
    if at < patch.max_squares { column |= u64((entry >> bit) & 1) << at }
  }

  column
})

inline fn transposed(island: Patch) -> Patch {
  require island.width <= 8  // That's so of any patch that's at least as tall as it's wide.

  var cells: u64 = 0
  for row in 0..Int(island.height) {
    cells |= columns[256 * (Int(island.height) - 1) + Int(island.row(row))] << row
  }

  Patch { cells, width: island.height, height: island.width }
}
