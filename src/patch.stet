// A bitboard that fits in one word, where a few shifts find all of a tile's places at once. Nearly
// all of the islands that a search meets are this small.
import ./grid { Grid }
import ./tiles { Player, Rules, Square, Tile }

pub const max_squares = 64

pub type Side = u8 where 1 <= it <= max_squares

// An island that's cropped to its frame. A square is bit number row * width + column.
pub data Patch { cells: u64, width: Side, height: Side }

// Returns none if the island's frame has too many squares.
pub fn Patch.of(island: Grid) -> Patch? {
  if island.width * island.height > max_squares { return none }
  width = Side(island.width)
  Patch { cells: mask_of(island.squares(), width), width, height: Side(island.height) }
}

pub inline fn Patch.row(self, row: Int) -> u64 { (@cells >> (row * @width)) & row_mask(@width) }

fn mask_of(squares: [Square], width: Side) -> u64 {
  var mask: u64 = 0
  for square in squares { mask |= u64(1) << (square.row * width + square.column) }
  mask
}

// A tile as masks, for patches of one width.
pub data Stencil {
  player: Player,
  shape: u64,
  joined_across: u64,
  joined_down: u64,
  corners: u64,  // where its frame's corner can be, if it isn't to wrap around to the next row
}

// Returns the stencils of all the tiles that a patch of this width could hold.
pub fn stencils(rules: Rules, width: Side) -> List<Stencil> {
  var fitting = List<Stencil>()
  for player in Player.all {
    for tile in rules.tiles(player) {
      if tile.width <= width and tile.height * width <= max_squares {
        fitting.push(stencil_of(player, tile, width))
      }
    }
  }

  fitting
}

fn stencil_of(player: Player, tile: Tile, width: Side) -> Stencil {
  var corners: u64 = 0
  for at in 0..max_squares {
    if at % width + tile.width <= width { corners |= u64(1) << at }
  }

  Stencil {
    player,
    shape: mask_of(tile.squares, width),
    joined_across: mask_of(tile.joined_across, width),
    joined_down: mask_of(tile.joined_down, width),
    corners,
  }
}

// Returns the corner of the tile's frame, for each place where the tile can be laid.
pub inline fn Stencil.places(self, cells: u64) -> u64 {
  var places = @corners
  each_bit(@shape, at => { places &= cells >> at })
  places
}

pub inline fn each_bit(mask: u64, visit: fn(Int)) {
  var remaining = mask
  while remaining != 0 {
    visit(remaining.trailing_zeros())
    remaining &= remaining - 1
  }
}

// Returns the squares that the pattern covers when it's laid at each of the places.
inline fn stamped(pattern: u64, places: u64) -> u64 {
  var covered: u64 = 0
  each_bit(pattern, at => { covered |= places << at })
  covered
}

// Visits the same islands that Grid.islands would find.
pub inline fn each_island(cells: u64, width: Side, stencils: [Stencil], visit: fn(Patch)) {
  var usable: u64 = 0, across: u64 = 0, down: u64 = 0
  for stencil in stencils {
    places = stencil.places(cells)
    usable |= stamped(stencil.shape, places)
    across |= stamped(stencil.joined_across, places)
    down |= stamped(stencil.joined_down, places)
  }

  while usable != 0 {
    island = flood(usable & ~(usable - 1), across, down, width)
    usable &= ~island
    visit(cropped(island, width))
  }
}

// Returns all that the seed is joined to. `across` has the squares that are joined to the next one,
// and `down` those that are joined to the one below.
inline fn flood(seed: u64, across: u64, down: u64, width: Side) -> u64 {
  // The flood covers the seed, and never stops between two squares that are joined.
  claim (result & seed) == seed
  claim every at in 0..63 {
    if has(across, at) { has(result, at) == has(result, at + 1) }
  } by bits

  claim (lowered(result & down, width) & ~result) == 0
  claim (raised(result, width) & down & ~result) == 0

  // It covers nothing else: any set that has the seed, and that the flood can't leave, has all of
  // it.
  claim every set: u64 {
    if (set & seed) == seed and is_closed(set, across, down, width) { (set & result) == result }
  }

  var wet = seed
  loop {
    invariant (wet & seed) == seed

    // Each step stays inside every closed set that has the seed.
    invariant every set: u64 {
      if (set & seed) == seed and is_closed(set, across, down, width) { (set & wet) == wet }
    }

    spread = wet
      | ((wet & across) <<% 1)
      | ((wet >> 1) & across)
      | lowered(wet & down, width)
      | (raised(wet, width) & down)
    prove every set: u64 {
      if (set & wet) == wet and is_closed(set, across, down, width) { (set & spread) == spread }
    } by {
      stays_inside(set, wet, across, down, width)
    }

    if spread == wet { return wet }
    wet = spread
  }
}

// These move every square by one row. They take two shifts, since a row can fill the word.
inline fn raised(cells: u64, width: Side) -> u64 {
  claim every at in 0..64 { has(result, at) == has(cells, at + width) } by bits

  (cells >> 1) >> (width - 1)
}

pub inline fn lowered(cells: u64, width: Side) -> u64 {
  claim every at in 0..64 { has(result, at) == has(cells, at - width) } by bits

  (cells <<% 1) <<% (width - 1)
}

inline fn row_mask(width: Side) -> u64 { u64.max_value() >> (64 - width) }

inline fn cropped(island: u64, width: Side) -> Patch {
  first = u8(island.trailing_zeros())
  rows = island >> (first - first % width)
  var columns: u64 = 0, height = 0, rest = rows
  while rest != 0 {
    columns |= rest & row_mask(width)
    height += 1
    rest = raised(rest, width)
  }

  margin = columns.trailing_zeros()
  narrow = Side(columns.bit_width() - margin)
  if narrow == width { return Patch { cells: rows, width, height: Side(height) } }

  var cells: u64 = 0
  for row in 0..height {
    cells |= ((rows >> (row * width + margin)) & row_mask(narrow)) << (row * narrow)
  }

  Patch { cells, width: narrow, height: Side(height) }
}

spec fn has(cells: u64, at: Int) -> Bool { 0 <= at < 64 and ((cells >> at) & 1) == 1 }

// No square in the set is joined to one outside it.
spec fn is_closed(set: u64, across: u64, down: u64, width: Side) -> Bool {
  (((set & across) <<% 1) & ~set) == 0
    and ((set >> 1) & across & ~set) == 0
    and (lowered(set & down, width) & ~set) == 0
    and (raised(set, width) & down & ~set) == 0
}

proof fn stays_inside(set: u64, wet: u64, across: u64, down: u64, width: Side) {
  spec spread = ((wet & across) <<% 1)
    | ((wet >> 1) & across)
    | lowered(wet & down, width)
    | (raised(wet, width) & down)
  claim if (set & wet) == wet and is_closed(set, across, down, width) {
    (spread & ~set) == 0
  } by bits
}
