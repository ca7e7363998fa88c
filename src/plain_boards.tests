// The game as it's played, on a whole board, for tests to compare with. It has no bitboards,
// islands or values, and it reads the drawings for itself.
import random
import ./plain_games { Plain }

// A list of (row, column), in reading order.
pub type Cells = List<(Int, Int)>

// The drawings of a board, with a slash between its rows, and of each player's tiles.
pub data Setup { board: Text, left: List<Text>, right: List<Text> }

pub fn domineering(board: Str) -> Setup { Setup { board, left: ["x/x"], right: ["xx"] } }

pub fn Setup.swapped(self) -> Setup { Setup { board: @board, left: @right, right: @left } }

pub fn Setup.free(self) -> Cells { cells_of(@board, '.') }

fn cells_of(drawing: Str, wanted: u8) -> Cells {
  var cells = Cells()
  for row, line in drawing.split('/').list() {
    for column, symbol in line.bytes {
      if symbol == wanted { cells.push((row, column)) }
    }
  }

  cells
}

// Returns the cells that each legal move covers.
pub fn moves(free: Cells, tiles: [Text]) -> List<Cells> {
  var found = List<Cells>()
  for drawing in tiles {
    tile = cells_of(drawing, 'x')
    for (row, column) in free {
      laid = tile.map(((r, c)) => (row + r - tile[0].0, column + c - tile[0].1))
      if laid.all(cell => free.has(cell)) { found.push_unique(laid) }
    }
  }

  found
}

pub fn without(free: Cells, move: Cells) -> Cells { free.filter(cell => not move.has(cell)) }

// Returns the moves by which a player wins, by a direct search of the whole board.
pub fn Setup.winning_moves(self, is_left: Bool) -> List<Cells> {
  var known = Map<(Cells, Bool), Bool>()
  moves(@free(), if is_left { @left } else { @right })
    .filter(move => not @wins(without(@free(), move), not is_left, edit known))
}

// A player who is to move wins if some move leaves the other player losing.
fn Setup.wins(self, free: Cells, is_left: Bool, edit known: Map<(Cells, Bool), Bool>) -> Bool {
  if known.get((free, is_left)) is some(answer) { return answer }
  answer = moves(free, if is_left { @left } else { @right })
    .any(move => not @wins(without(free, move), not is_left, edit known))
  known[(free, is_left)] = answer
  answer
}

// Adds the board's whole game tree to the model, and returns its root.
pub fn Setup.game_tree(self, edit plain: Plain) -> Int {
  var done = Map<Cells, Int>()
  @subtree(edit plain, @free(), edit done)
}

fn Setup.subtree(self, edit plain: Plain, free: Cells, edit done: Map<Cells, Int>) -> Int {
  if done.get(free) is some(game) { return game }
  left = moves(free, @left).map(move => @subtree(edit plain, without(free, move), edit done))
  right = moves(free, @right).map(move => @subtree(edit plain, without(free, move), edit done))
  game = plain.game(left, right)
  done[free] = game
  game
}

// Each pair is Left's tiles and Right's, with a space between a player's tiles. They include games
// with every kind of symmetry and with none, and a player who has no move or the same as the other.
const pairs: List<(Text, Text)> = [
  ("x/x", "xx"),
  ("x/x/x", "xx"),
  ("x/x/x", "xxx"),
  ("xx x/x", "xx x/x"),
  ("xx/xx", "xx x/x"),
  ("xx/x.", ".x/xx"),
  ("xx/x.", "xx/.x"),
  ("xx/x.", "x./xx"),
  ("xx/x.", "xx"),
  ("x", "xx/x."),
  (".xx/xx.", "x./xx/.x"),
  (".xx/xx.", "x/x"),
  ("xxx/.x.", "x/x"),
  ("x./xx/x.", "xx"),
  (".x/xx xx/x.", "xx/.x x./xx"),
  ("xx/.x", "xx x/x"),
  ("xxx/x..", "x/x xx"),
  ("x/x", "xx/x. xxx"),
  ("xxx/x.. ..x/xxx", "xx/.x/.x x./x./xx"),
  ("xxx/x..", "xx/x./x."),
  ("xxx/x..", ".x/.x/xx"),
  ("xx", "xxxxxxxxx"),
]

// Returns a board with `free` free squares, most of them next to another, and any pair of tiles.
pub fn random_setup(seed: u64, width: Int, height: Int, free: Int) -> Setup {
  var rng = random.new(seed), rows = List.filled(height, List.filled(width, u8('#')))
  var row = rng.below(height), column = rng.below(width), made = 0
  while made < free {
    made += Int(rows[row][column] == '#')
    rows[row][column] = '.'
    step = 2 * rng.below(2) - 1
    match rng.below(21) {
      0 => (row, column) = (rng.below(height), rng.below(width))
      1..=10 => row = (row + step).clamp(0, height - 1)
      else => column = (column + step).clamp(0, width - 1)
    }
  }

  setup_of(rows, pairs[rng.below(pairs.size)])
}

// Returns the board with any pair of tiles. They're those of a random setup, whose own board is as
// small as can be since it isn't used.
pub fn with_random_tiles(seed: u64, board: Str) -> Setup {
  Setup { ..random_setup(seed, 1, 1, 1), board }
}

pub fn random_board(seed: u64, width: Int, height: Int, free: Int) -> Text {
  random_setup(seed, width, height, free).board
}

// Returns the boards one below another, with a taken row between each two.
pub fn stacked(boards: [Text]) -> Text { boards.join("//") }

// Returns `count` different random boards of one size, stacked.
pub fn random_boards(seed: u64, count: Int, width: Int, height: Int, free: Int) -> Text {
  stacked(List.filled_by(count, n => random_board(seed +% u64(n), width, height, free)))
}

fn setup_of(rows: [List<u8>], pair: (Text, Text)) -> Setup {
  Setup {
    board: rows.map(line => line.utf8_lossy()).join("/"),
    left: pair.0.words().map(word => copy word),
    right: pair.1.words().map(word => copy word),
  }
}

// Small tiles, which can follow a corridor around its bends.
const corridor_pairs: List<(Text, Text)> = [
  ("x/x", "xx"),
  ("x/x xx/x.", "xx"),
  ("x/x xxx", "xx x/x/x"),
  ("xx x/x", "xx .x/xx"),
  ("xx x/x", "xx x/x"),
  ("xx x/x xx/.x", "xx/.x x/x xx"),
]

// Returns a corridor of `length` squares, with up to `alcoves` more beside it. It's one island with
// a large frame and many moves, but few enough positions for the plain models.
pub fn corridor_setup(seed: u64, length: Int, alcoves: Int) -> Setup {
  var rng = random.new(seed), path: Cells = [(1, 1)], is_down = false
  while path.size < length {
    (row, column) = path[path.size - 1]
    is_down = is_down != (rng.below(3) == 0)
    path.push(if is_down { (row + 1, column) } else { (row, column + 1) })
  }

  (bottom, right) = path[length - 1]
  var rows = List.filled(bottom + 2, List.filled(right + 2, u8('#')))
  for (row, column) in path { rows[row][column] = '.' }
  for _ in 0..alcoves {
    (row, column) = path[rng.below(length)]
    step = 2 * rng.below(2) - 1
    if rng.below(2) == 0 { rows[row + step][column] = '.' } else { rows[row][column + step] = '.' }
  }

  if rng.below(2) == 0 { rows.reverse() }
  setup_of(rows, corridor_pairs[rng.below(corridor_pairs.size)])
}

const large_tiles: List<Text> = [
  "xxx/x..", "xxx/..x", "x../xxx", "..x/xxx", "xxx/.x.", ".x./xxx", "xx/x./x.", "xx/.x/.x",
  "x./x./xx", ".x/.x/xx", "x./xx/x.", ".x/xx/.x", "xx/xx", ".xx/xx.", "xx./.xx", "x./xx/.x",
  ".x/xx/x.", "xxxx", "x/x/x/x",
]

// Returns a game with many moves but only a few in a row, since each player has `count` large
// tiles.
pub fn crowded_setup(seed: u64, free: Int, count: Int) -> Setup {
  var rng = random.new(seed), left = copy large_tiles, right = copy large_tiles
  rng.shuffle(edit left)
  rng.shuffle(edit right)
  Setup { ..random_setup(seed, 5, 5, free), left: copy left[..count], right: copy right[..count] }
}

// Returns the same board, with both players' tiles for each of them.
pub fn Setup.impartial(self) -> Setup {
  Setup { board: @board, left: @left + @right, right: @right + @left }
}

pub fn rectangle(rows: Int, columns: Int) -> Text {
  List.filled(rows, ".".repeat(columns)).join("/")
}

// Returns 5 by 5 squares with a few taken, which some turn or reflection leaves as they are.
pub fn symmetric_board(seed: u64) -> Text {
  var rng = random.new(seed), rows = List.filled(5, List.filled(5, u8('.')))
  kinds = [rng.below(7), rng.below(7)]
  while rows.flatten().count(symbol => symbol == '.') > 21 {
    var taken: Cells = [(rng.below(5), rng.below(5))]
    while taken.pop() is some((r, c)) {
      if rows[r][c] == '#' { continue }
      rows[r][c] = '#'
      images = [
        (r, 4 - c),
        (4 - r, c),
        (4 - r, 4 - c),
        (c, r),
        (c, 4 - r),
        (4 - c, r),
        (4 - c, 4 - r),
      ]
      for kind in kinds { taken.push(images[kind]) }
    }
  }

  rows.map(line => line.utf8_lossy()).join("/")
}
