import ./bridge { analysis_of, cells_at, copied_into, grid_of, rules_of }
import ./games { Games }
import ./plain_boards {
  Cells, Setup, corridor_setup, crowded_setup, domineering, random_board, random_boards,
  random_setup, rectangle, stacked, symmetric_board, with_random_tiles,
}
import ./textbook { Board, Textbook }
import ./tiles { top_left }

// Returns the squares of each of the player's winning moves, as the plain models list them.
fn winning_cells(analysis: Analysis, player: Player) -> List<Cells> {
  analysis.findings
    .flat_map(finding => finding.winning_moves.filter(move => move.player == player))
    .map(move => cells_at(top_left, move.squares))
    .sorted()
}

fn wins_first(analysis: Analysis, player: Player) -> Bool {
  match player {
    :left => analysis.outcome is :left | :first
    :right => analysis.outcome is :right | :first
  }
}

fn expect_same_as_direct_search(setup: Setup) {
  left = setup.winning_moves(is_left: true).sorted()
  right = setup.winning_moves(is_left: false).sorted()

  // With no effort allowed, the total is left in as many terms as it can be.
  for analysis in [analysis_of(setup), analysis_of(setup, effort: 0)] {
    expect winning_cells(analysis, :left) == left and winning_cells(analysis, :right) == right
    expect wins_first(analysis, :left) == not left.is_empty()
    expect wins_first(analysis, :right) == not right.is_empty()
  }
}

test "a board can have each of the four outcomes" {
  expect analysis_of(domineering("./.")).outcome == :left
  expect analysis_of(domineering("..")).outcome == :right
  expect analysis_of(domineering("../..")).outcome == :first
  expect analysis_of(domineering("..#../..#..")).outcome == :second
  expect analysis_of(domineering("#")).outcome == :second
}

test "the winner and the winning moves match a direct search" (seed: u64) {
  expect_same_as_direct_search(random_setup(seed, 5, 5, 14))
}

test "the winner and the moves on many small islands match a direct search" (seed: u64) {
  expect_same_as_direct_search(with_random_tiles(seed, random_boards(seed, 4, 3, 2, 4)))
}

test "the winner and the moves on every Domineering board of 3 by 4 match a direct search" {
  for bits in 0..4096 {
    var board = ""
    for i in 0..12 {
      board.push(if ((bits >> i) & 1) == 1 { '.' } else { '#' })
      if i % 4 == 3 { board.push('/') }
    }

    expect_same_as_direct_search(domineering(board))
  }
}

test "a board whose total is left in several terms matches a direct search" {
  setup = domineering("..#...#..#.../..#...#.##.../#########/...#..../.#.#.##.")
  expect analysis_of(setup, effort: 0).total.size > 1
  expect_same_as_direct_search(setup)
}

test "a board whose first term comes to a number matches a direct search" {
  setup = domineering("..#...#..#../..#...#.##../#########/...#..../.#.#.##.")
  expect analysis_of(setup, effort: 0).total.size == 1
  expect_same_as_direct_search(setup)
}

// The plain way is to solve the whole board by shapes, and then what each move leaves.
fn expect_answers_by_shapes(setup: Setup) {
  (board, rules) = (grid_of(setup), rules_of(setup))
  var solver = Solver.new(rules)
  found = analyze(edit solver, board, each(0, 1_000_000))
  for finding in found.findings {
    expect finding.value == solver.island_value(finding.island.grid)
  }

  var total = forms.zero
  for term in found.total { total = solver.games.sum(total, term) }
  expect total == solver.board_value(board)

  var winning = List<Move>()
  for placement in board.placements(rules) {
    after = solver.board_value(board.after(placement.tile_in(rules), placement.corner))
    if after.floor_for(placement.player) >= 0 {
      winning.push(Move { player: placement.player, squares: placement.squares(rules) })
    }
  }

  expect Set.of(found.findings.flat_map(finding => finding.winning_moves)) == Set.of(winning)
}

test "a board with large islands gets the answers that trying every move gives" (seed: u64) {
  board = stacked([random_board(seed, 7, 4, 19), random_board(seed +% 1, 5, 3, 9)])
  expect_answers_by_shapes(with_random_tiles(seed, board))
  expect_answers_by_shapes(domineering(board))
}

test "games in progress get the answers that trying every move gives" {
  set_time_limit(120s)
  expect_answers_by_shapes(
    domineering(".....##./..#####./....#.../##....../.#.#.##./.#.###../..#...##/..#...##")
  )
  expect_answers_by_shapes(Setup {
    board: "..###..../.###.#.../.....#.../....##.../....#..../#...####./#...#..../#...####./....#....",
    left: ["x/x/x"],
    right: ["xxx"],
  })

  // Right's tiles are in the other order.
  expect_answers_by_shapes(Setup {
    board: "###....#/#....###/.#..#.../.#..#.../.....#../##...##./###.#.#./#...#...",
    left: ["xx", "x/x"],
    right: ["x/x", "xx"],
  })
}

// Returns the value of each island, and then of the whole board.
fn values_in(edit book: Textbook, games: Games, analysis: Analysis) -> List<Int> {
  var total = book.number(0, 1)
  for term in analysis.total {
    value = copied_into(edit book, games, term)
    total = book.sum(total, value)
  }

  analysis.findings.map(finding => copied_into(edit book, games, finding.value)) + [total]
}

fn expect_textbook_answers(setup: Setup) {
  var book = Textbook.new(), board = Board.of(setup)
  whole = board.value(edit book, board.all())
  for effort in [0, 1_000_000] {
    var solver = Solver.new(rules_of(setup))
    found = analyze(edit solver, grid_of(setup), effort)
    islands = found.findings.map(finding => {
      cells = cells_at(finding.island.corner, finding.island.grid.squares())
      board.value(edit book, board.squares_of(cells))
    })

    expect values_in(edit book, solver.games, found) == islands + [whole]
    for player in Player.all {
      is_left = player is :left
      expect wins_first(found, player) == not book.wins_second(whole, not is_left)
      winning = plain_boards.moves(setup.free(), if is_left { setup.left } else { setup.right })
        .filter(move => {
          after = board.value(edit book, board.all() & ~board.squares_of(move))
          book.wins_second(after, is_left)
        })

      expect winning_cells(found, player) == winning.sorted()
    }
  }
}

test "an island of some 24 squares gets the textbook's answers" (seed: u64) {
  set_time_limit(120s)
  expect_textbook_answers(random_setup(seed, 7, 6, 24))
}

test "a large Domineering island beside others gets the textbook's answers" (seed: u64) {
  set_time_limit(120s)
  board = stacked([random_board(seed, 7, 6, 24), random_board(seed +% 1, 5, 3, 9)])
  expect_textbook_answers(domineering(board))
}

// A move in one is judged against the sum of the others, which has to keep the island's twin.
test "two large islands of the same shape get the textbook's answers" (seed: u64) {
  set_time_limit(120s)
  island = random_board(seed, 5, 4, 18)
  expect_textbook_answers(domineering(stacked([island, island])))
}

test "a large impartial island gets the textbook's answers" (seed: u64) {
  set_time_limit(120s)
  expect_textbook_answers(random_setup(seed, 7, 6, 22).impartial())
}

test "an impartial island whose tiles overlap in many ways gets the textbook's answers" {
  tiles: List<Text> = [".x/xx", "xx/x.", "xx/.x", "x./xx"]
  expect_textbook_answers(Setup {
    board: "##..##/###.../##..../##..../###...",
    left: tiles,
    right: tiles,
  })
}

test "an island with more moves than a word has bits gets the textbook's answers" (seed: u64) {
  set_time_limit(120s)
  expect_textbook_answers(crowded_setup(seed, 21, 7))
}

test "a corridor gets the textbook's answers" (seed: u64) {
  set_time_limit(120s)
  expect_textbook_answers(corridor_setup(seed, 28, 2))
}

test "a corridor that's long enough to need two words gets the textbook's answers" {
  set_time_limit(120s)
  setup = Setup { ..corridor_setup(1, 36, 1), left: ["xx", "x/x"], right: ["x/x", "xx", "xxx"] }
  expect 64 < grid_of(setup).placements(rules_of(setup)).size <= 128
  expect_textbook_answers(setup)
}

test "the winning moves among 26 squares match a direct search" (seed: u64) {
  set_time_limit(120s)
  setup = random_setup(seed, 7, 6, 26)
  found = analysis_of(setup)
  var board = Board.of(setup)
  for player in Player.all {
    is_left = player is :left
    winning = plain_boards.moves(setup.free(), if is_left { setup.left } else { setup.right })
      .filter(move => not board.wins_first(board.all() & ~board.squares_of(move), not is_left))
    expect winning_cells(found, player) == winning.sorted()
    expect wins_first(found, player) == not winning.is_empty()
  }
}

// The two games are solved apart, so neither can borrow an answer from the other.
fn expect_negated_by_swapping(setup: Setup) {
  var solver = Solver.new(rules_of(setup)), other = Solver.new(rules_of(setup.swapped()))
  found = analyze(edit solver, grid_of(setup), 1_000_000)
  swapped = analyze(edit other, grid_of(setup), 1_000_000)
  expect found.findings.map(finding => finding.island)
    == swapped.findings.map(finding => finding.island)

  var book = Textbook.new()
  values = values_in(edit book, solver.games, found)
  negatives = values_in(edit book, other.games, swapped)
  expect values.map(value => book.negative(value)) == negatives
  for player in Player.all {
    expect winning_cells(found, player) == winning_cells(swapped, player.opponent())
    expect wins_first(found, player) == wins_first(swapped, player.opponent())
  }
}

test "swapping the tiles negates every value, and swaps the winners and their moves" (seed: u64) {
  set_time_limit(120s)
  board = stacked([random_board(seed, 7, 6, 26), random_board(seed +% 1, 5, 3, 9)])
  expect_negated_by_swapping(with_random_tiles(seed, board))
}

test "swapping the tiles negates an island that's solved in two words or in halves" (seed: u64) {
  set_time_limit(120s)
  expect_negated_by_swapping(crowded_setup(seed, 21, 7))
  expect_negated_by_swapping(random_setup(seed, 7, 6, 22).impartial())
}

// Mirror images stand for each other only on an island that has symmetries.
test "swapping the tiles negates a symmetric island" (seed: u64) {
  set_time_limit(120s)
  setup = with_random_tiles(seed, symmetric_board(seed))
  expect_negated_by_swapping(setup)
  expect_negated_by_swapping(domineering(setup.board))
}

test "a symmetric island gets the textbook's answers" (seed: u64) {
  set_time_limit(120s)
  expect_textbook_answers(with_random_tiles(seed, symmetric_board(seed)))
}

test "swapping the tiles negates an empty board that's too large for the textbook" {
  set_time_limit(120s)
  expect_negated_by_swapping(domineering(each(rectangle(5, 5), rectangle(5, 6), rectangle(3, 9))))
}
