import ./analysis { Advice, Analysis }
import ./bridge { analysis_of, cells_at, grid_of, rules_of, units_of }
import ./plain_boards {
  Cells, Setup, corridor_setup, domineering, random_board, random_boards, random_setup, rectangle,
  stacked, symmetric_board, with_random_tiles,
}
import ./plain_cooling { Cooling }
import ./textbook { Board, Textbook }
import ./thermographs { Heat }

fn advice_in(found: Analysis) -> Advice { found.advice else panic("advice was asked for") }

// Returns all of the player's moves, in the order that the rules give.
fn plain_ranking(
  edit book: Textbook,
  edit board: Board,
  setup: Setup,
  islands: [Cells],
  player: Player,
) -> List<Pick> {
  is_left = player is :left
  var cooling = Cooling.new()
  plain_boards.moves(setup.free(), if is_left { setup.left } else { setup.right })
    .map(cells => {
      after = board.value(edit book, board.all() & ~board.squares_of(cells))
      Pick {
        island: islands.find_where(island => island.has(cells[0])) else panic("it's in an island"),
        squares: cells.map(((row, column)) => Square { row, column }),
        score: units_of(cooling.stop(book, after, not is_left)),
        wins: book.wins_second(after, is_left),
      }
    })
    .sorted_by(pick => {
      (not pick.wins, if is_left { -pick.score } else { pick.score }, pick.island, pick.squares)
    })
}

fn expect_textbook_advice(setup: Setup) {
  var book = Textbook.new(), board = Board.of(setup), cooling = Cooling.new()
  islands = grid_of(setup)
    .islands(rules_of(setup))
    .map(island => cells_at(island.corner, island.grid.squares()))
  heats = islands.map(cells => {
    game = board.value(edit book, board.squares_of(cells))
    Heat {
      mean: units_of(cooling.mean(book, game)),
      temperature: cooling.temperature(book, game).map(tax => Dyadic(units_of(tax))),
    }
  })

  all = Player.all.map(player => plain_ranking(edit book, edit board, setup, islands, player))
  for (count, effort) in [(1, 1_000_000), (2, 0), (5, 1_000_000), (1_000_000, 0)] {
    advice = advice_in(analysis_of(setup, effort, advised: count))
    expect advice.heats == heats
    expect advice.rankings == Player.all.map(player => {
      picks = all[Int(player)]
      Ranking { player, picks: copy picks.first_items(count), legal: picks.size }
    })
  }
}

fn small_islands(seed: u64, count: Int) -> Text { random_boards(seed, count, 4, 3, 7) }

test "the advice on small islands is the textbook's" (seed: u64) {
  set_time_limit(120s)
  expect_textbook_advice(with_random_tiles(seed, small_islands(seed, 3)))
  expect_textbook_advice(domineering(small_islands(seed, 4)))
}

test "the advice on twins with another island between them is the textbook's" (seed: u64) {
  set_time_limit(120s)
  board = stacked([small_islands(seed, 2), small_islands(seed, 1)])
  expect_textbook_advice(with_random_tiles(seed, board))
}

test "the advice on a large island beside a small one is the textbook's" (seed: u64) {
  set_time_limit(120s)
  board = stacked([small_islands(seed, 1), random_board(seed, 6, 5, 20)])
  expect_textbook_advice(with_random_tiles(seed, board))
}

test "the advice on symmetric, winding and impartial islands is the textbook's" (seed: u64) {
  set_time_limit(120s)
  expect_textbook_advice(domineering(symmetric_board(seed)))
  expect_textbook_advice(corridor_setup(seed, 20, 2))
  expect_textbook_advice(random_setup(seed, 6, 5, 14).impartial())
}

test "the advice is the textbook's when one tile is the start of another, or is drawn twice" {
  expect_textbook_advice(Setup {
    board: "..#./..#.",
    left: ["x/x", "xx/x.", "xx", "x", ".x", "../xx"],
    right: ["x/x", "x"],
  })
}

// These need no model, so they can be tried on boards that are too large for one.
fn expect_rules_to_hold(setup: Setup) {
  var solver = Solver.new(rules_of(setup))
  found = analysis.analyze(edit solver, grid_of(setup), Int.max_value(), 1_000_000)
  [total] = found.total else panic("there's no limit on the effort")
  advice = advice_in(found)
  swapped = advice_in(analysis_of(setup.swapped(), advised: 1_000_000))
  few = advice_in(analysis_of(setup, effort: 0, advised: 3))
  expect swapped.heats == advice.heats.map(heat => Heat { ..heat, mean: -heat.mean })
  for Ranking { player, picks, legal } in advice.rankings {
    expect picks.size == legal and few.rankings[Int(player)].picks == picks.first_items(3)
    expect swapped.rankings[Int(player.opponent())].picks
      == picks.map(pick => Pick { ..pick, score: -pick.score })
    expect picks.all(pick => pick.score == 0 or pick.wins == (player.own(pick.score) > 0))
    if not total.is_number() {
      expect picks[0].score == if player is :left { total.left_stop() } else { total.right_stop() }
    }
  }
}

test "the best move scores the board's stop, and swapping the tiles negates the advice" (
  seed: u64,
) {
  set_time_limit(120s)
  board = stacked([random_board(seed, 7, 6, 26), small_islands(seed, 4)])
  expect_rules_to_hold(with_random_tiles(seed, board))
  expect_rules_to_hold(domineering(board))
}

test "on empty boards, the best move scores the stop, and swapping negates the advice" {
  set_time_limit(120s)
  expect_rules_to_hold(domineering(each(rectangle(5, 5), rectangle(5, 6), rectangle(3, 9))))
}
