import ./bridge { cells_at, grid_of, rules_of, units_of }
import ./plain_boards {
  Setup, corridor_setup, crowded_setup, domineering, random_board, random_boards, random_setup,
  stacked, with_random_tiles,
}
import ./plain_cooling { Cooling }
import ./textbook { Board, Textbook }

type Questions = Int where 0 <= it <= 110

test "any stop is found from answers that say no more than yes or no" (
  score: Dyadic,
  is_short: Bool,
) {
  floor = 2 * score - Int(is_short)
  for wanted in [lowest, score - 1, score, score + 1] {
    var questions: Questions = 0
    found = Range { low: lowest, high: dyadic.max_units }.settled(wanted, goal => {
      questions += 1
      if floor >= goal { goal } else { goal - 1 }
    })

    expect found == if wanted <= score { score } else { none }
  }
}

fn expect_textbook_scores(setup: Setup) {
  var book = Textbook.new(), board = Board.of(setup), cooling = Cooling.new()
  var solver = Solver.new(rules_of(setup))
  islands = grid_of(setup).islands(solver.rules)
  var studies = islands.map(island => Study.of(edit solver, island.grid))
  var scorer = Scorer.new(edit solver.games, studies.map(study => study.value))
  for i, island in islands {
    for move, placement in copy studies[i].placements {
      cells =
        cells_at(island.corner.plus(placement.corner), placement.tile_in(solver.rules).squares)
      after = board.value(edit book, board.all() & ~board.squares_of(cells))
      stop = units_of(cooling.stop(book, after, is_left: placement.player is :right))
      score = placement.player.own(stop)

      // The order changes from move to move, since each question leaves answers for the next.
      questions = [lowest, score - dyadic.one / 2, score, score + 1]
      for k in move..move + 4 {
        wanted = questions[k % 4]
        expect scorer.score(edit solver, edit studies[i], move, wanted)
          == if wanted <= score { score } else { none }
      }
    }
  }
}

test "a move among small islands scores the textbook's stop" (seed: u64) {
  set_time_limit(120s)
  board = random_boards(seed, 3, 4, 3, 7)
  expect_textbook_scores(with_random_tiles(seed, board))
  expect_textbook_scores(domineering(board))
}

test "a move in or beside a large island scores the textbook's stop" (seed: u64) {
  set_time_limit(120s)
  board = stacked([random_board(seed, 6, 5, 20), random_board(seed +% 1, 5, 3, 8)])
  expect_textbook_scores(with_random_tiles(seed, board))
  expect_textbook_scores(domineering(board))
}

test "a move in an island that has a twin scores the textbook's stop" {
  set_time_limit(120s)
  island = "...../...../...../.#"
  expect_textbook_scores(domineering(stacked([island, island])))
}

test "a move in two words, in a corridor or in halves scores the textbook's stop" (seed: u64) {
  set_time_limit(120s)
  expect_textbook_scores(crowded_setup(seed, 20, 7))
  expect_textbook_scores(corridor_setup(seed, 24, 2))
  expect_textbook_scores(random_setup(seed, 6, 5, 16).impartial())
}

test "a move in a long strip scores the textbook's stop" {
  set_time_limit(120s)
  board = ".".repeat(17) + "#" + ".".repeat(each(5, 8, 17))
  expect_textbook_scores(Setup { board, left: ["xx"], right: ["xxx"] })
}

test "an island in which a game can pass 40 moves is scored by its options' values" {
  set_time_limit(120s)
  (squares, short) = each((40, true), (41, false))
  setup = Setup { board: ".".repeat(squares - 2) + "/./.", left: ["x", "x/x"], right: ["xx"] }
  var solver = Solver.new(rules_of(setup))
  study = Study.of(edit solver, grid_of(setup))
  expect study.explorer() is not none and study.is_short == short
  expect_textbook_scores(setup)
}
