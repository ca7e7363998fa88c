// Solving by shapes, which tries every move, is the plain version of the Explorer.
import random
import ./bridge { grid_of, rules_of, values_of }
import ./grid { Grid }
import ./plain_boards {
  Setup, corridor_setup, crowded_setup, domineering, random_setup, with_random_tiles,
}
import ./plain_games { Plain }
import ./solver { Solver }

fn expect_values_by_shapes<n>(edit solver: Solver, island: Grid, sizes: Sizes) {
  placements = island.placements(solver.rules)
  if placements.size > 64 * n { return }
  var explorer = Explorer.new<n>(island, solver.rules, placements, sizes)
  value = explorer.value(edit solver.games)
  expect value == solver.island_value(island)
  for move, placement in placements {
    option = solver.board_value(island.after(placement.tile_in(solver.rules), placement.corner))

    // These make the sum as close as it can be.
    for other in [
      option,
      value,
      forms.number(option.left_stop()),
      forms.number(option.right_stop()),
    ] {
      minus = solver.games.negative(other)
      wins = explorer.floor_after(edit solver.games, move, placement.player, minus, 0) >= 0
      (lesser, greater) = if placement.player is :left { (other, option) } else { (option, other) }
      expect wins == solver.games.is_at_most(lesser, greater)
    }

    expect explorer.option(edit solver.games, move) == option
  }
}

fn expect_values_on_each_island<n>(setup: Setup) {
  var solver = Solver.new(rules_of(setup))
  for island in grid_of(setup).islands(solver.rules) {
    expect_values_by_shapes<n>(edit solver, island.grid, Sizes.suiting(0))
    expect_values_by_shapes<n>(edit solver, island.grid, Sizes { in_search: 0, when_needed: 0 })
    expect_values_by_shapes<n>(edit solver, island.grid, Sizes { in_search: 3, when_needed: 6 })
  }
}

test "the search gives an island and its options the same values as shapes do" (seed: u64) {
  expect_values_on_each_island<1>(random_setup(seed, 6, 5, 17))
}

test "the search agrees with shapes on a symmetric island" (seed: u64) {
  for board in [
    "..../..../..../....", "#..#/..../..../#..#", "...../...../.....", "..##/..../#.../#...",
  ] {
    expect_values_on_each_island<1>(with_random_tiles(seed, board))
  }
}

// Large tiles that lie many ways make a game with many moves, but only a few in a row.
test "the search agrees with shapes on an island with more moves than a word has bits" {
  left: List<Text> = ["xxx/x..", "xxx/..x", "x../xxx", "..x/xxx", "xxx/.x.", "xx/xx"]
  right: List<Text> = ["xx/x./x.", "xx/.x/.x", "x./x./xx", ".x/.x/xx", "x./xx/x."]
  setup = Setup { board: "....#/...../...../.....", left, right }
  expect 64 < grid_of(setup).placements(rules_of(setup)).size <= 128
  expect_values_on_each_island<2>(setup)
}

test "the search agrees with shapes on generated islands of large tiles" (seed: u64) {
  set_time_limit(120s)
  expect_values_on_each_island<2>(crowded_setup(seed, 19, 7))
}

test "the search agrees with shapes when one player alone has more than 64 moves" {
  set_time_limit(120s)
  setup = Setup { ..crowded_setup(1, 1, 11), board: "...../...../...../.....", right: ["xx"] }

  placements = grid_of(setup).placements(rules_of(setup))
  expect placements.count(move => move.player == :left) > 90 and placements.size <= 128
  expect_values_on_each_island<2>(setup)
}

// Here the floods, the idle links and the cuts all cross from one word to the other.
test "the search agrees with shapes on a corridor with dominoes in both words" (seed: u64) {
  set_time_limit(120s)
  setup = Setup { ..corridor_setup(seed, 36, 1), left: ["xx", "x/x"], right: ["x/x", "xx", "xxx"] }
  var solver = Solver.new(rules_of(setup))
  [island] = grid_of(setup).islands(solver.rules) else panic("a corridor is one island")
  count = island.grid.placements(solver.rules).size
  expect 64 < count <= 128
  expect_values_by_shapes<2>(edit solver, island.grid, Sizes.suiting(count))
}

test "the search agrees with shapes on a symmetric island that needs two words" {
  set_time_limit(120s)
  setup = Setup {
    board: each("#...#/...../...../...../#...#", "...../...../...../....."),
    left: ["xxx/x..", "xxx/..x", "x../xxx", "..x/xxx", "xx/xx"],
    right: ["xx/x./x.", "xx/.x/.x", "x./x./xx", ".x/.x/xx", "xx/xx"],
  }

  (board, rules) = (grid_of(setup), rules_of(setup))
  expect 64 < board.placements(rules).size <= 128
  expect Symmetries.of(rules).motions_of(board).size == if board.height == 5 { 7 } else { 3 }
  expect_values_on_each_island<2>(setup)
}

// Most of the search's answers only steer it, so a wrong bound may change no value that's tested.
// This asks one Explorer many questions, so that later ones are answered from what it remembers.
fn expect_true_bounds(setup: Setup, seed: u64, sizes: Sizes) {
  var solver = Solver.new(rules_of(setup)), rng = random.new(seed)
  island =
    (grid_of(setup).islands(solver.rules).max_by(island => island.grid.count()) else return).grid
  placements = island.placements(solver.rules)
  if placements.size > 64 { return }
  var explorer = Explorer.new<1>(island, solver.rules, placements, sizes)
  options = placements.map(
    move => solver.board_value(island.after(move.tile_in(solver.rules), move.corner))
  )
  small = values_of(edit solver.games, Plain.random(seed, 10))
  for _ in 0..60 {
    move = rng.below(placements.size)
    (loose, player) = (small[rng.below(small.size)], Player.all[rng.below(2)])
    other = if rng.below(3) == 0 {
      solver.games.negative(options[move])
    } else {
      small[rng.below(small.size)]
    }

    part = solver.games.sum(options[move], loose)
    floor = solver.games.sum(part, other).floor_for(player)

    // The goal is at the floor, just beside it, or a fraction of a move away.
    goal =
      floor + rng.below(5) - 2 + (rng.below(3) - 1) * rng.below(2) * (whole_move >> rng.below(4))
    child =
      explorer.child_of(edit solver.games, explorer.graph.after(explorer.graph.all, move), loose)
    bound = explorer.child_floor(edit solver.games, child, other, player, goal)
    expect if floor >= goal { goal <= bound <= floor } else { floor <= bound < goal }
  }
}

test "every bound that the search returns is true, and settles the question" (seed: u64) {
  set_time_limit(120s)
  setup = random_setup(seed, 6, 5, 18)
  for sizes in [Sizes { in_search: 0, when_needed: 0 }, Sizes { in_search: 3, when_needed: 6 }] {
    expect_true_bounds(setup, seed, sizes)
    expect_true_bounds(domineering(setup.board), seed, sizes)
  }
}
