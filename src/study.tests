import random
import ./bridge { copied_into, grid_of, places_of, rules_of }
import ./patch
import ./plain_boards {
  Setup, corridor_setup, crowded_setup, domineering, random_setup, rectangle, with_random_tiles,
}
import ./textbook { Textbook }
import ./tiles { Tile }

// The tests tell "by shapes" in a frame that fits in one word from that in a larger one.
type Way = by_lengths | in_patch | in_grid | in_one_word | in_two_words | in_halves

// Returns how the board's largest island is solved.
fn way_of(setup: Setup) -> Way? {
  var solver = Solver.new(rules_of(setup))
  islands = grid_of(setup).islands(solver.rules)
  island = (try islands.max_by(island => island.grid.count())).grid
  match method_for(edit solver, island, island.placements(solver.rules)) {
    :by_lengths(_, _) => :by_lengths
    :by_shapes(_) => if patch.Patch.of(island) is none { :in_grid } else { :in_patch }
    :by_search(:in_one_word(_)) => :in_one_word
    :by_search(:in_two_words(_)) => :in_two_words
    :in_halves(_) => :in_halves
  }
}

fn share(way: Way, setup: fn(u64) -> Setup) -> Int {
  List.filled_by(40, seed => way_of(setup(u64(seed)))).count(found => found == way) * 100 / 40
}

// If a change to the limits sent them another way, those tests would pass and show nothing.
test "the generated boards reach the ways that they're meant to test" {
  set_time_limit(120s)
  expect share(:in_one_word, seed => random_setup(seed, 7, 6, 24)) >= 50
  expect share(:in_halves, seed => random_setup(seed, 7, 6, 22).impartial()) >= 50
  expect share(:in_two_words, seed => crowded_setup(seed, 21, 7)) >= 50
  expect share(:in_one_word, seed => corridor_setup(seed, 28, 2)) >= 30
  expect share(:in_halves, seed => corridor_setup(seed, 28, 2)) >= 10
}

test "a strip of any length is solved by lengths, whichever way it lies" {
  length = each(2, 40, 200)
  expect way_of(domineering(each(rectangle(1, length), rectangle(length, 1)))) == :by_lengths
}

test "an empty 2x22 with dominoes either way is solved in halves" {
  set_time_limit(120s)
  expect way_of(domineering(rectangle(2, 22)).impartial()) == :in_halves
}

test "an island that's too wide for the halves is left to the shapes" {
  set_time_limit(120s)
  expect way_of(domineering(rectangle(6, 6)).impartial()) == :in_patch
}

// With one move more or less than each limit, an island changes ways but not its value.
test "an island at each limit has the value that solving by shapes gives" {
  set_time_limit(120s)
  (moves, is_impartial, way) = each(
    (64, false, Way.in_one_word),
    (65, false, Way.in_two_words),
    (128, false, Way.in_two_words),
    (129, false, Way.in_grid),
    (64, true, Way.in_halves),
    (65, true, Way.in_grid),
  )

  // An L of n squares has n - 1 places for a domino.
  bend = domineering(".".repeat(moves / 2 + 1) + "/.".repeat(moves - moves / 2))
  setup = if is_impartial { bend.impartial() } else { bend }
  expect way_of(setup) == way

  var solver = Solver.new(rules_of(setup))
  var study = Study.of(edit solver, grid_of(setup))
  expect study.value == solver.island_value(study.island)
  for move, placement in copy study.placements {
    after = study.island.after(placement.tile_in(solver.rules), placement.corner)
    expect study.option(edit solver, move) == solver.board_value(after)
  }
}

// The values of an island and of what each move leaves, and the work that they took.
data Result { values: List<Int>, positions: Int, comparisons: Int }

fn result_of(edit book: Textbook, island: Grid, rules: Rules) -> Result {
  var solver = Solver.new(rules)
  var study = Study.of(edit solver, island), values: List<Value> = [study.value]
  for move in 0..study.placements.size { values.push(study.option(edit solver, move)) }
  Result {
    values: values.map(value => copied_into(edit book, solver.games, value)),
    positions: solver.positions_solved() + study.positions_solved(),
    comparisons: solver.games.order.comparisons,
  }
}

const odd_tiles: List<Text> = [
  "x/x/x",
  "xx/xx",
  "xxx/xx.",
  "xxxxx/x....",
  "xxxx/xxx./xx..",
  "xxxxxxx/.x.....",
  "x/x/x/x/x/x/x",
  "x".repeat(31),
]

test "tiles that fit nowhere on an island change neither its values nor the work" (seed: u64) {
  set_time_limit(120s)
  setup = match each(0..6) {
    0 => random_setup(seed, 7, 6, 18)
    1 => random_setup(seed, 7, 6, 18).impartial()
    2 => with_random_tiles(seed, rectangle(4, 4))
    3 => with_random_tiles(seed, rectangle(1, 30)).impartial()
    4 => with_random_tiles(seed, rectangle(14, 1))
    else => crowded_setup(seed, 18, 12).impartial()
  }

  rules = rules_of(setup)
  var rng = random.new(seed), book = Textbook.new()
  for island in grid_of(setup).islands(rules) {
    var sides = [copy rules.left, copy rules.right]
    for tile in odd_tiles.map(drawing => Tile.parse(drawing)) {
      if not places_of(tile, island.grid).is_empty() { continue }
      edit side = sides[rng.below(2)]
      side.insert(rng.below(side.size + 1), tile)
    }

    usual = result_of(edit book, island.grid, rules)
    found = result_of(edit book, island.grid, Rules.new(sides[0], sides[1]))
    expect found.values == usual.values

    // A smaller island takes no time either way.
    if island.grid.placements(rules).size > 12 {
      expect (found.positions, found.comparisons) == (usual.positions, usual.comparisons)
    }
  }
}
