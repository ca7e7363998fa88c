// These test solving by shapes and by lengths, through the Solver that holds their tables.
import random
import ./bridge { copied_into, grid_of, rules_of, spelled_out }
import ./notation { Writer }
import ./plain_boards { Setup, corridor_setup, domineering, random_setup, rectangle, stacked }
import ./plain_games { Plain }
import ./textbook { Board, Textbook }

fn worth(setup: Setup) -> Text {
  var solver = Solver.new(rules_of(setup))
  value = solver.board_value(grid_of(setup))
  var writer = Writer.new(solver.games.forms, 200)
  writer.text(value)
}

// These are in Winning Ways, by Berlekamp, Conway and Guy.
test "small Domineering boards have their published values" {
  expect worth(domineering("./.")) == "1" and worth(domineering(".....")) == "-2"
  expect worth(domineering("../.#")) == "*" and worth(domineering(".#/.#/..")) == "1/2"
  expect worth(domineering(rectangle(2, 2))) == `{1|-1}`
  expect worth(domineering(rectangle(2, 3))) == `{2|-1/2}`
  expect worth(domineering(rectangle(2, 4))) == `{{2|0}|0}`
  expect worth(domineering(rectangle(2, 5))) == "1/2"
  expect worth(domineering(rectangle(3, 3))) == `{1|-1}`
  expect worth(domineering(rectangle(3, 4))) == "-3/2"
}

// When both lay dominoes along a strip, the game is Dawson's Kayles.
test "strips with dominoes for both players have their published nimbers" {
  nimbers = [
    "0", "0", "*", "*", "*2", "0", "*3", "*", "*", "0", "*3", "*3", "*2", "*2", "*4", "0", "*5",
  ]
  for length, nimber in nimbers {
    expect worth(Setup { board: ".".repeat(length), left: ["xx"], right: ["xx"] }) == nimber
  }
}

// Returns one to three straight tiles of up to 6 squares.
fn random_bars(edit rng: random.Rng) -> List<Int> {
  List.filled_by(1 + rng.below(3), _ => 1 + rng.below(6))
}

fn drawn(bars: [Int], is_upright: Bool) -> List<Text> {
  bars.map(size => List.filled(size, "x").join(if is_upright { "/" } else { "" }))
}

fn strip(length: Int, is_upright: Bool) -> Text {
  if is_upright { rectangle(length, 1) } else { rectangle(1, length) }
}

// A strip's nimber is the least that no move leaves.
fn strip_nimber(length: Int, bars: [Int]) -> Int {
  var nimbers = List<Int>()
  for size in 0..=length {
    var reached = List.filled(1024, false)
    for bar in bars {
      for before in 0..=size - bar {
        reached[nimbers[before] ^ nimbers[size - bar - before]] = true
      }
    }

    nimbers.push(reached.find(false) else panic("the nimbers are small"))
  }

  nimbers[length]
}

// This has no time limit of its own, since it's there to catch work that grows too fast.
test "a strip of hundreds of squares is solved quickly, with any bars" (seed: u64) {
  var rng = random.new(seed)
  (length, is_upright, bars) = (300 + rng.below(100), rng.below(2) == 0, random_bars(edit rng))
  tiles = drawn(bars, is_upright)
  setup = Setup { board: strip(length, is_upright), left: tiles, right: tiles }
  var solver = Solver.new(rules_of(setup))
  expect solver.board_value(grid_of(setup)) == solver.games.nimber(strip_nimber(length, bars))
}

fn expect_value_of_whole_tree(setup: Setup) {
  var solver = Solver.new(rules_of(setup)), plain = Plain.new()
  value = solver.board_value(grid_of(setup))
  canonical = spelled_out(edit plain, solver.games, value)
  whole = setup.game_tree(edit plain)
  expect plain.is_equal(canonical, whole) and plain.is_simplest(canonical)
}

test "a board's value equals its whole game tree" (seed: u64) {
  expect_value_of_whole_tree(random_setup(seed, 5, 4, 11))
}

test "swapping the tiles negates the value" (seed: u64) {
  setup = random_setup(seed, 5, 5, 14)
  var solver = Solver.new(rules_of(setup)), swapped = Solver.new(rules_of(setup.swapped()))
  value = solver.board_value(grid_of(setup))
  negative = solver.games.negative(value)
  other = swapped.board_value(grid_of(setup))
  var plain = Plain.new()
  first = spelled_out(edit plain, solver.games, negative)
  second = spelled_out(edit plain, swapped.games, other)
  expect plain.is_equal(first, second)
}

type Branch = Int where 1 <= it <= 8

table Extra | drawing: Str {
  corner    | "xx/x."
  bar       | "xxx"
  domino    | "xx"
}

// Two long arms make a frame that's too large for a patch, until moves have shortened them.
test "an island that doesn't fit in a word equals its whole game tree" (
  branch: Branch,
  other: Extra,
) {
  var rows = List.filled(9, ".")
  rows[0] = ".".repeat(8)
  rows[branch] = ".."
  setup = Setup { ..domineering(rows.join("/")), left: ["x/x", other.drawing] }
  expect_value_of_whole_tree(setup)
}

fn expect_value_in_textbook(setup: Setup) {
  var solver = Solver.new(rules_of(setup)), book = Textbook.new(), board = Board.of(setup)
  value = solver.board_value(grid_of(setup))
  found = copied_into(edit book, solver.games, value)
  expect found == board.value(edit book, board.all())
}

test "a corridor whose frame shrinks to a word has the textbook's value" (seed: u64) {
  set_time_limit(120s)
  expect_value_in_textbook(corridor_setup(seed, 22, 3))
}

// The room gives every kind of tile a place, and the two arms make the frame too large.
test "a room at the end of two long arms has the textbook's value, with any tiles" (seed: u64) {
  set_time_limit(120s)
  setup = random_setup(seed, 4, 4, 9)
  var rows = setup.board.split('/').map(row => ".{row}") + List.filled(4, ".")
  rows.insert(0, ".".repeat(8))
  expect_value_in_textbook(Setup {
    ..setup,
    board: rows.join("/"),
    left: setup.left + ["xx", "x/x"],
  })
}

test "flat and upright strips have the textbook's value when the players' bars differ" (seed: u64) {
  set_time_limit(120s)
  var rng = random.new(seed)
  left = drawn(random_bars(edit rng), false) + drawn(random_bars(edit rng), true) + ["xx/x."]
  right = drawn(random_bars(edit rng), false) + drawn(random_bars(edit rng), true)
  board = stacked([strip(1 + rng.below(12), false), strip(1 + rng.below(12), true)])
  expect_value_in_textbook(Setup { board, left, right })
}
