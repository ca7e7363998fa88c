import ./bridge { game_of, hot_values, values_of }
import ./dyadic { one }
import ./forms { number }
import ./plain_games { Plain }

fn is_infinitesimally_close(edit games: Games, a: Value, b: Value) -> Bool {
  minus = games.negative(b)
  difference = games.sum(a, minus)
  difference.left_stop() == 0 and difference.right_stop() == 0
}

test "a star is left out, whether it's beside a game or within it" {
  var games = Games.new(), rough = Rough.new()
  star = games.nimber(1)
  plain = game_of(edit games, [number(one)], [zero])
  beside = games.sum(plain, star)
  within = game_of(edit games, [number(one)], [star])
  expect rough.value(edit games, star) == zero
  for value in [plain, beside, within] { expect rough.value(edit games, value) == plain }
}

test "the smallest number isn't left out" {
  var games = Games.new(), rough = Rough.new()
  threat = game_of(edit games, [number(2)], [zero])
  for value in [
    game_of(edit games, [number(1)], [zero]),
    game_of(edit games, [threat], [number(-1)]),
  ] {
    expect rough.value(edit games, value) == value
  }
}

test "two values have the same rough one just when they're infinitesimally close" (seed: u64) {
  set_time_limit(120s)
  var games = Games.new(), rough = Rough.new()
  values = hot_values(edit games, seed, 10) + values_of(edit games, Plain.random(seed, 16))
  up = game_of(edit games, [zero], [games.nimber(1)])
  for a in values {
    found = rough.value(edit games, a)
    expect is_infinitesimally_close(edit games, a, found)
    raised = games.sum(a, up)
    for b in values + [raised] {
      expect (rough.value(edit games, b) == found) == is_infinitesimally_close(edit games, a, b)
    }
  }
}

test "a rough total is infinitesimally close to the exact one" (seed: u64) {
  set_time_limit(120s)
  var games = Games.new(), rough = Rough.new()
  values = hot_values(edit games, seed, 6) + values_of(edit games, Plain.random(seed, 8))
  [exact] = sums.add_up(edit games, values, Int.max_value()) else panic("there's no limit")
  total = rough.total(edit games, values)
  expect is_infinitesimally_close(edit games, exact, total)
}

test "a rough total that's too deep for the stack is refused" {
  var games = Games.new(), rough = Rough.new()
  switches = [1, 2, 3].map(stake => game_of(edit games, [number(stake * one)], [zero]))
  expect rough.total(edit games, switches, deepest: 3).left_stop() == 4 * one
  expect rough.total(edit games, switches, deepest: 2) fails DeepTotal {}
}
