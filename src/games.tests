import ./bridge { game_of, spelled_out, values_of }
import ./dyadic { one }
import ./forms { number, zero }
import ./plain_games { Plain }

test "a game with room between its options is a number" {
  var games = Games.new()
  star = game_of(edit games, [zero], [zero])
  expect not star.is_number()
  expect game_of(edit games, [], []) == zero
  expect game_of(edit games, [star], [star]) == zero
  expect game_of(edit games, [number(2 * one)], []) == number(3 * one)
  expect game_of(edit games, [zero], [number(one)]) == number(one / 2)
}

test "games that differ by a number share one form" {
  var games = Games.new()
  low = game_of(edit games, [number(one)], [number(-one)])
  high = game_of(edit games, [number(3 * one)], [number(one)])
  expect low.form == high.form and games.forms.count() == 2
  expect high.left_stop() == 3 * one and high.right_stop() == one
}

test "a fraction that's too fine is refused, and not rounded" {
  var games = Games.new(), half = number(one)
  for _ in 0..dyadic.fraction_bits { half = game_of(edit games, [zero], [half]) }
  expect half == number(1)
  expect game_of(edit games, [zero], [half]) fails TooFine {}
}

test "the games born by day two have 22 values" {
  var games = Games.new(), values = Set<Value>()
  day_one = [zero, number(one), number(-one), game_of(edit games, [zero], [zero])]
  subsets = List.filled_by(
    16,
    bits => [0, 1, 2, 3].filter(i => ((bits >> i) & 1) == 1).map(i => day_one[i]),
  )
  for left in subsets {
    for right in subsets { values.add(game_of(edit games, left, right)) }
  }

  expect values.size == 22
}

test "values compare as their games do, and equal games have the same one" (seed: u64) {
  var plain = Plain.random(seed, 40), games = Games.new()
  values = values_of(edit games, plain)
  for a, first in values {
    for b, second in values {
      expect games.is_at_most(first, second) == plain.is_at_most(a, b)
      expect (first == second) == plain.is_equal(a, b)
    }
  }
}

test "a value equals its game, and has no dominated or reversible option" (seed: u64) {
  var plain = Plain.random(seed, 40), games = Games.new()
  values = values_of(edit games, plain)
  for game, value in values {
    canonical = spelled_out(edit plain, games, value)
    expect plain.is_equal(game, canonical)
    expect plain.is_simplest(canonical)
  }
}

test "the sum of two values is the value of the two games side by side" (seed: u64) {
  var plain = Plain.random(seed, 16), games = Games.new(), sums = List<(Int, Int, Int)>()
  for a in 0..16 {
    for b in 0..16 { sums.push((a, b, plain.sum(a, b))) }
  }

  values = values_of(edit games, plain)
  for (a, b, both) in sums { expect games.sum(values[a], values[b]) == values[both] }
}

type NimberSize = Int where 0 <= it <= 300

test "nimbers add without carrying, and without comparing their options" (
  a: NimberSize,
  b: NimberSize,
) {
  var games = Games.new()
  (first, second) = (games.nimber(a), games.nimber(b))
  total = games.sum(first, second)
  expect total == games.nimber(a ^ b) and games.order.comparisons == 0
}

test "a number beside a nimber isn't lost when another nimber is added" (a: u8, b: u8) {
  var games = Games.new()
  (first, second) = (games.nimber(a % 8), games.nimber(b % 8))
  total = games.sum(first.shifted(forms.whole_move), second)
  expect total == games.nimber((a ^ b) % 8).shifted(forms.whole_move)
}

test "swapping the players negates a value, and the two add up to zero" (seed: u64) {
  plain = Plain.random(seed, 30)
  var games = Games.new()
  values = values_of(edit games, plain)
  negatives = values.map(value => games.negative(value))
  expect negatives == values_of(edit games, plain.swapped())
  for i, value in values { expect games.sum(value, negatives[i]) == zero }
}

test "sums that share a term compare as their games do" (seed: u64) {
  var plain = Plain.random(seed, 14), games = Games.new(), sums = List<(Int, Value)>()
  values = values_of(edit games, plain)
  for a in 6..14 {
    for b in a..14 {
      sums.push((plain.sum(a, b), games.sum(values[a], values[b])))
    }
  }

  for (a, first) in sums {
    for (b, second) in sums {
      expect games.is_at_most(first, second) == plain.is_at_most(a, b)
    }
  }
}

test "a value's probes are the bounds of its sums with two switches" (seed: u64) {
  var games = Games.new()
  for value in values_of(edit games, Plain.random(seed, 30)) {
    for k, stake in [one / 4, one / 2] {
      switch = game_of(edit games, [number(stake)], [number(-stake)])
      both = games.sum(value, switch).shifted(-value.ceiling)
      probes = games.forms.probes_of(value.form)
      expect probes.floors[k] == both.floor and probes.ceilings[k] == both.ceiling
    }
  }
}

test "a sum of sums is the value of all its games side by side" (seed: u64) {
  var plain = Plain.random(seed, 12), games = Games.new()
  (left, right) = (plain.sum(8, 9), plain.sum(10, 11))
  (three, four) = (plain.sum(left, 11), plain.sum(left, right))

  // The sums come first, so that their forms are first met as sums.
  values = values_of(edit games, Plain.random(seed, 12))
  first = games.sum(values[8], values[9])
  second = games.sum(values[10], values[11])
  totals = [games.sum(first, values[11]), games.sum(first, second)]
  expected = values_of(edit games, plain)
  expect totals == [expected[three], expected[four]]
}
