import random
import ./bridge { copied_into, hot_values, sum_of, values_of }
import ./plain_games { Plain }
import ./textbook { Textbook }

test "a total of no values is zero" {
  var games = Games.new()
  expect add_up(edit games, [], 0) == [zero]
}

test "the terms have the values' sum, however little effort is allowed" (seed: u64) {
  var games = Games.new()
  values = values_of(edit games, Plain.random(seed, 12))
  terms = add_up(edit games, values, each(0, 30))
  total = sum_of(edit games, values)
  expect sum_of(edit games, terms) == total
  expect add_up(edit games, values, Int.max_value()) == [total]
}

test "a number is never a term beside another" (seed: u64) {
  var games = Games.new(), rng = random.new(seed)
  few = hot_values(edit games, seed, 6)
  values = List.filled_by(8, _ => few[rng.below(few.size)])
  terms = add_up(edit games, values, each(0, 5, 30))
  expect terms.size == 1 or not terms.any(term => term.is_number())
}

test "large values that cancel take no comparisons to add, wherever they are" (seed: u64) {
  var games = Games.new(), rng = random.new(seed)
  large = hot_values(edit games, seed, 30).filter(value => games.forms.depth(value.form) > 3)
  survivor = large.last() else zero
  var values: List<Value> = [survivor], total = survivor
  for value in large + large {
    shift = (rng.below(9) - 4) * forms.whole_move / 4
    values.extend([value, games.negative(value).shifted(shift)])
    total = total.shifted(shift)
  }

  rng.shuffle(edit values)
  before = games.order.comparisons
  expect add_up(edit games, values, each(0, 1000)) == [total]
  expect games.order.comparisons == before
}

test "an addition that's cut short stops soon, and spoils no later one" (seed: u64) {
  var games = Games.new(), plain = Games.new(), book = Textbook.new(), rng = random.new(seed)
  (values, twins) = (hot_values(edit games, seed, 20), hot_values(edit plain, seed, 20))
  for _ in 0..10 {
    (a, b, allowed) = (rng.below(20), rng.below(20), rng.below(300))
    before = games.order.comparisons
    found = sum_within(edit games, values[a], values[b], allowed)
    spent = games.order.comparisons - before
    expect spent <= allowed + 1000

    whole = games.sum(values[a], values[b])
    expect found == whole or (found is none and spent > allowed)
    twin = plain.sum(twins[a], twins[b])
    expect copied_into(edit book, games, whole) == copied_into(edit book, plain, twin)
  }
}

fn depth_of(games: Games, value: Value, edit known: Map<FormId, Int>) -> Int {
  if known.get(value.form) is some(depth) { return depth }
  options = games.forms.left(value.form) + games.forms.right(value.form)
  depth = options.map(option => 1 + depth_of(games, option, edit known)).max() else 0
  known[value.form] = depth
  depth
}

test "values are refused just when their sum gets too deep on the way" (seed: u64) {
  var games = Games.new(), known = Map<FormId, Int>(), total = zero, deepest = 0
  values = values_of(edit games, Plain.random(seed, 12)).sorted_by(value => value.form)
  for value in values {
    total = games.sum(total, value)
    deepest = max(deepest, depth_of(games, total, edit known))
  }

  expect add_up(edit games, values, Int.max_value(), deepest) == [total]
  expect add_up(edit games, values, Int.max_value(), deepest - 1) fails DeepTotal {}
}
