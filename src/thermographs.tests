import ./bridge { copied_into, game_of, hot_values, units_of }
import ./dyadic { one }
import ./forms { number, zero }
import ./games { Games }
import ./plain_cooling { Cooling }
import ./textbook { Textbook }

fn heat_of(games: Games, value: Value) -> Heat { heats(games.forms, [value])[0] }

fn switch(edit games: Games, left: Dyadic, right: Dyadic) -> Value {
  game_of(edit games, [number(left)], [number(right)])
}

test "a number is its own mean, and has no temperature" {
  expect heat_of(Games.new(), number(-one / 4)) == Heat { mean: -one / 4, temperature: none }
}

test "a switch has its mean in the middle" {
  var games = Games.new()
  (hot, tepid) = (switch(edit games, 2 * one, -one / 2), switch(edit games, one, one))
  expect heat_of(games, hot) == Heat { mean: 3 * one / 4, temperature: 5 * one / 4 }
  expect heat_of(games, tepid) == Heat { mean: one, temperature: 0 }
}

test "a move that has to be answered gains nothing on average" {
  var games = Games.new()
  threat = switch(edit games, 10 * one, one)
  game = game_of(edit games, [threat], [zero])
  expect heat_of(games, game) == Heat { mean: one, temperature: one }
}

test "a mean or a temperature that's too fine is refused, and not rounded" {
  var games = Games.new()
  (finest, too_fine) = (switch(edit games, 2, 0), switch(edit games, 1, 0))
  expect heat_of(games, finest) == Heat { mean: 1, temperature: 1 }
  expect heat_of(games, too_fine) fails TooFine {}
}

test "an option's mean may be far too fine, if the game's own isn't" {
  // Each of these has half the mean of the one before, give or take a whole number.
  var games = Games.new(), fine = number(1)
  for stake in 1..=150 {
    fine = if stake % 2 == 0 {
      game_of(edit games, [number(4 * stake * one)], [fine])
    } else {
      game_of(edit games, [fine], [number(-4 * stake * one)])
    }
  }

  expect heat_of(games, fine) fails TooFine {}

  // Left has to answer each of Right's moves there, so it's as good as its right stop at low taxes.
  game = game_of(edit games, [fine], [number(fine.right_stop() - one)])
  expect heat_of(games, game) == Heat { mean: fine.right_stop() - one / 2, temperature: one / 2 }
}

test "the mean and the temperature are those that cooling step by step finds" (seed: u64) {
  set_time_limit(120s)
  var games = Games.new(), book = Textbook.new(), cooling = Cooling.new()
  values = hot_values(edit games, seed, 16)
  for i, heat in heats(games.forms, values) {
    game = copied_into(edit book, games, values[i])
    expect heat.mean == units_of(cooling.mean(book, game))
    expect heat.temperature == cooling.temperature(book, game).map(steps => units_of(steps))
  }
}

// This is what the two numbers are for, and it says nothing of thermographs.
test "the stops of a sum are within its highest temperature of its means" (seed: u64) {
  set_time_limit(120s)
  var games = Games.new()
  values = hot_values(edit games, seed, 7)
  found = heats(games.forms, values)
  for a in 0..values.size {
    for b in 0..=a {
      pair = games.sum(values[a], values[b])
      total = games.sum(pair, values[b])
      mean = found[a].mean + 2 * found[b].mean
      reach = max(found[a].temperature else 0, found[b].temperature else 0)
      expect mean - reach <= total.right_stop() <= mean <= total.left_stop() <= mean + reach
      expect heat_of(games, total).mean == mean
    }
  }
}

test "swapping the players negates the mean, and keeps the temperature" (seed: u64) {
  var games = Games.new()
  values = hot_values(edit games, seed, 30)
  negatives = values.map(value => games.negative(value))
  expect heats(games.forms, negatives)
    == heats(games.forms, values).map(heat => Heat { ..heat, mean: -heat.mean })
}
