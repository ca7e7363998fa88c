import random
import ./bridge { game_of, hot_values, values_of }
import ./games { Games }
import ./plain_games { Plain }

test "a sum of no games has a lead of about zero" {
  expect Lead.of(Forms.new(), []) == Lead { floor: -1, ceiling: 1 }
}

test "an infinitesimal can hide a hot position" {
  var games = Games.new()
  zero = forms.zero
  (one, two) = (zero.shifted(forms.whole_move), zero.shifted(2 * forms.whole_move))
  threat = game_of(edit games, [one], [zero])
  miny = game_of(edit games, [threat], [zero])
  game = game_of(edit games, [two], [miny])
  expect Lead.of(games.forms, [game]) == Lead { floor: -2, ceiling: two.ceiling + 1 }
}

test "a lead is true of the sum's canonical form" (seed: u64) {
  var games = Games.new(), rng = random.new(seed), total = forms.zero
  drawn = hot_values(edit games, seed, 12) + values_of(edit games, Plain.random(seed, 8))
  values = List.filled_by(rng.below(5), _ => drawn[rng.below(drawn.size)])
  for value in values { total = games.sum(total, value) }
  lead = Lead.of(games.forms, values)
  expect lead.floor <= total.floor and total.ceiling <= lead.ceiling
}

test "a lead is within the highest temperature of the mean, even of many games" (seed: u64) {
  var games = Games.new()
  values = hot_values(edit games, seed, 200)
  heats = thermographs.heats(games.forms, values)
  mean = 2 * heats.sum(heat => heat.mean)
  hottest = 2 * (heats.filter_map(heat => heat.temperature).max() else 0)

  // Each game may also lose an infinitesimal.
  slack = hottest + values.size + 1
  lead = Lead.of(games.forms, values)
  expect mean - slack <= lead.floor and lead.ceiling <= mean + slack
}
