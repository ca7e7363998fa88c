import random
import ./bridge { sum_of, values_of }
import ./plain_games { Plain }

test "the search agrees with the canonical form of the sum" (seed: u64) {
  var games = Games.new(), search = Search.new(), rng = random.new(seed)
  values = values_of(edit games, Plain.random(seed, 20))
  for _ in 0..40 {
    var terms = List.filled_by(rng.below(6), _ => values[rng.below(values.size)])
    if terms.size > 0 and rng.below(2) == 0 { terms.push(games.negative(terms[0])) }

    // The bounds would settle most sums, so this brings one of the stops to zero.
    rough = sum_of(edit games, terms)
    terms.push(
      forms.number(if rng.below(2) == 0 { -rough.left_stop() } else { -rough.right_stop() })
    )
    total = sum_of(edit games, terms)
    expect search.is_at_least_zero(edit games, terms) == games.is_at_most(zero, total)
    expect search.is_at_most_zero(edit games, terms) == games.is_at_most(total, zero)
  }
}
