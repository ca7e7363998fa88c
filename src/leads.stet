// Finds how far ahead a player is in a sum of many games, without adding them up.
//
// If each move is taxed at the highest of their temperatures, a player can secure every game's
// mean. That loses only one tax in all, where the games' own bounds lose about a move for each.
// The temperatures only propose the taxes, so the result would be true even if they were wrong.
import ./forms { FormId, Forms, Value, are_known, as_game, as_games, is_known, options_of_value }
import ./theory { Game, gains, secures }
import ./thermographs { Temperature }
import ./tiles { Player }

// A sum's floor is at least `floor`, and its ceiling is at most `ceiling`.
pub data Lead { floor: Int, ceiling: Int }

pub fn Lead.of(stored: Forms, values: [Value]) -> Lead {
  spec whole = theory.total(as_games(stored.games, values))
  claim if stored.is_sound() and are_known(stored.games, values) {
    result.floor <= whole.floor and whole.ceiling <= result.ceiling
  }

  temperatures = thermographs.temperatures(stored, values)
  Lead {
    floor: floor_for(:left, stored, values, temperatures),
    ceiling: -floor_for(:right, stored, values, temperatures),
  }
}

// Says whether one player is so far ahead that hardly any move could throw that away. A bad move
// loses more among hotter games, whose bounds are further apart.
pub fn Lead.is_wide(self) -> Bool {
  max(@floor, -@ceiling) >= 5 * forms.whole_move + (@ceiling - @floor) / 2
}

// The terms have to add up to the same sum. If they're few, their own bounds are the tighter.
pub fn Lead.narrowed(self, terms: [Value]) -> Lead {
  Lead {
    floor: max(@floor, terms.sum(term => term.floor)),
    ceiling: min(@ceiling, terms.sum(term => term.ceiling)),
  }
}

// A bound may lie just beside a number, so it has to be rounded to be used as one. A search is
// quicker beside a simple number, and settles fewer moves beside a loose one. Any power of two
// would give the same answers, and this one is only a matter of speed.
const rounding = forms.whole_move / 16

// Returns a number that's at most the sum less `removed`, and one that's at least that.
pub fn Lead.numbers_without(self, removed: Value) -> (Value, Value) {
  claim result.0.is_number() and result.0.ceiling + removed.ceiling <= @floor
  claim result.1.is_number() and result.1.floor + removed.floor >= @ceiling

  least = (@floor - removed.ceiling).floor_div(rounding) * rounding
  most = (@ceiling - removed.floor).ceil_div(rounding) * rounding
  (forms.zero.shifted(least), forms.zero.shifted(most))
}

fn floor_for(
  player: Player,
  stored: Forms,
  values: [Value],
  temperatures: Map<FormId, Temperature>,
) -> Int {
  claim if stored.is_sound() and are_known(stored.games, values) {
    result <= theory.total(as_games(stored.games, values)).floor_for(player)
  }

  spec (is_valid, summands) =
    (stored.is_sound() and are_known(stored.games, values), as_games(stored.games, values))
  var assessor = Assessor { player, temperatures, known: Map() }, secured = 0
  tax = values.map(value => assessor.tax_for(value)).max() else 0
  for done, value in values {
    invariant assessor.player == player
    invariant if is_valid {
      assessor.is_sound(stored.games)
        and secures(theory.total(summands[..done]), player, secured, tax)
    }

    share = assessor.moving_second(stored, value, tax)
    proof theory.secured_in_sum(
      theory.total(summands[..done]),
      summands[done],
      player,
      secured,
      share,
      tax,
    )
    secured += share
  }

  proof theory.without_tax(theory.total(summands), player, secured, tax)
  secured - tax - 1
}

// Finds what one player can secure. `known` is by form and tax, for a value whose ceiling is zero.
type Assessor {
  player: Player,
  temperatures: read Map<FormId, Temperature>,
  known: Map<(FormId, Int), Int>,
}

spec fn Assessor.is_sound(self, games: [Game]) -> Bool {
  every key, amount in @known {
    key.0 < games.size and secures(games[key.0], @player, amount, key.1)
  }
}

spec fn Assessor.can_assess(self, stored: Forms, value: Value, tax: Int) -> Bool {
  stored.is_sound() and @is_sound(stored.games) and is_known(stored.games, value) and tax >= 0
}

// Returns the value's temperature, in half units.
fn Assessor.tax_for(self, value: Value) -> Int {
  claim result >= 0

  if value.is_number() or value.left_stop() == value.right_stop() { return 0 }
  2 * (@temperatures.get(value.form) else panic("every hot position has been cooled"))
}

fn Assessor.moving_second(edit self, stored: Forms, value: Value, highest_tax: Int) -> Int {
  claim @player == old @player
  claim if (old self).can_assess(stored, value, highest_tax) {
    @is_sound(stored.games) and secures(as_game(stored.games, value), @player, result, highest_tax)
  }

  spec (is_valid, game) = (@can_assess(stored, value, highest_tax), as_game(stored.games, value))
  proof options_of_value(stored, value)
  tax = min(highest_tax, @tax_for(value))
  if tax == 0 { return value.floor_for(@player) }

  shift = @player.own(value.ceiling)
  if @known.get((value.form, tax)) is some(known) {
    proof if is_valid {
      theory.secured_when_shifted(stored.games[value.form], @player, known, tax, value.ceiling)
    }

    return known + shift
  }

  opponent = @player.opponent()
  var least = @moving_first(stored, value, tax)
  for i in 0..stored.options_of(value.form, opponent).size {
    invariant if is_valid {
      @is_sound(stored.games) and theory.holds(game, @player, least, tax, i)
    }

    reply = stored.option(value, opponent, i)
    var best = @moving_second(stored, reply, tax)
    if @tax_for(reply) > 0 { best = max(best, @moving_first(stored, reply, tax)) }
    proof if is_valid {
      theory.one_more_reply(game, @player, least, best + tax, tax, i)
    }

    least = min(least, best + tax)
  }

  proof if is_valid {
    theory.secured_when_shifted(
      stored.games[value.form],
      @player,
      least - shift,
      tax,
      value.ceiling,
    )
  }

  @known[(value.form, tax)] = least - shift
  least
}

fn Assessor.moving_first(edit self, stored: Forms, value: Value, tax: Int) -> Int {
  claim @player == old @player
  claim if (old self).can_assess(stored, value, tax) and not value.is_number() {
    @is_sound(stored.games) and gains(as_game(stored.games, value), @player, result, tax)
  }

  spec (is_valid, game) = (@can_assess(stored, value, tax), as_game(stored.games, value))
  proof options_of_value(stored, value)
  var best = Int.min_value()
  for i in 0..stored.options_of(value.form, @player).size {
    invariant if is_valid {
      @is_sound(stored.games)
        and if i == 0 { best == Int.min_value() } else { gains(game, @player, best, tax) }
    }

    best = max(best, @moving_second(stored, stored.option(value, @player, i), tax) - tax)
  }

  best
}
