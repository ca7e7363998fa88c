// What follows from the tables' being sound.
part of forms

// The options that are stored for a value are those of its game.
pub proof fn options_of_value(forms: Forms, value: Value) {
  spec game = as_game(forms.games, value)
  claim if forms.is_sound() and is_known(forms.games, value) {
    game.floor == value.floor
      and game.ceiling == value.ceiling
      and game.is_number() == (value.form == number_form)
      and (value.floor == value.ceiling) == (value.form == number_form)
      and is_listed(forms.games, forms.stored(value.form, :left), game.left, value.ceiling)
      and is_listed(forms.games, forms.stored(value.form, :right), game.right, value.ceiling)
  }

  if forms.is_sound() and is_known(forms.games, value) {
    prove every option in forms.stored(value.form, :left) {
      theory.shifted(as_game(forms.games, option), value.ceiling)
        == game_at(forms.games, option, value.ceiling)
    } by {
      shift_value(forms.games, option, value.ceiling)
    }
  }
}

pub proof fn shift_value(games: [Game], value: Value, shift: Int) {
  claim theory.shifted(as_game(games, value), shift) == game_at(games, value, shift)

  theory.shifts_add(games.get(value.form) else theory.number(0), value.ceiling, shift)
}

proof fn probes_keep_order(a: Game, b: Game, shift: Int) {
  claim every k in 0..2 {
    if at_most(a, theory.shifted(b, shift)) {
      theory.sum(a, switch(stakes[k])).floor <= theory.sum(b, switch(stakes[k])).floor + shift
        and theory.sum(a, switch(stakes[k])).ceiling
          <= theory.sum(b, switch(stakes[k])).ceiling + shift
    }
  } by {
    theory.sum_keeps_order(a, theory.shifted(b, shift), switch(stakes[k]))
    theory.shift_beside(b, shift, switch(stakes[k]))
    theory.bounds_decide(
      theory.sum(a, switch(stakes[k])),
      theory.sum(theory.shifted(b, shift), switch(stakes[k])),
    )
  }
}

// `first` is the first term of the value's origin, shifted as the value is.
proof fn origin_of(forms: Forms, value: Value, first: Value) {
  require value.form < forms.origins.size

  spec origin = forms.origins[value.form]

  require first.form == origin.first.form, first.form != number_form
  require first.ceiling == origin.first.ceiling + value.ceiling,
    first.floor == origin.first.floor + value.ceiling

  claim if forms.is_sound() and is_known(forms.games, value) {
    is_sum(forms.games, value, first, origin.second)
      and is_sum(forms.games, value, origin.second, first)
  }

  if forms.is_sound() and is_known(forms.games, value) {
    (games, terms) = (forms.games, forms.origins[value.form])
    (a, b) = (as_game(games, terms.first), as_game(games, terms.second))
    shift_value(games, terms.first, value.ceiling)
    theory.shift_beside(a, value.ceiling, b)
    theory.shift_equals(games[value.form], theory.sum(a, b), value.ceiling)
    theory.commutative(as_game(games, first), b)
    theory.chain(
      as_game(games, value),
      theory.sum(as_game(games, first), b),
      theory.sum(b, as_game(games, first)),
    )
  }
}

proof fn shared_term(
  games: [Game],
  a: Value,
  common: Value,
  rest: Value,
  b: Value,
  twin: Value,
  other: Value,
) {
  claim if common.form == twin.form
      and is_sum(games, a, common, rest)
      and is_sum(games, b, twin, other) {
    theory.same_trade(
      as_game(games, a),
      as_game(games, b),
      as_game(games, rest),
      game_at(games, other, twin.ceiling - common.ceiling),
    )
  }

  if common.form == twin.form and is_sum(games, a, common, rest) and is_sum(games, b, twin, other) {
    shift = twin.ceiling - common.ceiling
    shift_value(games, common, shift)
    theory.shift_beside(as_game(games, common), shift, as_game(games, other))
    theory.cancel(
      as_game(games, a),
      as_game(games, b),
      as_game(games, common),
      as_game(games, rest),
      game_at(games, other, shift),
    )
  }
}

proof fn origin_is_shifted(games: [Game], total: Value, first: Value, second: Value) {
  claim if is_sum(games, total, first, second) {
    equal(
      games[total.form],
      theory.sum(game_at(games, first, -total.ceiling), as_game(games, second)),
    )
  }

  if is_sum(games, total, first, second) {
    shift_value(games, total, -total.ceiling)
    theory.no_shift(games[total.form])
    theory.shift_beside(as_game(games, first), -total.ceiling, as_game(games, second))
    theory.shift_equals(
      as_game(games, total),
      theory.sum(as_game(games, first), as_game(games, second)),
      -total.ceiling,
    )
  }
}

pub proof fn sound_is_probed(forms: Forms) {
  claim if forms.is_sound() {
    forms.is_probed()
      and forms.probes.size == forms.games.size
      and forms.forms.size == forms.games.size
  }
}

spec fn highest_of(probes: [Probes], left: [Value], k: Int, start: Int) -> Int {
  claim result >= start and every option in left { result >= floor_in(probes, option, k) }
  claim result == start or any option in left { result == floor_in(probes, option, k) }

  last = left.last() else return start
  max(highest_of(probes, left[..left.size - 1], k, start), floor_in(probes, last, k))
}

spec fn lowest_of(probes: [Probes], right: [Value], k: Int, start: Int) -> Int {
  claim result <= start and every option in right { result <= ceiling_in(probes, option, k) }
  claim result == start or any option in right { result == ceiling_in(probes, option, k) }

  last = right.last() else return start
  min(lowest_of(probes, right[..right.size - 1], k, start), ceiling_in(probes, last, k))
}

spec fn floor_in(probes: [Probes], value: Value, k: Int) -> Int {
  if value.form < probes.size and 0 <= k < 2 {
    probes[value.form].floors[k] + value.ceiling
  } else {
    0
  }
}

spec fn ceiling_in(probes: [Probes], value: Value, k: Int) -> Int {
  if value.form < probes.size and 0 <= k < 2 {
    probes[value.form].ceilings[k] + value.ceiling
  } else {
    0
  }
}

proof fn probes_by_options(
  games: [Game],
  table: [Probes],
  game: Game,
  left: [Value],
  right: [Value],
  probes: Probes,
) {
  claim every k in 0..2 {
    if has_probes(games, table) and has_options(games, game, left, right) {
      theory.sum(game, switch(stakes[k])).ceiling
          == highest_of(table, left, k, game.floor + stakes[k]) + 1
        and theory.sum(game, switch(stakes[k])).floor
          == lowest_of(table, right, k, game.ceiling - stakes[k]) - 1
    }
  } by {
    probe_by_options(games, table, game, left, right, k)
  }
}

proof fn probe_by_options(
  games: [Game],
  table: [Probes],
  game: Game,
  left: [Value],
  right: [Value],
  k: Int,
) {
  require 0 <= k < 2, has_probes(games, table), has_options(games, game, left, right)
  claim theory.sum(game, switch(stakes[k])).ceiling
    == highest_of(table, left, k, game.floor + stakes[k]) + 1
  claim theory.sum(game, switch(stakes[k])).floor
    == lowest_of(table, right, k, game.ceiling - stakes[k]) - 1

  probe = switch(stakes[k])
  both = theory.sum(game, probe)
  theory.options_of_sum(game, probe)
  prove every i, option in left { both.left[i].floor == floor_in(table, option, k) } by {
    theory.shift_beside(games[option.form], option.ceiling, probe)
  }

  prove every i, option in right { both.right[i].ceiling == ceiling_in(table, option, k) } by {
    theory.shift_beside(games[option.form], option.ceiling, probe)
  }
}

// The second list has the values of the first, each shifted, in any order.
spec fn are_moved(from: [Value], to: [Value], shift: Int) -> Bool {
  (every a in from {
    any b in to { is_moved(a, b, shift) }
  })
    and (every b in to {
      any a in from { is_moved(a, b, shift) }
    })
}

spec fn is_moved(a: Value, b: Value, shift: Int) -> Bool {
  b.form == a.form and b.floor == a.floor + shift and b.ceiling == a.ceiling + shift
}

proof fn moved_reach(games: [Game], from: [Value], to: [Value], shift: Int, options: [Game]) {
  require are_moved(from, to, shift), is_listed(games, from, options, 0)
  claim are_known(games, to)
  claim every goal: Game {
    theory.reaches(as_games(games, to), :left, goal)
        == theory.reaches(options.map(option => theory.shifted(option, shift)), :left, goal)
      and theory.reaches(as_games(games, to), :right, goal)
        == theory.reaches(options.map(option => theory.shifted(option, shift)), :right, goal)
  }

  moved = options.map(option => theory.shifted(option, shift))
  prove every i, value in from { moved[i] == game_at(games, value, shift) } by {
    shift_value(games, value, shift)
  }
}

proof fn moved_options(
  games: [Game],
  left: [Value],
  right: [Value],
  new_left: [Value],
  new_right: [Value],
  floor: Int,
  ceiling: Int,
) {
  spec game = theory.choice(as_games(games, left), as_games(games, right))
  spec lowered = theory.choice(as_games(games, new_left), as_games(games, new_right))

  require are_moved(left, new_left, -ceiling), are_moved(right, new_right, -ceiling)
  require are_bounds(left, right, floor, ceiling)

  claim if has_options(games, game, left, right) {
    game.floor == floor
      and game.ceiling == ceiling
      and lowered.floor == floor - ceiling
      and lowered.ceiling == 0
      and has_options(games, lowered, new_left, new_right)
      and equal(theory.shifted(lowered, ceiling), game)
  }

  whole = theory.choice(as_games(games, left), as_games(games, right))
  if has_options(games, whole, left, right) {
    bounds_of_options(games, left, right, floor, ceiling)
    moved_reach(games, left, new_left, -ceiling, whole.left)
    moved_reach(games, right, new_right, -ceiling, whole.right)
    unfold theory.shifted(whole, -ceiling)
    theory.same_reach(
      theory.shifted(whole, -ceiling),
      as_games(games, new_left),
      as_games(games, new_right),
    )
    theory.shift_equals(
      theory.choice(as_games(games, new_left), as_games(games, new_right)),
      theory.shifted(whole, -ceiling),
      ceiling,
    )
    theory.shifts_add(whole, -ceiling, ceiling)
    theory.no_shift(whole)
  }
}

pub proof fn bounds_of_options(
  games: [Game],
  left: [Value],
  right: [Value],
  floor: Int,
  ceiling: Int,
) {
  claim if are_bounds(left, right, floor, ceiling)
      and are_known(games, left)
      and are_known(games, right) {
    (left.size == 0 or theory.ceiling_of(as_games(games, left)) == ceiling)
      and (right.size == 0 or theory.floor_of(as_games(games, right)) == floor)
  }
}

proof fn found_form(forms: Forms, form: FormId, left: [Value], right: [Value]) {
  claim if forms.is_sound()
      and left.size > 0
      and forms.stored(form, :left) == left
      and forms.stored(form, :right) == right {
    form < forms.games.size
      and forms.games[form]
        == theory.choice(as_games(forms.games, left), as_games(forms.games, right))
  }

  if forms.is_sound()
      and left.size > 0
      and forms.stored(form, :left) == left
      and forms.stored(form, :right) == right {
    prove forms.games[form].left == as_games(forms.games, left)
    prove forms.games[form].right == as_games(forms.games, right)
  }
}

proof fn new_form(before: Forms, after: Forms, left: [Value], right: [Value], game: Game) {
  spec start = before.options.size

  require after.games == before.games + [game], after.origins == before.origins + [no_origin]
  require after.options == before.options + left + right
  require after.forms.size == before.forms.size + 1, before.forms.is_prefix_of(after.forms)
  require after.probes.size == before.probes.size + 1, before.probes.is_prefix_of(after.probes)
  require after.forms[before.forms.size].start == start
  require after.forms[before.forms.size].middle == start + left.size
  require after.forms[before.forms.size].end == after.options.size

  claim if before.is_sound()
      and has_options(before.games, game, left, right)
      and game.ceiling == 0
      and is_probed(after.probes[before.probes.size], game) {
    after.is_sound()
  }

  if before.is_sound() and has_options(before.games, game, left, right) {
    unfold before.is_sound()
    unfold after.is_sound()

    prove after.stored(before.games.size, :left) == left
      and after.stored(before.games.size, :right) == right
  }
}

pub proof fn still_known(games: [Game], more: [Game], values: [Value]) {
  claim if games.is_prefix_of(more) and are_known(games, values) {
    are_known(more, values) and as_games(more, values) == as_games(games, values)
  }
}
