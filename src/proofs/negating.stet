// The steps in the proofs of negating a value and of making a nimber.
part of games

// Each form is the other's negative, once it's been put in the right place on the number line.
spec fn are_opposite(games: [Game], form: Int, other: Int) -> Bool {
  0 <= form < games.size
    and 0 <= other < games.size
    and games[other].floor == games[form].floor
    and games[other].ceiling == 0
    and equal(theory.shifted(games[other], -games[form].floor), theory.negative(games[form]))
}

spec fn are_negatives(games: [Game], negatives: [FormId]) -> Bool {
  every form, other in negatives {
    other == forms.number_form or are_opposite(games, form, other)
  }
}

pub spec fn negate(games: [Game], values: [Value], options: [Game]) -> Bool {
  values.size == options.size
    and every i, value in values { stands_for(games, value, theory.negative(options[i])) }
}

proof fn negative_number(stored: Forms) {
  claim if stored.is_sound() {
    are_opposite(stored.games, forms.number_form, forms.number_form)
  }
}

proof fn negative_value(games: [Game], value: Value, form: FormId) {
  claim if is_known(games, value) and are_opposite(games, value.form, form) {
    equal(theory.shifted(games[form], -value.floor), theory.negative(as_game(games, value)))
  }

  if is_known(games, value) and are_opposite(games, value.form, form) {
    (game, other) = (games[value.form], games[form])
    theory.negation_undoes_itself(game, value.ceiling)
    theory.shifts_add(other, -game.floor, -value.ceiling)
    theory.shift_equals(theory.shifted(other, -game.floor), theory.negative(game), -value.ceiling)
  }
}

proof fn mirror_image(games: [Game], game: Game, left: [Value], right: [Value]) {
  spec made = theory.choice(as_games(games, left), as_games(games, right))

  require game.floor < game.ceiling,
    negate(games, left, game.right),
    negate(games, right, game.left)

  claim forms.has_options(games, made, left, right) and equal(made, theory.negative(game))
  claim made.floor == -game.ceiling and made.ceiling == -game.floor

  theory.equal_options(theory.negative(game), as_games(games, left), as_games(games, right))
}

proof fn opposite_forms(games: [Game], value: Value, mirrored: Value) {
  require is_known(games, value),
    stands_for(games, mirrored, theory.negative(as_game(games, value)))
  require mirrored.floor == -value.ceiling, mirrored.ceiling == -value.floor
  claim are_opposite(games, value.form, mirrored.form)
    and are_opposite(games, mirrored.form, value.form)

  (game, other) = (games[value.form], games[mirrored.form])
  theory.negation_undoes_itself(game, value.ceiling)
  theory.shifts_add(other, -game.floor, -value.ceiling)
  theory.shift_equals(theory.shifted(other, -game.floor), theory.negative(game), -value.ceiling)
  theory.negation_reverses_order(theory.shifted(other, -game.floor), theory.negative(game))
  theory.negation_undoes_itself(other, -game.floor)
  theory.shift_equals(game, theory.shifted(theory.negative(other), game.floor), -game.floor)
  theory.no_shift(theory.negative(other))
}

spec fn are_nimbers(games: [Game], values: [Value]) -> Bool {
  values.size > 0
    and every i, value in values { stands_for(games, value, theory.nimbers(values.size)[i]) }
}

proof fn next_nimber(games: [Game], values: [Value]) {
  spec made = theory.choice(as_games(games, values), as_games(games, values))
  claim if are_nimbers(games, values) {
    forms.has_options(games, made, values, values)
      and equal(made, theory.nimbers(values.size + 1)[values.size])
  }

  if are_nimbers(games, values) {
    next = theory.nimbers(values.size + 1)[values.size]
    theory.equal_options(next, as_games(games, values), as_games(games, values))
  }
}

proof fn one_more_nimber(games: [Game], more: [Game], values: [Value], next: Value) {
  spec made = theory.choice(as_games(games, values), as_games(games, values))
  claim if are_nimbers(games, values)
      and games.is_prefix_of(more)
      and stands_for(more, next, made) {
    are_nimbers(more, values + [next])
  }

  next_nimber(games, values)
  theory.chain(
    as_game(more, next),
    theory.choice(as_games(games, values), as_games(games, values)),
    theory.nimbers(values.size + 1)[values.size],
  )
}

proof fn nimber_at(games: [Game], values: [Value], size: Int) {
  require 0 <= size < values.size
  claim if are_nimbers(games, values) {
    stands_for(games, values[size], theory.nimbers(size + 1)[size])
  }

  theory.earlier_nimbers(size + 1, values.size)
}
