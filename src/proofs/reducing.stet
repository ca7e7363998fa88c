// The steps in the proofs of offering options and reducing a game.
part of games

// The tables stay true when more forms are stored.
proof fn grown(before: [Game], after: Games) {
  spec games = after.forms.games
  claim if before.is_prefix_of(games) {
    (after.order.is_sound(games) or not after.order.is_sound(before))
      and (are_negatives(games, after.negatives) or not are_negatives(before, after.negatives))
      and (are_nimbers(games, after.nimbers) or not are_nimbers(before, after.nimbers))
      and (are_sums(games, after.sums) or not are_sums(before, after.sums))
  }
}

spec fn undominated(games: [Game], values: [Value], player: Player, option: Value) -> [Value] {
  values.filter(value => not is_as_good(as_game(games, option), player, as_game(games, value)))
}

proof fn reach_of(games: [Game], values: [Value], player: Player) {
  claim every goal: Game {
    reaches(as_games(games, values), player, goal)
      == any value in values { is_as_good(as_game(games, value), player, goal) }
  }
}

proof fn offered(games: [Game], before: [Value], after: [Value], player: Player, option: Value) {
  claim every goal: Game {
    if after == undominated(games, before, player, option) + [option] {
      reaches(as_games(games, after), player, goal)
        == (reaches(as_games(games, before), player, goal)
          or is_as_good(as_game(games, option), player, goal))
    }
  } by {
    reach_of(games, before, player)
    prove every value in before {
      if is_as_good(as_game(games, option), player, as_game(games, value))
          and is_as_good(as_game(games, value), player, goal) {
        is_as_good(as_game(games, option), player, goal)
      }
    } by {
      theory.transitive(goal, as_game(games, value), as_game(games, option))
    }
  }
}

pub proof fn number_game(stored: Forms, value: Value) {
  claim if stored.is_sound() and value.form == forms.number_form {
    as_game(stored.games, value) == theory.number(value.ceiling)
      and is_known(stored.games, value) == (value.floor == value.ceiling)
  }
}

proof fn room_between(games: [Game], options: Options, floor: Int, ceiling: Int) {
  spec (left, right) = (as_games(games, options.left), as_games(games, options.right))

  require forms.are_bounds(options.left, options.right, floor, ceiling), ceiling <= floor

  claim if are_known(games, options.left) and are_known(games, options.right) {
    (left.size == 0 or right.size == 0 or theory.ceiling_of(left) <= theory.floor_of(right))
      and every x: Dyadic {
        theory.fits(left, right, 2 * x) == (ceiling <= 2 * x <= floor)
      }
  }

  if are_known(games, options.left) and are_known(games, options.right) {
    (lefts, rights) = (as_games(games, options.left), as_games(games, options.right))
    prove every x: Dyadic {
      theory.fits(lefts, rights, 2 * x) == (ceiling <= 2 * x <= floor)
    } by {
      theory.reaches_number(lefts, 2 * x)
      theory.reaches_number(rights, 2 * x)
    }
  }
}

proof fn settled(stored: Forms, options: Options, floor: Int, ceiling: Int, x: Dyadic) {
  spec value = Value { floor: 2 * x, ceiling: 2 * x, form: forms.number_form }

  require forms.are_bounds(options.left, options.right, floor, ceiling), ceiling <= 2 * x <= floor
  require every other: Dyadic {
    if ceiling <= 2 * other <= floor and other != x { dyadic.is_simpler(x, other) }
  }

  claim if stored.is_sound()
      and are_known(stored.games, options.left)
      and are_known(stored.games, options.right) {
    is_known(stored.games, value)
      and is_value_of(
        as_game(stored.games, value),
        as_games(stored.games, options.left),
        as_games(stored.games, options.right),
      )
  }

  if stored.is_sound()
      and are_known(stored.games, options.left)
      and are_known(stored.games, options.right) {
    (left, right) = (as_games(stored.games, options.left), as_games(stored.games, options.right))
    number_game(stored, Value { floor: 2 * x, ceiling: 2 * x, form: forms.number_form })
    forms.bounds_of_options(stored.games, options.left, options.right, floor, ceiling)
    theory.against_number(theory.choice(left, right), 2 * x)
    room_between(stored.games, options, floor, ceiling)
  }
}

proof fn unsettled(stored: Forms, options: Options, floor: Int, ceiling: Int) {
  spec game =
    theory.choice(as_games(stored.games, options.left), as_games(stored.games, options.right))

  require forms.are_bounds(options.left, options.right, floor, ceiling)
  require Int.min_value() <= floor < ceiling <= Int.max_value()

  claim if stored.is_sound()
      and are_known(stored.games, options.left)
      and are_known(stored.games, options.right) {
    stored.is_probed()
      and forms.has_options(stored.games, game, options.left, options.right)
      and game.floor == floor
      and game.ceiling == ceiling
  }
}

// What a comparison of a value with a draft goes by.
proof fn weighing(stored: Forms, value: Value, draft: Draft) {
  spec (games, a, b) = (stored.games, as_game(stored.games, value), draft.tree(stored.games))
  claim if stored.is_sound() and is_known(games, value) and draft.is_sound(games) {
    a.floor == value.floor
      and a.ceiling == value.ceiling
      and forms.is_listed(games, stored.stored(value.form, :left), a.left, value.ceiling)
      and forms.is_listed(games, stored.stored(value.form, :right), a.right, value.ceiling)
      and at_most(a, b) == (not reaches(a.left, :left, b) and not reaches(b.right, :right, a))
      and at_most(b, a) == (not reaches(b.left, :left, a) and not reaches(a.right, :right, b))
      and at_most(a, b) == at_most(games[value.form], theory.shifted(b, -value.ceiling))
  }

  (first, second) = (as_game(stored.games, value), draft.tree(stored.games))
  options_of_value(stored, value)
  if is_known(stored.games, value) {
    theory.shift_keeps_order(first, second, -value.ceiling)
    forms.shift_value(stored.games, value, -value.ceiling)
    theory.no_shift(stored.games[value.form])
  }
}
