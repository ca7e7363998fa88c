// Why each shortcut in a comparison is right.
part of order

proof fn at_a_glance(forms: Forms, a: Value, b: Value) {
  spec is_less = at_most(as_game(forms.games, a), as_game(forms.games, b))
  claim if forms.is_sound() and is_known(forms.games, a) and is_known(forms.games, b) {
    if a.ceiling > b.ceiling or a.floor > b.floor {
      not is_less
    } else {
      is_less or (a.ceiling > b.floor and a.form != b.form)
    }
  }

  theory.bounds_decide(as_game(forms.games, a), as_game(forms.games, b))
  if is_known(forms.games, a) and a.form == b.form {
    theory.shift_up(forms.games[a.form], a.ceiling, b.ceiling)
  }
}

proof fn by_distance(games: [Game], a: Value, b: Value) {
  claim if is_known(games, a) and is_known(games, b) {
    at_most(as_game(games, a), as_game(games, b))
      == at_most(games[a.form], theory.shifted(games[b.form], b.ceiling - a.ceiling))
  }

  if is_known(games, a) and is_known(games, b) {
    theory.shifts_add(games[b.form], b.ceiling - a.ceiling, a.ceiling)
    theory.shift_keeps_order(
      games[a.form],
      theory.shifted(games[b.form], b.ceiling - a.ceiling),
      a.ceiling,
    )
  }
}

proof fn by_options(forms: Forms, a: Value, b: Value) {
  spec (games, lefts, rights) =
    (forms.games, forms.stored(a.form, :left), forms.stored(b.form, :right))
  claim if forms.is_sound() and is_known(games, a) and is_known(games, b) and a.form != b.form {
    are_known(games, lefts)
      and are_known(games, rights)
      and at_most(as_game(games, a), as_game(games, b))
        == not ((any option in lefts {
          at_most(as_game(games, b), game_at(games, option, a.ceiling))
        })
          or (any option in rights {
            at_most(game_at(games, option, b.ceiling), as_game(games, a))
          }))
  }

  options_of_value(forms, a)
  options_of_value(forms, b)
}

// The cache stays true when more forms are stored.
pub proof fn stays_sound(cache: Order, games: [Game], more: [Game]) {
  claim if cache.is_sound(games) and games.is_prefix_of(more) { cache.is_sound(more) }
}
