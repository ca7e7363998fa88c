// The steps in the proofs of finding who wins a sum.
part of winner

proof fn by_bounds(games: [Game], terms: [Value]) {
  spec (wins, ceilings) =
    (at_most(theory.number(0), worth(games, terms)), terms.sum(term => term.ceiling))
  claim if are_known(games, terms) {
    (wins or terms.sum(term => term.floor) < 0)
      and (not wins or ceilings >= 0)
      and every term in terms { not wins or ceilings - term.ceiling + term.floor >= 0 }
  }

  theory.against_number(worth(games, terms), 0)
  if are_known(games, terms) {
    prove as_games(games, terms).sum(game => game.floor) == terms.sum(term => term.floor)
    prove as_games(games, terms).sum(game => game.ceiling) == terms.sum(term => term.ceiling)
  }
}

proof fn two_terms(games: [Game], terms: [Value]) {
  claim if terms.size == 2 {
    at_most(theory.number(0), worth(games, terms))
      == at_most(theory.negative(as_game(games, terms[0])), as_game(games, terms[1]))
  }

  if terms.size == 2 {
    sums.one_term(games, [terms[0]])
    theory.at_least_zero_in_two(as_game(games, terms[0]), as_game(games, terms[1]))
  }
}

pub proof fn stays_sound(search: Search, games: [Game], more: [Game]) {
  claim if search.is_sound(games) and games.is_prefix_of(more) { search.is_sound(more) }
}

// Left wins a sum that isn't a number, moving second, unless Right has a winning move.
proof fn by_moves(stored: forms.Forms, games: [Game], parts: [Value]) {
  claim if stored.is_sound()
      and games.is_prefix_of(stored.games)
      and are_known(games, parts)
      and parts.size > 0
      and parts[0].form != forms.number_form {
    at_most(theory.number(0), worth(games, parts))
      == not theory.wins_in(as_games(games, parts), parts.size, theory.number(0))
  }

  if parts.size > 0 { options_of_value(stored, parts[0]) }
  theory.moves_in_total(as_games(games, parts), theory.number(0))
  theory.out_of_reach(theory.number(0), worth(games, parts))
  prove every option in worth(games, parts).right {
    theory.sum(option, theory.number(0)) == option
  } by {
    theory.plus_zero(option)
  }
}

proof fn negated_total(games: [Game], negatives: [Value], summands: [Game]) {
  require negate(games, negatives, summands)
  claim at_most(theory.number(0), worth(games, negatives))
    == at_most(theory.total(summands), theory.number(0))

  theory.equal_totals(as_games(games, negatives), summands.map(game => theory.negative(game)))
  theory.negative_of_total(summands)
  theory.same_winner(worth(games, negatives), theory.negative(theory.total(summands)))
  theory.negation_reverses_order(theory.total(summands), theory.number(0))
}
