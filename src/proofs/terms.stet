// The steps in the proofs of adding up many values.
part of sums

proof fn no_terms() {
  claim equal(theory.sum(theory.number(0), theory.number(0)), theory.number(0))
  claim equal(theory.shifted(theory.number(0), 0), theory.number(0))
}

proof fn with_term(games: [Game], terms: [Value], term: Value) {
  claim worth(games, terms + [term]) == theory.sum(worth(games, terms), as_game(games, term))

  prove as_games(games, terms + [term]) == as_games(games, terms) + [as_game(games, term)]
}

proof fn in_any_order(games: [Game], first: [Value], second: [Value]) {
  require is_permutation(first, second)
  claim equal(worth(games, first), worth(games, second))
  claim are_known(games, first) == are_known(games, second)

  theory.reordered(as_games(games, first), as_games(games, second))
}

proof fn own_term(
  games: [Game],
  more: [Game],
  terms: [Value],
  term: Value,
  summands: [Game],
  done: Int,
) {
  require 0 <= done < summands.size, games.is_prefix_of(more), are_known(games, terms)
  require equal(worth(games, terms), theory.total(summands[..done]))
  require as_game(more, term) == summands[done]
  claim equal(worth(more, terms + [term]), theory.total(summands[..done + 1]))

  forms.still_known(games, more, terms)
  with_term(more, terms, term)
  next_summand(summands, done, worth(games, terms))
}

proof fn added_to_last(
  games: [Game],
  more: [Game],
  terms: [Value],
  before: Value,
  after: Value,
  summands: [Game],
  done: Int,
) {
  require 0 <= done < summands.size, games.is_prefix_of(more), are_known(games, terms)
  require equal(worth(games, terms + [before]), theory.total(summands[..done]))
  require equal(as_game(more, after), theory.sum(as_game(games, before), summands[done]))
  claim equal(worth(more, terms + [after]), theory.total(summands[..done + 1]))

  (rest, next) = (worth(games, terms), summands[done])
  forms.still_known(games, more, terms)
  with_term(games, terms, before)
  with_term(more, terms, after)
  next_summand(summands, done, theory.sum(rest, as_game(games, before)))
  theory.reflexive(rest)
  theory.sums_of_equals(rest, as_game(more, after), rest, theory.sum(as_game(games, before), next))
  theory.associative(rest, as_game(games, before), next)
}

proof fn zero_term(stored: forms.Forms, terms: [Value]) {
  claim if stored.is_sound() {
    forms.is_known(stored.games, zero)
      and worth(stored.games, terms + [zero]) == worth(stored.games, terms)
  }

  with_term(stored.games, terms, zero)
  theory.plus_zero(worth(stored.games, terms))
}

proof fn number_to_last(stored: forms.Forms, terms: [Value], last: Value, number: Value) {
  spec games = stored.games
  claim if stored.is_sound() and number.form == forms.number_form {
    theory.sum(worth(games, terms), forms.game_at(games, last, number.ceiling))
      == worth(games, terms + [last] + [number])
  }

  (known, rest) = (stored.games, worth(stored.games, terms))
  number_game(stored, number)
  with_term(known, terms, last)
  theory.associative(rest, as_game(known, last), as_game(known, number))
  theory.sum_with_number(as_game(known, last), number.ceiling)
  forms.shift_value(known, last, number.ceiling)
}

proof fn joined_terms(games: [Game], first: [Value], second: [Value]) {
  decreases second.size
  claim worth(games, first + second) == theory.sum(worth(games, first), worth(games, second))

  theory.plus_zero(worth(games, first))
  if second.size > 0 {
    (earlier, last) = (second[..second.size - 1], second[second.size - 1])
    joined_terms(games, first, earlier)
    with_term(games, earlier, last)
    with_term(games, first + earlier, last)
    theory.associative(worth(games, first), worth(games, earlier), as_game(games, last))
  }
}

proof fn replaced_terms(
  games: [Game],
  more: [Game],
  values: [Value],
  kept: [Value],
  before: [Value],
  after: [Value],
) {
  require games.is_prefix_of(more), is_permutation(values, kept + before)
  claim if are_known(games, values) and equal(worth(more, after), worth(games, before)) {
    are_known(more, kept) and equal(worth(more, kept + after), worth(games, values))
  }

  in_any_order(games, values, kept + before)
  forms.still_known(games, more, kept)
  joined_terms(games, kept, before)
  joined_terms(more, kept, after)
  theory.reflexive(worth(games, kept))
  theory.sums_of_equals(
    worth(games, kept),
    worth(more, after),
    worth(games, kept),
    worth(games, before),
  )
  theory.chain(worth(more, kept + after), worth(games, kept + before), worth(games, values))
}

proof fn next_summand(summands: [Game], done: Int, so_far: Game) {
  require 0 <= done < summands.size
  claim if equal(so_far, theory.total(summands[..done])) {
    equal(theory.sum(so_far, summands[done]), theory.total(summands[..done + 1]))
  }

  theory.sums_of_equals(so_far, summands[done], theory.total(summands[..done]), summands[done])
}

proof fn exchange(
  games: [Game],
  total: [Value],
  terms: [Value],
  minus: Value,
  added: Value,
  removed: Game,
) {
  require terms.size > 0

  spec (last, both) =
    (terms[terms.size - 1], theory.sum(as_game(games, minus), as_game(games, added)))
  claim if equal(as_game(games, minus), removed)
      and (terms == total + [minus, added]
        or (terms == total + [last] and equal(as_game(games, last), both))) {
    equal(
      worth(games, terms),
      theory.sum(worth(games, total), theory.sum(removed, as_game(games, added))),
    )
  }

  (rest, a, b, end) =
    (worth(games, total), as_game(games, minus), as_game(games, added), terms[terms.size - 1])
  with_term(games, total, minus)
  with_term(games, total + [minus], added)
  with_term(games, total, end)
  theory.associative(rest, a, b)
  theory.reflexive(rest)
  theory.reflexive(b)
  theory.sums_of_equals(a, b, removed, b)
  theory.sums_of_equals(rest, theory.sum(a, b), rest, theory.sum(removed, b))
}

pub proof fn within_terms(games: [Game], terms: [Value], whole: Game) {
  claim if are_known(games, terms) and equal(worth(games, terms), whole) {
    terms.sum(term => term.floor) <= whole.floor
      and whole.ceiling <= terms.sum(term => term.ceiling)
  }

  theory.bounds_decide(worth(games, terms), whole)
  theory.bounds_decide(whole, worth(games, terms))
  if are_known(games, terms) {
    prove as_games(games, terms).sum(game => game.floor) == terms.sum(term => term.floor)
    prove as_games(games, terms).sum(game => game.ceiling) == terms.sum(term => term.ceiling)
  }
}

pub proof fn one_term(games: [Game], terms: [Value]) {
  claim if terms.size == 1 { worth(games, terms) == as_game(games, terms[0]) }

  if terms.size > 0 { theory.plus_zero(as_game(games, terms[0])) }
}

// The sum of the games with these forms, whose ceilings add up to `shift`.
pub spec fn keyed(games: [Game], ids: [FormId], shift: Int) -> Game {
  theory.shifted(theory.total(ids.map(form => games.get(form) else theory.number(0))), shift)
}

pub proof fn by_key(games: [Game], parts: [Value]) {
  decreases parts.size
  claim worth(games, parts)
    == keyed(games, parts.map(part => part.form), parts.sum(part => part.ceiling))

  if parts.size > 0 {
    (earlier, last) = (parts[..parts.size - 1], parts[parts.size - 1])
    bare = earlier.map(part => part.form).map(form => games.get(form) else theory.number(0))
    next = games.get(last.form) else theory.number(0)
    by_key(games, earlier)
    with_term(games, earlier, last)
    prove parts.map(part => part.form).map(form => games.get(form) else theory.number(0))
      == bare + [next]
    theory.one_more(bare, next)
    theory.shifts_leave_sums(
      theory.total(bare),
      next,
      earlier.sum(part => part.ceiling),
      last.ceiling,
    )
  }
}

// The parts and the shift are worth as much as the summands.
spec fn is_left_over(games: [Game], parts: [Value], shift: Int, summands: [Game]) -> Bool {
  equal(theory.shifted(worth(games, parts), shift), theory.total(summands))
}

proof fn number_term(
  games: [Game],
  parts: [Value],
  shift: Int,
  summands: [Game],
  done: Int,
  amount: Int,
) {
  require 0 <= done < summands.size
  claim if is_left_over(games, parts, shift, summands[..done])
      and summands[done] == theory.number(amount) {
    is_left_over(games, parts, shift + amount, summands[..done + 1])
  }

  next_summand(summands, done, theory.shifted(worth(games, parts), shift))
  theory.sum_with_number(theory.shifted(worth(games, parts), shift), amount)
  theory.shifts_add(worth(games, parts), shift, amount)
}

proof fn kept_term(
  games: [Game],
  parts: [Value],
  shift: Int,
  summands: [Game],
  done: Int,
  term: Value,
) {
  require 0 <= done < summands.size
  claim if is_left_over(games, parts, shift, summands[..done])
      and summands[done] == as_game(games, term) {
    is_left_over(games, parts + [term], shift, summands[..done + 1])
  }

  next_summand(summands, done, theory.shifted(worth(games, parts), shift))
  theory.shift_beside(worth(games, parts), shift, summands[done])
}

proof fn cancelled_term(
  games: [Game],
  parts: [Value],
  shift: Int,
  summands: [Game],
  done: Int,
  rest: [Value],
  part: Value,
  opposite: Value,
) {
  require 0 <= done < summands.size,
    is_permutation(parts, rest + [part]),
    part.form == opposite.form
  claim if is_left_over(games, parts, shift, summands[..done])
      and equal(as_game(games, opposite), theory.negative(summands[done])) {
    is_left_over(games, rest, shift + part.ceiling - opposite.ceiling, summands[..done + 1])
  }

  (others, term, minus) = (worth(games, rest), summands[done], as_game(games, opposite))
  extra = part.ceiling - opposite.ceiling
  moved = theory.shifted(others, extra + shift)
  in_any_order(games, parts, rest + [part])
  with_term(games, rest, part)
  forms.shift_value(games, opposite, extra)
  theory.shift_beside(others, extra, minus)
  theory.shifts_add(theory.sum(others, minus), extra, shift)
  theory.shift_beside(others, extra + shift, minus)
  theory.shift_equals(worth(games, parts), worth(games, rest + [part]), shift)
  theory.chain(
    theory.sum(moved, minus),
    theory.shifted(worth(games, parts), shift),
    theory.total(summands[..done]),
  )
  next_summand(summands, done, theory.sum(moved, minus))
  taken_back(moved, minus, term)
  theory.chain(
    moved,
    theory.sum(theory.sum(moved, minus), term),
    theory.total(summands[..done + 1]),
  )
}

proof fn taken_back(game: Game, minus: Game, term: Game) {
  claim if equal(minus, theory.negative(term)) {
    equal(theory.sum(theory.sum(game, minus), term), game)
  }

  theory.reflexive(game)
  theory.commutative(minus, term)
  theory.inverse(term)
  theory.chain(theory.sum(term, minus), theory.sum(term, theory.negative(term)), theory.number(0))
  theory.chain(theory.sum(minus, term), theory.sum(term, minus), theory.number(0))
  theory.sums_of_equals(game, theory.sum(minus, term), game, theory.number(0))
  theory.associative(game, minus, term)
  theory.plus_zero(game)
}

proof fn shift_first(games: [Game], before: [Value], after: [Value], shift: Int) {
  require before.size > 0, after.size == before.size, after[1..] == before[1..]
  require after[0].form == before[0].form, after[0].ceiling == before[0].ceiling + shift
  claim worth(games, after) == theory.shifted(worth(games, before), shift)

  by_key(games, before)
  by_key(games, after)
  prove after.map(part => part.form) == before.map(part => part.form)
  prove after.sum(part => part.ceiling) == before.sum(part => part.ceiling) + shift
  theory.shifts_add(
    theory.total(before.map(part => part.form).map(form => games.get(form) else theory.number(0))),
    before.sum(part => part.ceiling),
    shift,
  )
}
