// Finds who wins a sum of several terms, without adding them up. Their bounds usually tell, and a
// search settles the rest.
part proofs/winner

import ./forms { FormId, Value, are_known, as_game, as_games, options_of_value, zero }
import ./games { Games, negate, number_game }
import ./sums { by_key, can_add, keyed, worth }
import ./theory { Game, at_most }

// It remembers its answers by the terms' forms and the sum of their ceilings.
pub type Search { known: Map<(List<FormId>, Int), Bool> }

// Every answer that it remembers is true of these games.
pub spec fn Search.is_sound(self, games: [Game]) -> Bool {
  opaque

  every key, answer in @known {
    (every form in key.0 { form < games.size })
      and answer == at_most(theory.number(0), keyed(games, key.0, key.1))
  }
}

pub spec fn Search.can_judge(self, games: Games, terms: [Value]) -> Bool {
  can_add(games, terms) and @is_sound(games.forms.games)
}

pub fn Search.new() -> Search {
  claim every games: List<Game> { result.is_sound(games) }

  Search { known: Map() }
}

// Says whether Left wins the sum if Right moves first.
pub fn Search.is_at_least_zero(edit self, edit games: Games, terms: [Value]) -> Bool {
  claim (old games.forms.games).is_prefix_of(games.forms.games)
  claim if (old self).can_judge(old games, terms) {
    games.is_sound()
      and @is_sound(games.forms.games)
      and result == at_most(theory.number(0), worth(old games.forms.games, terms))
  }

  spec known = games.forms.games
  var floor = 0, ceiling = 0, widest = 0
  for done, term in terms {
    invariant floor == terms[..done].sum(other => other.floor)
      and ceiling == terms[..done].sum(other => other.ceiling)
    invariant widest == 0 or any other in terms { widest == other.ceiling - other.floor }

    floor += term.floor
    ceiling += term.ceiling
    widest = max(widest, term.spread())
  }

  // Right can play for the floor of any one term, and hold Left to the ceilings of the others.
  proof by_bounds(known, terms)
  if floor >= 0 { return true }
  if ceiling - widest < 0 { return false }

  parts = sums.cancel_opposites(edit games, terms)
  spec halfway = games.forms.games
  proof stays_sound(self, known, halfway)
  proof theory.same_winner(worth(halfway, parts), worth(known, terms))
  proof number_game(games.forms, zero)
  proof sums.one_term(halfway, parts)
  proof two_terms(halfway, parts)
  match parts {
    [only] => return games.is_at_most(zero, only)
    [first, second] => {
      opposite = games.negative(first)
      proof stays_sound(self, halfway, games.forms.games)
      proof theory.reflexive(games.game(second))
      proof theory.substitute(
        games.game(opposite),
        games.game(second),
        theory.negative(as_game(halfway, first)),
        games.game(second),
      )
      return games.is_at_most(opposite, second)
    }
    else => {}
  }

  key = (parts.map(part => part.form), parts.sum(part => part.ceiling))
  proof by_key(halfway, parts)
  if @known.get(key) is some(answer) { return answer }
  answer = not @has_win_for_right(edit games, parts)
  proof by_moves(games.forms, halfway, parts)
  proof forms.still_known(halfway, games.forms.games, parts)
  proof by_key(games.forms.games, parts)
  @known[key] = answer
  answer
}

// Says whether Right wins the sum if Left moves first.
pub fn Search.is_at_most_zero(edit self, edit games: Games, terms: [Value]) -> Bool {
  claim (old games.forms.games).is_prefix_of(games.forms.games)
  claim if (old self).can_judge(old games, terms) {
    games.is_sound()
      and @is_sound(games.forms.games)
      and result == at_most(worth(old games.forms.games, terms), theory.number(0))
  }

  spec (is_valid, known) = (@can_judge(games, terms), games.forms.games)
  var negatives = List<Value>()
  negatives.reserve(terms.size)
  for done, term in terms {
    invariant if is_valid {
      games.is_sound() and negate(games.forms.games, negatives, as_games(known, terms)[..done])
    }

    negatives.push(games.negative(term))
  }

  proof stays_sound(self, known, games.forms.games)
  proof if is_valid {
    negated_total(games.forms.games, negatives, as_games(known, terms))
  }

  @is_at_least_zero(edit games, negatives)
}

fn Search.has_win_for_right(edit self, edit games: Games, parts: [Value]) -> Bool {
  claim (old games.forms.games).is_prefix_of(games.forms.games)
  claim if (old self).can_judge(old games, parts) {
    games.is_sound()
      and @is_sound(games.forms.games)
      and result
        == theory.wins_in(as_games(old games.forms.games, parts), parts.size, theory.number(0))
  }

  spec (is_valid, known) = (@can_judge(games, parts), games.forms.games)
  spec board = as_games(known, parts)
  var after = copy parts
  for at, part in parts {
    invariant (old games.forms.games).is_prefix_of(games.forms.games)
    invariant after == parts
    invariant if is_valid {
      games.is_sound()
        and @is_sound(games.forms.games)
        and not theory.wins_in(board, at, theory.number(0))
    }

    proof options_of_value(games.forms, part)
    for i in 0..games.forms.right(part.form).size {
      invariant (old games.forms.games).is_prefix_of(games.forms.games)
      invariant if is_valid {
        games.is_sound() and @is_sound(games.forms.games) and every k in 0..i {
          not at_most(
            theory.sum(theory.total(board.with_item_at(at, board[at].right[k])), theory.number(0)),
            theory.number(0),
          )
        }
      }

      proof options_of_value(games.forms, part)
      after[at] = games.forms.right_option(part, i)
      prove if is_valid {
        are_known(games.forms.games, after)
          and as_games(games.forms.games, after) == board.with_item_at(at, board[at].right[i])
      }

      proof theory.plus_zero(worth(games.forms.games, after))
      if @is_at_most_zero(edit games, after) { return true }
    }

    after[at] = part
  }

  false
}
