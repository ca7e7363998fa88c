// Adds up many values, and finds out who wins their sum.
//
// The canonical form of a sum grows exponentially with the number of unsettled games in it, and
// soon takes far longer to find than the winner does. So a sum is a list of terms, which is usually
// just one, and a search settles what their bounds don't.
part proofs/winner

import ./forms { FormId, Value, are_known, as_game, as_games, is_known, options_of_value, zero }
import ./games { Games, TooSlow, negate, number_game }
import ./leads { Lead }
import ./theory { Game, at_most, equal }

// The game that all of the values add up to. `known` is what the stored forms mean.
pub spec fn worth(known: [Game], values: [Value]) -> Game { theory.total(as_games(known, values)) }

pub spec fn can_add(games: Games, values: [Value]) -> Bool {
  games.is_sound() and are_known(games.forms.games, values)
}

pub spec fn add_up_to(games: Games, terms: [Value], whole: Game) -> Bool {
  can_add(games, terms) and equal(worth(games.forms.games, terms), whole)
}

// Infinitesimals are cheap to add, but each makes the sum deeper, and the stack has room for little
// more than this. Starting another term wouldn't help, since the search would then have to play
// them out.
pub const deepest_term = 100_000

pub data DeepTotal {}

// Returns terms with the same sum as the values. It keeps adding to one term until an addition
// takes more than `effort` comparisons, and then starts another. If an addition takes far more,
// it's dropped, and its value starts that term.
//
// With `may_hurry`, once the whole total has taken that long, only quick additions are finished.
pub fn add_up(
  edit games: Games,
  values: [Value],
  effort: Int,
  deepest: Int = deepest_term,
  may_hurry: Bool = false,
) -> List<Value> {
  claim (old games.forms.games).is_prefix_of(games.forms.games)
  claim if succeeds and can_add(old games, values) {
    add_up_to(games, result, worth(old games.forms.games, values))
  }

  needed = without_large_opposites(edit games, values)
  spec known = games.forms.games
  terms = add_in_turn(edit games, needed, effort, deepest, may_hurry)
  proof theory.chain(
    worth(games.forms.games, terms),
    worth(known, needed),
    worth(old games.forms.games, values),
  )
  terms
}

// A value that's no deeper than this is quick to add to its opposite.
const shallow = 3

fn without_large_opposites(edit games: Games, values: [Value]) -> List<Value> {
  claim (old games.forms.games).is_prefix_of(games.forms.games)
  claim if can_add(old games, values) {
    add_up_to(games, result, worth(old games.forms.games, values))
  }

  small = values.filter(value => games.forms.depth(value.form) <= shallow)
  large = values.filter(value => games.forms.depth(value.form) > shallow)
  rest = simplified(edit games, large)
  proof replaced_terms(old games.forms.games, games.forms.games, values, small, large, rest)
  small + rest
}

// An addition that passes its effort may still finish, within this many comparisons in all.
fn patience(effort: Int) -> Int { 10 * effort.clamp(100_000, 1 << 56) }

const quick_addition = 1000  // comparisons

// Returns none if the addition takes more than about this many comparisons.
fn sum_within(edit games: Games, a: Value, b: Value, comparisons: Int) -> Value? {
  claim (old games.forms.games).is_prefix_of(games.forms.games)
  claim if succeeds and (old games).knows(a) and (old games).knows(b) {
    games.is_sound()
      and if result is some(both) {
        forms.stands_for(
          games.forms.games,
          both,
          theory.sum((old games).game(a), (old games).game(b)),
        )
      }
  }

  games.sum_by(a, b, games.order.comparisons + comparisons) catch TooSlow(_) { none }
}

fn add_in_turn(
  edit games: Games,
  values: [Value],
  effort: Int,
  deepest: Int,
  may_hurry: Bool,
) -> List<Value> {
  claim (old games.forms.games).is_prefix_of(games.forms.games)
  claim if succeeds and can_add(old games, values) {
    add_up_to(games, result, worth(old games.forms.games, values))
  }

  spec is_valid = can_add(games, values)
  var terms = List<Value>(), term = zero, is_full = false
  deadline = games.order.comparisons + patience(effort)

  // In this order, numbers come first, games that may cancel are together, and the simple ones are
  // before those that were built from them.
  ordered = values.sorted_by(value => value.form)
  spec summands = as_games(games.forms.games, ordered)
  proof in_any_order(games.forms.games, ordered, values)
  proof number_game(games.forms, zero)
  proof no_terms()
  for done, value in ordered {
    invariant (old games.forms.games).is_prefix_of(games.forms.games)
    invariant if is_valid {
      add_up_to(games, terms + [term], theory.total(summands[..done]))
    }

    before = games.order.comparisons
    allowed = if may_hurry and before > deadline { quick_addition } else { patience(effort) }
    spec known = games.forms.games
    if not is_full and sum_within(edit games, term, value, allowed) is some(both) {
      proof if is_valid {
        added_to_last(known, games.forms.games, terms, term, both, summands, done)
      }

      term = both
      is_full = games.order.comparisons - before > effort and not term.is_number()
    } else {
      proof if is_valid {
        own_term(known, games.forms.games, terms + [term], value, summands, done)
      }

      terms.push(replace(edit term, value))
      is_full = false
    }

    if games.forms.depth(term.form) > deepest { fail DeepTotal {} }
  }

  // A number costs nothing to add, so it's never left as a term of its own.
  if term.is_number() and terms.pop() is some(last) {
    proof number_to_last(games.forms, terms, last, term)
    term = last.shifted(term.ceiling)
  }

  terms.push(term)
  terms
}

// Returns terms that add up to the total, less `removed` and plus `added`.
pub fn exchanged(
  edit games: Games,
  total: [Value],
  removed: Value,
  added: Value,
  effort: Int,
) -> List<Value> {
  claim (old games.forms.games).is_prefix_of(games.forms.games)
  claim if succeeds
      and can_add(old games, total)
      and (old games).knows(removed)
      and (old games).knows(added) {
    add_up_to(
      games,
      result,
      theory.sum(
        worth(old games.forms.games, total),
        theory.sum(theory.negative((old games).game(removed)), (old games).game(added)),
      ),
    )
  }

  spec known = games.forms.games
  var terms = copy total
  minus_removed = games.negative(removed)

  // Each term makes the search slower, but a large island is slow to subtract from its option, and
  // may cancel a term instead.
  can_cancel = total.size == 1 or total.any(term => term.form == removed.form)
  if not can_cancel
      and sum_within(edit games, minus_removed, added, patience(effort)) is some(gain) {
    terms.push(gain)
  } else {
    terms.extend([minus_removed, added])
  }

  proof forms.still_known(known, games.forms.games, total)
  proof exchange(
    games.forms.games,
    total,
    terms,
    minus_removed,
    added,
    theory.negative(as_game(known, removed)),
  )
  terms
}

// Returns a number that's at most the total less `removed`, and one that's at least that.
pub fn bounds_without(total: Lead, removed: Value) -> (Value, Value) {
  claim result.0.is_number() and result.0.ceiling + removed.ceiling <= total.floor
  claim result.1.is_number() and result.1.floor + removed.floor >= total.ceiling

  floor = total.floor - removed.ceiling
  ceiling = total.ceiling - removed.floor
  step = forms.whole_move / 16
  (zero.shifted(floor.floor_div(step) * step), zero.shifted(ceiling.ceil_div(step) * step))
}

// It remembers its answers by the terms' forms and the sum of their ceilings.
pub type Search { known: Map<(List<FormId>, Int), Bool> }

// Every answer that it remembers is true of these games.
pub spec fn Search.is_sound(self, games: [Game]) -> Bool {
  opaque

  every key, answer in @known {
    (every form in key.0 { form < games.size })
      and answer == at_most(theory.number(0), keyed(games, key.0, key.1))
  }
}

pub spec fn Search.can_judge(self, games: Games, terms: [Value]) -> Bool {
  can_add(games, terms) and @is_sound(games.forms.games)
}

pub fn Search.new() -> Search {
  claim every games: List<Game> { result.is_sound(games) }

  Search { known: Map() }
}

// Says whether Left wins the sum if Right moves first.
pub fn Search.is_at_least_zero(edit self, edit games: Games, terms: [Value]) -> Bool {
  claim (old games.forms.games).is_prefix_of(games.forms.games)
  claim if (old self).can_judge(old games, terms) {
    games.is_sound()
      and @is_sound(games.forms.games)
      and result == at_most(theory.number(0), worth(old games.forms.games, terms))
  }

  spec known = games.forms.games
  var floor = 0, ceiling = 0, widest = 0
  for done, term in terms {
    invariant floor == terms[..done].sum(other => other.floor)
      and ceiling == terms[..done].sum(other => other.ceiling)
    invariant widest == 0 or any other in terms { widest == other.ceiling - other.floor }

    floor += term.floor
    ceiling += term.ceiling
    widest = max(widest, term.spread())
  }

  // Right can play for the floor of any one term, and hold Left to the ceilings of the others.
  proof by_bounds(known, terms)
  if floor >= 0 { return true }
  if ceiling - widest < 0 { return false }

  parts = simplified(edit games, terms)
  spec halfway = games.forms.games
  proof stays_sound(self, known, halfway)
  proof theory.same_winner(worth(halfway, parts), worth(known, terms))
  proof number_game(games.forms, zero)
  proof few_parts(halfway, parts)
  match parts {
    [only] => return games.is_at_most(zero, only)
    [first, second] => {
      opposite = games.negative(first)
      proof stays_sound(self, halfway, games.forms.games)
      proof theory.reflexive(games.game(second))
      proof theory.substitute(
        games.game(opposite),
        games.game(second),
        theory.negative(as_game(halfway, first)),
        games.game(second),
      )
      return games.is_at_most(opposite, second)
    }
    else => {}
  }

  key = (parts.map(part => part.form), parts.sum(part => part.ceiling))
  proof by_key(halfway, parts)
  if @known.get(key) is some(answer) { return answer }
  answer = not @has_win_for_right(edit games, parts)
  proof by_moves(games.forms, halfway, parts)
  proof forms.still_known(halfway, games.forms.games, parts)
  proof by_key(games.forms.games, parts)
  @known[key] = answer
  answer
}

// Says whether Right wins the sum if Left moves first.
pub fn Search.is_at_most_zero(edit self, edit games: Games, terms: [Value]) -> Bool {
  claim (old games.forms.games).is_prefix_of(games.forms.games)
  claim if (old self).can_judge(old games, terms) {
    games.is_sound()
      and @is_sound(games.forms.games)
      and result == at_most(worth(old games.forms.games, terms), theory.number(0))
  }

  spec (is_valid, known) = (@can_judge(games, terms), games.forms.games)
  var negatives = List<Value>()
  negatives.reserve(terms.size)
  for done, term in terms {
    invariant if is_valid {
      games.is_sound() and negate(games.forms.games, negatives, as_games(known, terms)[..done])
    }

    negatives.push(games.negative(term))
  }

  proof stays_sound(self, known, games.forms.games)
  proof if is_valid {
    negated_total(games.forms.games, negatives, as_games(known, terms))
  }

  @is_at_least_zero(edit games, negatives)
}

fn Search.has_win_for_right(edit self, edit games: Games, parts: [Value]) -> Bool {
  claim (old games.forms.games).is_prefix_of(games.forms.games)
  claim if (old self).can_judge(old games, parts) {
    games.is_sound()
      and @is_sound(games.forms.games)
      and result
        == theory.wins_in(as_games(old games.forms.games, parts), parts.size, theory.number(0))
  }

  spec (is_valid, known) = (@can_judge(games, parts), games.forms.games)
  spec board = as_games(known, parts)
  var after = copy parts
  for at, part in parts {
    invariant (old games.forms.games).is_prefix_of(games.forms.games)
    invariant after == parts
    invariant if is_valid {
      games.is_sound()
        and @is_sound(games.forms.games)
        and not theory.wins_in(board, at, theory.number(0))
    }

    proof options_of_value(games.forms, part)
    for i in 0..games.forms.right(part.form).size {
      invariant (old games.forms.games).is_prefix_of(games.forms.games)
      invariant if is_valid {
        games.is_sound() and @is_sound(games.forms.games) and every k in 0..i {
          not at_most(
            theory.sum(theory.total(board.with_item_at(at, board[at].right[k])), theory.number(0)),
            theory.number(0),
          )
        }
      }

      proof options_of_value(games.forms, part)
      after[at] = games.forms.right_option(part, i)
      prove if is_valid {
        are_known(games.forms.games, after)
          and as_games(games.forms.games, after) == board.with_item_at(at, board[at].right[i])
      }

      proof theory.plus_zero(worth(games.forms.games, after))
      if @is_at_most_zero(edit games, after) { return true }
    }

    after[at] = part
  }

  false
}

// Returns terms with the same sum, in which no two cancel and none is a number, unless it's alone.
// Those with the most at stake come first, since that's where a winning move usually is.
fn simplified(edit games: Games, terms: [Value]) -> List<Value> {
  claim (old games.forms.games).is_prefix_of(games.forms.games)
  claim if can_add(old games, terms) {
    add_up_to(games, result, worth(old games.forms.games, terms))
  }

  claim result.size == 1
    or (result.size > 1 and every part in result { part.form != forms.number_form })

  spec (is_valid, summands) = (can_add(games, terms), as_games(games.forms.games, terms))
  proof no_terms()
  var parts = List<Value>(), shift = 0
  for done, term in terms {
    invariant (old games.forms.games).is_prefix_of(games.forms.games)
    invariant every part in parts { part.form != forms.number_form }
    invariant if is_valid {
      can_add(games, parts) and is_left_over(games.forms.games, parts, shift, summands[..done])
    }

    spec (known, earlier, earlier_shift) = (games.forms.games, parts, shift)
    opposite = games.negative(term)
    proof forms.still_known(known, games.forms.games, parts)
    if term.is_number() {
      proof number_game(games.forms, term)
      proof number_term(games.forms.games, parts, shift, summands, done, term.ceiling)
      shift += term.ceiling
    } else if parts.find_where(part => part.form == opposite.form) is some(at) {
      shift += parts.swap_remove(at).ceiling - opposite.ceiling
      prove is_permutation(earlier, parts + [earlier[at]])
      proof cancelled_term(
        games.forms.games,
        earlier,
        earlier_shift,
        summands,
        done,
        parts,
        earlier[at],
        opposite,
      )
    } else {
      proof kept_term(games.forms.games, parts, shift, summands, done, term)
      parts.push(term)
    }
  }

  proof number_game(games.forms, zero)
  proof theory.plus_zero(theory.number(0))
  spec bare = parts
  if parts.is_empty() { parts.push(zero) }
  prove if is_valid {
    worth(games.forms.games, parts) == worth(games.forms.games, bare)
  } by {
    few_parts(games.forms.games, parts)
  }

  spec unshifted = parts
  parts[0] = parts[0].shifted(shift)
  proof shift_first(games.forms.games, unshifted, parts, shift)
  spec unsorted = parts
  parts.sort_by(part => (-part.spread(), part.form))
  proof in_any_order(games.forms.games, parts, unsorted)
  proof theory.chain(
    worth(games.forms.games, parts),
    worth(games.forms.games, unsorted),
    theory.total(summands),
  )
  parts
}
