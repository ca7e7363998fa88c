// Adds up many values.
//
// The canonical form of a sum grows exponentially with the number of unsettled games in it, and
// soon takes far longer to find than the winner does. So a total is a list of terms, which is
// usually just one.
part proofs/terms

import ./forms { FormId, Value, are_known, as_game, as_games, zero }
import ./games { Games, TooSlow, number_game }
import ./leads { Lead }
import ./theory { Game, equal }

// The game that all of the values add up to. `known` is what the stored forms mean.
pub spec fn worth(known: [Game], values: [Value]) -> Game { theory.total(as_games(known, values)) }

pub spec fn can_add(games: Games, values: [Value]) -> Bool {
  games.is_sound() and are_known(games.forms.games, values)
}

pub spec fn add_up_to(games: Games, terms: [Value], whole: Game) -> Bool {
  can_add(games, terms) and equal(worth(games.forms.games, terms), whole)
}

// Infinitesimals are cheap to add, but each makes the sum deeper, and the stack has room for little
// more than this. Starting another term wouldn't help, since the search would then have to play
// them out.
pub const deepest_term = 100_000

pub data DeepTotal {}

// Returns terms with the same sum as the values. It keeps adding to one term until an addition
// takes more than `effort` comparisons, and then starts another. If an addition takes far more,
// it's dropped, and its value starts that term.
//
// With `may_hurry`, once the whole total has taken that long, only quick additions are finished.
pub fn add_up(
  edit games: Games,
  values: [Value],
  effort: Int,
  deepest: Int = deepest_term,
  may_hurry: Bool = false,
) -> List<Value> {
  claim (old games.forms.games).is_prefix_of(games.forms.games)
  claim if succeeds and can_add(old games, values) {
    add_up_to(games, result, worth(old games.forms.games, values))
  }

  needed = cancel_large_opposites(edit games, values)
  spec known = games.forms.games
  terms = add_in_turn(edit games, needed, effort, deepest, may_hurry)
  proof theory.chain(
    worth(games.forms.games, terms),
    worth(known, needed),
    worth(old games.forms.games, values),
  )
  terms
}

// A value that's no deeper than this is quick to add to its opposite.
const shallow = 3

fn cancel_large_opposites(edit games: Games, values: [Value]) -> List<Value> {
  claim (old games.forms.games).is_prefix_of(games.forms.games)
  claim if can_add(old games, values) {
    add_up_to(games, result, worth(old games.forms.games, values))
  }

  small = values.filter(value => games.forms.depth(value.form) <= shallow)
  large = values.filter(value => games.forms.depth(value.form) > shallow)
  rest = cancel_opposites(edit games, large)
  proof replaced_terms(old games.forms.games, games.forms.games, values, small, large, rest)
  small + rest
}

// An addition that passes its effort may still finish, within this many comparisons in all.
fn patience(effort: Int) -> Int { 10 * effort.clamp(100_000, 1 << 56) }

const quick_addition = 1000  // comparisons

// Returns none if the addition takes more than about this many comparisons.
fn sum_within(edit games: Games, a: Value, b: Value, comparisons: Int) -> Value? {
  claim (old games.forms.games).is_prefix_of(games.forms.games)
  claim if succeeds and (old games).knows(a) and (old games).knows(b) {
    games.is_sound()
      and if result is some(both) {
        forms.stands_for(
          games.forms.games,
          both,
          theory.sum((old games).game(a), (old games).game(b)),
        )
      }
  }

  games.sum_by(a, b, games.order.comparisons + comparisons) catch TooSlow(_) { none }
}

fn add_in_turn(
  edit games: Games,
  values: [Value],
  effort: Int,
  deepest: Int,
  may_hurry: Bool,
) -> List<Value> {
  claim (old games.forms.games).is_prefix_of(games.forms.games)
  claim if succeeds and can_add(old games, values) {
    add_up_to(games, result, worth(old games.forms.games, values))
  }

  spec is_valid = can_add(games, values)
  var terms = List<Value>(), term = zero, is_full = false
  deadline = games.order.comparisons + patience(effort)

  // In this order, numbers come first, games that may cancel are together, and the simple ones are
  // before those that were built from them.
  ordered = values.sorted_by(value => value.form)
  spec summands = as_games(games.forms.games, ordered)
  proof in_any_order(games.forms.games, ordered, values)
  proof number_game(games.forms, zero)
  proof no_terms()
  for done, value in ordered {
    invariant (old games.forms.games).is_prefix_of(games.forms.games)
    invariant if is_valid {
      add_up_to(games, terms + [term], theory.total(summands[..done]))
    }

    before = games.order.comparisons
    allowed = if may_hurry and before > deadline { quick_addition } else { patience(effort) }
    spec known = games.forms.games
    if not is_full and sum_within(edit games, term, value, allowed) is some(both) {
      proof if is_valid {
        added_to_last(known, games.forms.games, terms, term, both, summands, done)
      }

      term = both
      is_full = games.order.comparisons - before > effort and not term.is_number()
    } else {
      proof if is_valid {
        own_term(known, games.forms.games, terms + [term], value, summands, done)
      }

      terms.push(replace(edit term, value))
      is_full = false
    }

    if games.forms.depth(term.form) > deepest { fail DeepTotal {} }
  }

  // A number costs nothing to add, so it's never left as a term of its own.
  if term.is_number() and terms.pop() is some(last) {
    proof number_to_last(games.forms, terms, last, term)
    term = last.shifted(term.ceiling)
  }

  terms.push(term)
  terms
}

// Returns terms that add up to the total, less `removed` and plus `added`.
pub fn exchanged(
  edit games: Games,
  total: [Value],
  removed: Value,
  added: Value,
  effort: Int,
) -> List<Value> {
  claim (old games.forms.games).is_prefix_of(games.forms.games)
  claim if succeeds
      and can_add(old games, total)
      and (old games).knows(removed)
      and (old games).knows(added) {
    add_up_to(
      games,
      result,
      theory.sum(
        worth(old games.forms.games, total),
        theory.sum(theory.negative((old games).game(removed)), (old games).game(added)),
      ),
    )
  }

  spec known = games.forms.games
  var terms = copy total
  minus_removed = games.negative(removed)

  // Each term makes the search slower, but a large island is slow to subtract from its option, and
  // may cancel a term instead.
  can_cancel = total.size == 1 or total.any(term => term.form == removed.form)
  if not can_cancel
      and sum_within(edit games, minus_removed, added, patience(effort)) is some(gain) {
    terms.push(gain)
  } else {
    terms.extend([minus_removed, added])
  }

  proof forms.still_known(known, games.forms.games, total)
  proof exchange(
    games.forms.games,
    total,
    terms,
    minus_removed,
    added,
    theory.negative(as_game(known, removed)),
  )
  terms
}

// Returns a number that's at most the total less `removed`, and one that's at least that.
pub fn bounds_without(total: Lead, removed: Value) -> (Value, Value) {
  claim result.0.is_number() and result.0.ceiling + removed.ceiling <= total.floor
  claim result.1.is_number() and result.1.floor + removed.floor >= total.ceiling

  floor = total.floor - removed.ceiling
  ceiling = total.ceiling - removed.floor
  step = forms.whole_move / 16
  (zero.shifted(floor.floor_div(step) * step), zero.shifted(ceiling.ceil_div(step) * step))
}

// Drops each two terms that are opposites apart from a number, which takes no comparisons. The
// terms that it returns have the same sum, and none is a number unless it's alone. Those with the
// most at stake come first, since that's where a winning move usually is.
pub fn cancel_opposites(edit games: Games, terms: [Value]) -> List<Value> {
  claim (old games.forms.games).is_prefix_of(games.forms.games)
  claim if can_add(old games, terms) {
    add_up_to(games, result, worth(old games.forms.games, terms))
  }

  claim result.size == 1
    or (result.size > 1 and every part in result { part.form != forms.number_form })

  spec (is_valid, summands) = (can_add(games, terms), as_games(games.forms.games, terms))
  proof no_terms()
  var parts = List<Value>(), shift = 0
  for done, term in terms {
    invariant (old games.forms.games).is_prefix_of(games.forms.games)
    invariant every part in parts { part.form != forms.number_form }
    invariant if is_valid {
      can_add(games, parts) and is_left_over(games.forms.games, parts, shift, summands[..done])
    }

    spec (known, earlier, earlier_shift) = (games.forms.games, parts, shift)
    opposite = games.negative(term)
    proof forms.still_known(known, games.forms.games, parts)
    if term.is_number() {
      proof number_game(games.forms, term)
      proof number_term(games.forms.games, parts, shift, summands, done, term.ceiling)
      shift += term.ceiling
    } else if parts.find_where(part => part.form == opposite.form) is some(at) {
      shift += parts.swap_remove(at).ceiling - opposite.ceiling
      prove is_permutation(earlier, parts + [earlier[at]])
      proof cancelled_term(
        games.forms.games,
        earlier,
        earlier_shift,
        summands,
        done,
        parts,
        earlier[at],
        opposite,
      )
    } else {
      proof kept_term(games.forms.games, parts, shift, summands, done, term)
      parts.push(term)
    }
  }

  proof number_game(games.forms, zero)
  proof theory.plus_zero(theory.number(0))
  spec bare = parts
  if parts.is_empty() { parts.push(zero) }
  prove if is_valid {
    worth(games.forms.games, parts) == worth(games.forms.games, bare)
  } by {
    one_term(games.forms.games, parts)
  }

  spec unshifted = parts
  parts[0] = parts[0].shifted(shift)
  proof shift_first(games.forms.games, unshifted, parts, shift)
  spec unsorted = parts
  parts.sort_by(part => (-part.spread(), part.form))
  proof in_any_order(games.forms.games, parts, unsorted)
  proof theory.chain(
    worth(games.forms.games, parts),
    worth(games.forms.games, unsorted),
    theory.total(summands),
  )
  parts
}
