// Adds up many values.
//
// The canonical form of a sum grows exponentially with the number of unsettled games in it, and
// soon takes far longer to find than the winner does. So a total is a list of terms, which is
// usually just one.
part proofs/terms

import ./forms { FormId, Value, are_known, as_game, as_games, zero }
import ./games { Games, TooSlow, number_game }
import ./theory { Game, equal }

// The game that all of the values add up to. `known` is what the stored forms mean.
pub spec fn worth(known: [Game], values: [Value]) -> Game { theory.total(as_games(known, values)) }

pub spec fn can_add(games: Games, values: [Value]) -> Bool {
  games.is_sound() and are_known(games.forms.games, values)
}

pub spec fn add_up_to(games: Games, terms: [Value], whole: Game) -> Bool {
  can_add(games, terms) and equal(worth(games.forms.games, terms), whole)
}

// Infinitesimals are cheap to add, but each makes the sum deeper, and the stack has room for little
// more than this. Starting another term wouldn't help, since the search would then have to play
// them out.
pub const deepest_term = 100_000

pub data DeepTotal {}

// Returns terms with the same sum as the values. Each value is added to the last term, and
// `Limits.add` says when another is started. With `may_hurry`, the limit that drops one addition
// also covers the whole total, and only quick additions are finished once it's passed.
pub fn add_up(
  edit games: Games,
  values: [Value],
  effort: Int,
  deepest: Int = deepest_term,
  may_hurry: Bool = false,
) -> List<Value> {
  claim (old games.forms.games).is_prefix_of(games.forms.games)
  claim if succeeds and can_add(old games, values) {
    add_up_to(games, result, worth(old games.forms.games, values))
  }

  needed = cancel_large_opposites(edit games, values)
  spec known = games.forms.games
  hurry_after = if may_hurry { games.order.comparisons + drop_limit(effort) } else { none }
  terms = add_in_turn(edit games, needed, Limits { effort, hurry_after, deepest })
  proof theory.chain(
    worth(games.forms.games, terms),
    worth(known, needed),
    worth(old games.forms.games, values),
  )
  terms
}

// A value that's no deeper than this is quick to add to its opposite.
const shallow = 3

fn cancel_large_opposites(edit games: Games, values: [Value]) -> List<Value> {
  claim (old games.forms.games).is_prefix_of(games.forms.games)
  claim if can_add(old games, values) {
    add_up_to(games, result, worth(old games.forms.games, values))
  }

  small = values.filter(value => games.forms.depth(value.form) <= shallow)
  large = values.filter(value => games.forms.depth(value.form) > shallow)
  rest = cancel_opposites(edit games, large)
  proof replaced_terms(old games.forms.games, games.forms.games, values, small, large, rest)
  small + rest
}

// Returns none if the addition takes more than about this many comparisons.
fn sum_within(edit games: Games, a: Value, b: Value, comparisons: Int) -> Value? {
  claim (old games.forms.games).is_prefix_of(games.forms.games)
  claim if succeeds and (old games).knows(a) and (old games).knows(b) {
    games.is_sound()
      and if result is some(both) {
        forms.stands_for(
          games.forms.games,
          both,
          theory.sum((old games).game(a), (old games).game(b)),
        )
      }
  }

  games.sum_by(a, b, games.order.comparisons + comparisons) catch TooSlow(_) { none }
}

// The limits on each addition of a total. Work is counted in comparisons.
data Limits {
  effort: Int,        // an addition that takes more work ends its term
  hurry_after: Int?,  // once this much has been done in all, only quick additions are finished
  deepest: Int,       // a term that's deeper is refused
}

// An addition that passes its effort is worth finishing, unless it takes more work than this.
fn drop_limit(effort: Int) -> Int { 10 * effort.clamp(100_000, 1 << 56) }

const drop_limit_in_a_hurry = 1000

// What came of adding a value to a term. If that's dropped, the value starts the next term.
type Addition = extends_term(Value) | ends_term(Value) | dropped

fn Limits.add(self, edit games: Games, term: Value, value: Value) -> Addition {
  claim (old games.forms.games).is_prefix_of(games.forms.games)
  claim if succeeds and (old games).knows(term) and (old games).knows(value) {
    games.is_sound()
      and if result is :extends_term(both) | :ends_term(both) {
        forms.stands_for(
          games.forms.games,
          both,
          theory.sum((old games).game(term), (old games).game(value)),
        )
      }
  }

  before = games.order.comparisons
  is_hurried = @hurry_after is some(deadline) and before > deadline
  allowed = if is_hurried { drop_limit_in_a_hurry } else { drop_limit(@effort) }
  found = sum_within(edit games, term, value, allowed)
  if games.forms.depth((found else value).form) > @deepest { fail DeepTotal {} }
  both = found else return :dropped

  // However slow a number was to find, it's quick to add to.
  is_slow = games.order.comparisons - before > @effort
  if is_slow and not both.is_number() { :ends_term(both) } else { :extends_term(both) }
}

fn add_in_turn(edit games: Games, values: [Value], limits: Limits) -> List<Value> {
  claim (old games.forms.games).is_prefix_of(games.forms.games)
  claim if succeeds and can_add(old games, values) {
    add_up_to(games, result, worth(old games.forms.games, values))
  }

  spec is_valid = can_add(games, values)
  var terms = List<Value>(), term = zero

  // In this order, numbers come first, games that may cancel are together, and the simple ones are
  // before those that were built from them.
  ordered = values.sorted_by(value => value.form)
  spec summands = as_games(games.forms.games, ordered)
  proof in_any_order(games.forms.games, ordered, values)
  proof number_game(games.forms, zero)
  proof no_terms()
  for done, value in ordered {
    invariant (old games.forms.games).is_prefix_of(games.forms.games)
    invariant if is_valid {
      add_up_to(games, terms + [term], theory.total(summands[..done]))
    }

    spec known = games.forms.games
    match limits.add(edit games, term, value) {
      :extends_term(both) => {
        proof if is_valid {
          added_to_last(known, games.forms.games, terms, term, both, summands, done)
        }

        term = both
      }
      :ends_term(both) => {
        proof if is_valid {
          added_to_last(known, games.forms.games, terms, term, both, summands, done)
          zero_term(games.forms, terms + [both])
        }

        terms.push(both)
        term = zero
      }
      :dropped => {
        proof if is_valid {
          own_term(known, games.forms.games, terms + [term], value, summands, done)
        }

        terms.push(term)
        term = value
      }
    }
  }

  // A number costs nothing to add, so it's never left as a term of its own.
  if term.is_number() and terms.pop() is some(last) {
    proof number_to_last(games.forms, terms, last, term)
    term = last.shifted(term.ceiling)
  }

  terms.push(term)
  terms
}

// Returns terms that add up to the total, less `removed` and plus `added`.
pub fn exchanged(
  edit games: Games,
  total: [Value],
  removed: Value,
  added: Value,
  effort: Int,
) -> List<Value> {
  claim (old games.forms.games).is_prefix_of(games.forms.games)
  claim if succeeds
      and can_add(old games, total)
      and (old games).knows(removed)
      and (old games).knows(added) {
    add_up_to(
      games,
      result,
      theory.sum(
        worth(old games.forms.games, total),
        theory.sum(theory.negative((old games).game(removed)), (old games).game(added)),
      ),
    )
  }

  spec known = games.forms.games
  var terms = copy total
  minus_removed = games.negative(removed)

  // Each term makes the search slower, but a large island is slow to subtract from its option, and
  // may cancel a term instead.
  can_cancel = total.size == 1 or total.any(term => term.form == removed.form)
  if not can_cancel
      and sum_within(edit games, minus_removed, added, drop_limit(effort)) is some(gain) {
    terms.push(gain)
  } else {
    terms.extend([minus_removed, added])
  }

  proof forms.still_known(known, games.forms.games, total)
  proof exchange(
    games.forms.games,
    total,
    terms,
    minus_removed,
    added,
    theory.negative(as_game(known, removed)),
  )
  terms
}

// Drops each two terms that are opposites apart from a number, which takes no comparisons. The
// terms that it returns have the same sum, and none is a number unless it's alone. Those with the
// most at stake come first, since that's where a winning move usually is.
pub fn cancel_opposites(edit games: Games, terms: [Value]) -> List<Value> {
  claim (old games.forms.games).is_prefix_of(games.forms.games)
  claim if can_add(old games, terms) {
    add_up_to(games, result, worth(old games.forms.games, terms))
  }

  claim result.size == 1
    or (result.size > 1 and every part in result { part.form != forms.number_form })

  spec (is_valid, summands) = (can_add(games, terms), as_games(games.forms.games, terms))
  proof no_terms()
  var parts = List<Value>(), shift = 0
  for done, term in terms {
    invariant (old games.forms.games).is_prefix_of(games.forms.games)
    invariant every part in parts { part.form != forms.number_form }
    invariant if is_valid {
      can_add(games, parts) and is_left_over(games.forms.games, parts, shift, summands[..done])
    }

    spec (known, earlier, earlier_shift) = (games.forms.games, parts, shift)
    opposite = games.negative(term)
    proof forms.still_known(known, games.forms.games, parts)
    if term.is_number() {
      proof number_game(games.forms, term)
      proof number_term(games.forms.games, parts, shift, summands, done, term.ceiling)
      shift += term.ceiling
    } else if parts.find_where(part => part.form == opposite.form) is some(at) {
      shift += parts.swap_remove(at).ceiling - opposite.ceiling
      prove is_permutation(earlier, parts + [earlier[at]])
      proof cancelled_term(
        games.forms.games,
        earlier,
        earlier_shift,
        summands,
        done,
        parts,
        earlier[at],
        opposite,
      )
    } else {
      proof kept_term(games.forms.games, parts, shift, summands, done, term)
      parts.push(term)
    }
  }

  proof number_game(games.forms, zero)
  proof theory.plus_zero(theory.number(0))
  spec bare = parts
  if parts.is_empty() { parts.push(zero) }
  prove if is_valid {
    worth(games.forms.games, parts) == worth(games.forms.games, bare)
  } by {
    one_term(games.forms.games, parts)
  }

  spec unshifted = parts
  parts[0] = parts[0].shifted(shift)
  proof shift_first(games.forms.games, unshifted, parts, shift)
  spec unsorted = parts
  parts.sort_by(part => (-part.spread(), part.form))
  proof in_any_order(games.forms.games, parts, unsorted)
  proof theory.chain(
    worth(games.forms.games, parts),
    worth(games.forms.games, unsorted),
    theory.total(summands),
  )
  parts
}
