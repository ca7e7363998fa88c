// Adds up many values, and finds out who wins their sum.
//
// The canonical form of a sum grows exponentially with the number of unsettled games in it, and
// soon takes far longer to find than the winner does. So a sum is a list of terms, which is usually
// just one, and a search settles what their bounds don't.
import ./forms { FormId, Value, zero }
import ./games { Games }

// Returns terms with the same sum as the values. It keeps adding to one term until an addition
// takes more than `effort` comparisons, and then starts another.
pub fn add_up(edit games: Games, values: [Value], effort: Int) -> List<Value> {
  var terms = List<Value>(), term = zero, is_full = false

  // In this order, numbers come first, games that may cancel are together, and the simple ones are
  // before those that were built from them.
  for value in values.sorted_by(value => value.form) {
    if is_full { terms.push(replace(edit term, zero)) }
    before = games.order.comparisons
    term = games.sum(term, value)
    is_full = games.order.comparisons - before > effort
  }

  terms.push(term)
  terms
}

// Returns terms that add up to the total, less `removed` and plus `added`.
pub fn exchanged(edit games: Games, total: [Value], removed: Value, added: Value) -> List<Value> {
  var terms = copy total
  minus_removed = games.negative(removed)
  if total.size == 1 {
    // This may be one large island, which is slow to subtract from its option, but cancels the
    // total.
    terms.extend([minus_removed, added])
  } else {
    // Here the search is the slow part, and each term makes it slower.
    terms.push(games.sum(minus_removed, added))
  }

  terms
}

// Returns a number that's at most the total less `removed`, and one that's at least that.
pub fn bounds_without(total: [Value], removed: Value) -> (Value, Value) {
  floor = total.sum(term => term.floor) - removed.ceiling
  ceiling = total.sum(term => term.ceiling) - removed.floor
  step = forms.whole_move / 16
  (zero.shifted(floor.floor_div(step) * step), zero.shifted(ceiling.ceil_div(step) * step))
}

// It remembers its answers by the terms' forms and the sum of their ceilings.
pub type Search { known: Map<(List<FormId>, Int), Bool> }

pub fn Search.new() -> Search { Search { known: Map() } }

// Says whether Left wins the sum if Right moves first.
pub fn Search.is_at_least_zero(edit self, edit games: Games, terms: [Value]) -> Bool {
  var floor = 0, ceiling = 0, widest = 0
  for term in terms {
    floor += term.floor
    ceiling += term.ceiling
    widest = max(widest, term.spread())
  }

  // Right can play for the floor of any one term, and hold Left to the ceilings of the others.
  if floor >= 0 { return true }
  if ceiling - widest < 0 { return false }

  parts = simplified(edit games, terms)
  match parts {
    [only] => return games.is_at_most(zero, only)
    [first, second] => return games.is_at_most(games.negative(first), second)
    else => {}
  }

  key = (parts.map(part => part.form), parts.sum(part => part.ceiling))
  if @known.get(key) is some(answer) { return answer }
  answer = not @has_win_for_right(edit games, parts)
  @known[key] = answer
  answer
}

// Says whether Right wins the sum if Left moves first.
pub fn Search.is_at_most_zero(edit self, edit games: Games, terms: [Value]) -> Bool {
  negatives = terms.map(term => games.negative(term))
  @is_at_least_zero(edit games, negatives)
}

fn Search.has_win_for_right(edit self, edit games: Games, parts: [Value]) -> Bool {
  var after = copy parts
  for at, part in parts {
    for i in 0..games.forms.right(part.form).size {
      after[at] = games.forms.right_option(part, i)
      if @is_at_most_zero(edit games, after) { return true }
    }

    after[at] = part
  }

  false
}

// Returns terms with the same sum, in which no two cancel and none is a number, unless it's alone.
// Those with the most at stake come first, since that's where a winning move usually is.
fn simplified(edit games: Games, terms: [Value]) -> List<Value> {
  var parts = List<Value>(), shift = 0
  for term in terms {
    opposite = games.negative(term)
    if term.is_number() {
      shift += term.ceiling
    } else if parts.find_where(part => part.form == opposite.form) is some(at) {
      shift += parts.swap_remove(at).ceiling - opposite.ceiling
    } else {
      parts.push(term)
    }
  }

  if parts.is_empty() { parts.push(zero) }
  parts[0] = parts[0].shifted(shift)
  parts.sort_by(part => (-part.spread(), part.form))
  parts
}
