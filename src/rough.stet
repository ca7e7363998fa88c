// Leaves out the parts of values that are smaller than any number.
//
// Those can decide who wins a sum, but never change its stops, and they're most of what makes a sum
// slow to add up. A rough value is the simplest game that's infinitesimally close to the real one,
// which Calistrate called its reduced canonical form.
import ./forms { FormId, Value, zero }
import ./games { Games }
import ./sums { DeepTotal }
import ./tiles { Player }

// What it has found is stored by form, and measured from the value's left stop.
pub type Rough { known: Map<FormId, Value> }

pub fn Rough.new() -> Rough { Rough { known: Map() } }

pub fn Rough.value(edit self, edit games: Games, exact: Value) -> Value {
  stop = forms.number(exact.left_stop())
  if exact.left_stop() == exact.right_stop() { return stop }
  if @known.get(exact.form) is some(known) { return known.shifted(stop.ceiling) }

  var options = games.no_options()
  for player in Player.all {
    var kept = List<Value>()
    for i in 0..games.forms.options_of(exact.form, player).size {
      option = @value(edit games, games.forms.option(exact, player, i))
      keep(edit games, edit kept, exact, player, option)
    }

    for option in kept { games.offer(edit options, player, option) }
  }

  value = games.reduce(options)
  @known[exact.form] = value.shifted(-stop.ceiling)
  value
}

// Returns the rough value of the sum. It's quickest if the values are rough already.
pub fn Rough.total(
  edit self,
  edit games: Games,
  values: [Value],
  deepest: Int = sums.deepest_term,
) -> Value {
  var total = zero
  for value in values {
    both = games.sum(total, value)
    if games.forms.depth(both.form) > deepest { fail DeepTotal {} }
    total = @value(edit games, both)
  }

  total
}

// Adds one of a hot game's options to those that are kept. It drops the dominated ones and bypasses
// the reversible ones as `Games.reduce` does, but overlooks infinitesimals in each comparison.
fn keep(edit games: Games, edit kept: List<Value>, game: Value, player: Player, option: Value) {
  if kept.any(other => is_about_as_good(edit games, other, player, option)) { return }
  for i in 0..games.forms.options_of(option.form, player.opponent()).size {
    answer = games.forms.option(option, player.opponent(), i)
    if not is_about_as_good(edit games, game, player, answer) { continue }
    for k in 0..games.forms.options_of(answer.form, player).size {
      keep(edit games, edit kept, game, player, games.forms.option(answer, player, k))
    }

    return
  }

  kept.retain(other => not is_about_as_good(edit games, option, player, other))
  kept.push(option)
}

// Half a unit outweighs any infinitesimal, and is less than any difference between two stops.
fn is_about_as_good(edit games: Games, a: Value, player: Player, b: Value) -> Bool {
  (lesser, greater) = if player is :left { (b, a) } else { (a, b) }
  games.is_at_most(lesser, greater.shifted(1))
}
