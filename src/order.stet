// Compares games. One is at most another if Left would never be worse off for trading it for that.
part proofs/comparing

import ./forms { Forms, Value, are_known, game_at, as_game, is_known, options_of_value }
import ./memo
import ./theory { Game, at_most }

const initial_slots = 256

// A comparison's answer depends only on the two forms and the distance between the two values.
// `answer` is twice that distance, plus 1 if the first is at most the second.
data Slot { forms: u64 = 0, answer: Int = 0 }

// A cache of recent comparisons. A new one overwrites whatever was in its slot.
pub type Order { slots: List<Slot>, writes: Size, pub readonly comparisons: Size }

// Every answer in the cache is true of these games.
pub spec fn Order.is_sound(self, games: [Game]) -> Bool {
  opaque

  every slot in @slots { slot.forms == 0 or is_true(games, slot) }
}

spec fn is_true(games: [Game], slot: Slot) -> Bool {
  (a, b) = (Int(slot.forms >> 32), Int(slot.forms & 0xffff_ffff))
  a < games.size
    and b < games.size
    and ((slot.answer & 1) == 1) == at_most(games[a], theory.shifted(games[b], slot.answer >> 1))
}

spec fn Order.can_compare(self, forms: Forms, a: Value, b: Value) -> Bool {
  forms.is_sound()
    and @is_sound(forms.games)
    and is_known(forms.games, a)
    and is_known(forms.games, b)
}

pub fn Order.new() -> Order {
  claim result.is_sound([theory.number(0)])

  Order { slots: List.filled(initial_slots, Slot {}), writes: 0, comparisons: 0 }
}

// The bounds settle most comparisons, and all of those with a number.
pub inline fn Order.is_at_most(edit self, forms: Forms, a: Value, b: Value) -> Bool {
  claim if (old self).can_compare(forms, a, b) {
    @is_sound(forms.games) and result == at_most(as_game(forms.games, a), as_game(forms.games, b))
  }

  proof at_a_glance(forms, a, b)
  @comparisons += 1
  if (a.ceiling > b.ceiling) | (a.floor > b.floor) { return false }
  if (a.ceiling <= b.floor) | (a.form == b.form) { return true }
  @compare_options(forms, a, b)
}

fn Order.compare_options(edit self, forms: Forms, a: Value, b: Value) -> Bool {
  claim if (old self).can_compare(forms, a, b) and a.form != b.form {
    @is_sound(forms.games) and result == at_most(as_game(forms.games, a), as_game(forms.games, b))
  }

  distance = b.ceiling - a.ceiling
  proof by_distance(forms.games, a, b)
  proof by_options(forms, a, b)
  if forms.probes_of(a.form).exceeds(forms.probes_of(b.form), distance) { return false }
  if forms.cancelled(a, b) is some((lesser, greater)) {
    proof theory.trade_keeps_order(
      as_game(forms.games, a),
      as_game(forms.games, b),
      as_game(forms.games, lesser),
      as_game(forms.games, greater),
    )
    return @is_at_most(forms, lesser, greater)
  }

  pair = (u64(a.form) << 32) | b.form
  prove pair >> 32 == a.form and (pair & 0xffff_ffff) == b.form
  hash = memo.hash(memo.hash(pair) ^ u64.wrap(distance))
  slot = @slots[@slot_of(hash)]
  if slot.forms == pair and (slot.answer >> 1) == distance { return (slot.answer & 1) == 1 }

  // A move that refutes it is likelier to be in the game with more at stake.
  (lefts, rights) = (forms.left(a.form), forms.right(b.form))
  is_at_most = not if a.spread() >= b.spread() {
    @has_at_least(forms, lefts, a.ceiling, b) or @has_at_most(forms, rights, b.ceiling, a)
  } else {
    @has_at_most(forms, rights, b.ceiling, a) or @has_at_least(forms, lefts, a.ceiling, b)
  }

  @make_room()
  @slots[@slot_of(hash)] = Slot { forms: pair, answer: 2 * distance + Int(is_at_most) }
  is_at_most
}

// Says whether any of the options, once it's shifted, is at least the value.
pub inline fn Order.has_at_least(
  edit self,
  forms: Forms,
  options: [Value],
  shift: Int,
  value: Value,
) -> Bool {
  claim if (old self).can_compare(forms, value, value) and are_known(forms.games, options) {
    @is_sound(forms.games)
      and result == any option in options {
        at_most(as_game(forms.games, value), game_at(forms.games, option, shift))
      }
  }

  for option in options {
    if @is_at_most(forms, value, option.shifted(shift)) { return true }
  }

  false
}

pub inline fn Order.has_at_most(
  edit self,
  forms: Forms,
  options: [Value],
  shift: Int,
  value: Value,
) -> Bool {
  claim if (old self).can_compare(forms, value, value) and are_known(forms.games, options) {
    @is_sound(forms.games)
      and result == any option in options {
        at_most(game_at(forms.games, option, shift), as_game(forms.games, value))
      }
  }

  for option in options {
    if @is_at_most(forms, option.shifted(shift), value) { return true }
  }

  false
}

inline fn Order.slot_of(self, hash: u64) -> Int { Int(hash & u64(@slots.size - 1)) }

// The cache starts again at twice the size once it has been overwritten four times, since a
// small one is much quicker to reach. It has no ceiling, since comparing large sums takes
// exponential time in a cache that's too small for them.
inline fn Order.make_room(edit self) {
  @writes += 1
  if @writes > 4 * @slots.size {
    @slots = List.filled(2 * @slots.size, Slot {})
    @writes = 0
  }
}
