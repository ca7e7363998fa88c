// Compares games. One is at most another if Left would never be worse off for trading it for that.
import ./forms { Forms, Value }
import ./memo

const initial_slots = 256

// A comparison's answer depends only on the two forms and the distance between the two values.
// `answer` is twice that distance, plus 1 if the first is at most the second.
data Slot { forms: u64 = 0, answer: Int = 0 }

// A cache of recent comparisons. A new one overwrites whatever was in its slot.
pub type Order { slots: List<Slot>, writes: Size, pub readonly comparisons: Size }

pub fn Order.new() -> Order {
  Order { slots: List.filled(initial_slots, Slot {}), writes: 0, comparisons: 0 }
}

// The bounds settle most comparisons, and all of those with a number.
pub inline fn Order.is_at_most(edit self, forms: Forms, a: Value, b: Value) -> Bool {
  @comparisons += 1
  if (a.ceiling > b.ceiling) | (a.floor > b.floor) { return false }
  if (a.ceiling <= b.floor) | (a.form == b.form) { return true }
  @compare_options(forms, a, b)
}

fn Order.compare_options(edit self, forms: Forms, a: Value, b: Value) -> Bool {
  distance = b.ceiling - a.ceiling
  if forms.probes_of(a.form).exceeds(forms.probes_of(b.form), distance) { return false }
  if forms.cancelled(a, b) is some((lesser, greater)) { return @is_at_most(forms, lesser, greater) }

  pair = (u64(a.form) << 32) | b.form
  hash = memo.hash(memo.hash(pair) ^ u64.wrap(distance))
  slot = @slots[@slot_of(hash)]
  if slot.forms == pair and (slot.answer >> 1) == distance { return (slot.answer & 1) == 1 }

  // A move that refutes it is likelier to be in the game with more at stake.
  (lefts, rights) = (forms.left(a.form), forms.right(b.form))
  is_at_most = not if a.spread() >= b.spread() {
    @has_at_least(forms, lefts, a.ceiling, b) or @has_at_most(forms, rights, b.ceiling, a)
  } else {
    @has_at_most(forms, rights, b.ceiling, a) or @has_at_least(forms, lefts, a.ceiling, b)
  }

  @make_room()
  @slots[@slot_of(hash)] = Slot { forms: pair, answer: 2 * distance + Int(is_at_most) }
  is_at_most
}

// Says whether any of the options, once it's shifted, is at least the value.
pub inline fn Order.has_at_least(
  edit self,
  forms: Forms,
  options: [Value],
  shift: Int,
  value: Value,
) -> Bool {
  for option in options {
    if @is_at_most(forms, value, option.shifted(shift)) { return true }
  }

  false
}

pub inline fn Order.has_at_most(
  edit self,
  forms: Forms,
  options: [Value],
  shift: Int,
  value: Value,
) -> Bool {
  for option in options {
    if @is_at_most(forms, option.shifted(shift), value) { return true }
  }

  false
}

inline fn Order.slot_of(self, hash: u64) -> Int { Int(hash & u64(@slots.size - 1)) }

// The cache starts again at twice the size once it has been overwritten four times, since a
// small one is much quicker to reach. It has no ceiling, since comparing large sums takes
// exponential time in a cache that's too small for them.
inline fn Order.make_room(edit self) {
  @writes += 1
  if @writes > 4 * @slots.size {
    @slots = List.filled(2 * @slots.size, Slot {})
    @writes = 0
  }
}
