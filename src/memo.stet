// A hash table for small keys and values, with open addressing. Each value is stored beside its
// key, so most lookups touch one cache line, and that line can be fetched ahead of time.

const initial_slots = 16

// A vacant key marks an empty slot, so it can't be stored.
pub trait Hashed {
  hash(self) -> u64
  is_vacant(self) -> Bool
}

pub u64 is Hashed {
  fn hash(self) -> u64 { hash(self) }
  fn is_vacant(self) -> Bool { self == 0 }
}

data Slot<K: Plain, V: Plain> { key: K, value: V }

// The number of slots is a power of two, and a quarter of them or more are empty.
pub type Memo<K: Plain + Equal + Hashed, V: Plain> {
  slots: List<Slot<K, V>>,
  empty: Slot<K, V>,
  pub readonly size: Size,
} where slots.size > 0
  claim @slots.size.is_power_of_two() and @empty.key.is_vacant()
  claim is_reachable(@slots)

// The value that's stored for a key, wherever it is.
pub spec fn Memo.stored(self, key: K) -> V? { stored_in(@slots, key) }

spec fn stored_in<K: Plain + Equal + Hashed, V: Plain>(slots: [Slot<K, V>], key: K) -> V? {
  if key.is_vacant() { return none }
  at = try slots.find_where(slot => slot.key == key)
  slots[at].value
}

// A search for the key goes past every slot from its home up to `end`, wrapping around.
spec fn leads_to<K: Plain + Equal + Hashed, V: Plain>(
  slots: [Slot<K, V>],
  key: K,
  end: Int,
) -> Bool {
  require 0 < slots.size <= 1 << 48

  start = home(slots, key)
  every at in 0..slots.size {
    if (start <= at < end) or (end < start and (at >= start or at < end)) {
      slots[at].key != key and not slots[at].key.is_vacant()
    }
  }
}

spec fn is_reachable<K: Plain + Equal + Hashed, V: Plain>(slots: [Slot<K, V>]) -> Bool {
  0 < slots.size <= 1 << 48 and every at in 0..slots.size {
    slots[at].key.is_vacant() or leads_to(slots, slots[at].key, at)
  }
}

// Empty slots hold `filler`.
pub fn Memo.new<K: Plain + Equal + Hashed, V: Plain>(vacant: K, filler: V) -> Memo<K, V> {
  require vacant.is_vacant()
  claim every key: K { result.stored(key) is none }

  empty = Slot { key: vacant, value: filler }
  Memo { slots: List.filled(initial_slots, empty), empty, size: 0 }
}

// Mixes a key so that each of its bits affects all of the result.
pub inline fn hash(key: u64) -> u64 {
  golden = u64(0x9e37_79b9_7f4a_7c15)
  (key *% golden) ^ key.mul_high(golden)
}

pub inline fn Memo.get(self, key: K) -> V? {
  claim result == @stored(key)

  slot = @slots[search(@slots, key)]
  if slot.key.is_vacant() { none } else { slot.value }
}

// Starts loading the memory that `get` will need for this key.
pub inline fn Memo.prefetch(self, key: K) { @slots.prefetch(home(@slots, key)) }

// A new key starts with the filler.
pub inline fn Memo.get_or_insert(edit self, key: K) -> edit V {
  require not key.is_vacant()

  if 4 * @size >= 3 * @slots.size { @grow() }
  edit slot = @slots[search(@slots, key)]
  @size += Int(slot.key.is_vacant())
  slot.key = key
  slot.value
}

pub fn Memo.put(edit self, key: K, value: V) {
  require not key.is_vacant()
  claim @stored(key) == value
  claim every other: K { other == key or @stored(other) == (old self).stored(other) }

  @get_or_insert(key) = value
}

fn Memo.grow(edit self) {
  claim every key: K { @stored(key) == (old self).stored(key) }

  var larger = List.filled(2 * @slots.size, @empty)
  for done, slot in @slots {
    invariant larger.size == 2 * @slots.size and is_reachable(larger)
    invariant every key: K { stored_in(larger, key) == stored_in(@slots[..done], key) }

    if not slot.key.is_vacant() { larger[search(larger, slot.key)] = slot }
  }

  @slots = larger
}

// Returns the slot that has the key, or else the empty one where it would go.
inline fn search<K: Plain + Equal + Hashed, V: Plain>(slots: [Slot<K, V>], key: K) -> Int {
  proved require slots.size.is_power_of_two()
  claim 0 <= result < slots.size and leads_to(slots, key, result)
  claim slots[result].key == key or slots[result].key.is_vacant()

  var at = home(slots, key)
  while slots[at].key != key and not slots[at].key.is_vacant() {
    invariant 0 <= at < slots.size and leads_to(slots, key, at)

    at = (at + 1) & (slots.size - 1)
  }

  at
}

inline fn home<K: Plain + Hashed, V: Plain>(slots: [Slot<K, V>], key: K) -> Int {
  Int(key.hash() & u64(slots.size - 1))
}
