// A hash table from nonzero u64s to small values, with open addressing. Each value is stored beside
// its key, so most lookups touch one cache line, and that line can be fetched ahead of time.

const no_key: u64 = 0
const initial_slots = 16

data Slot<V: Plain> { key: u64, value: V }

// The number of slots is a power of two, and a quarter of them or more are empty.
pub type Memo<V: Plain> { slots: List<Slot<V>>, pub readonly size: Size } where slots.size > 0

// Empty slots hold `filler`, which is never returned.
pub fn Memo.new<V: Plain>(filler: V) -> Memo<V> {
  Memo { slots: List.filled(initial_slots, Slot { key: no_key, value: filler }), size: 0 }
}

// Mixes a key so that each of its bits affects all of the result.
pub inline fn hash(key: u64) -> u64 {
  golden = u64(0x9e37_79b9_7f4a_7c15)
  (key *% golden) ^ key.mul_high(golden)
}

pub inline fn Memo.get<V: Plain>(self, key: u64) -> V? {
  slot = @slots[search(@slots, key)]
  if slot.key == no_key { none } else { slot.value }
}

// Starts loading the memory that `get` will need for this key.
pub inline fn Memo.prefetch<V: Plain>(self, key: u64) { @slots.prefetch(home(@slots, key)) }

pub fn Memo.put<V: Plain>(edit self, key: u64, value: V) {
  require key != no_key

  at = search(@slots, key)
  if @slots[at].key == no_key { @size += 1 }
  @slots[at] = Slot { key, value }
  if 4 * @size > 3 * @slots.size { @slots = doubled(@slots, value) }
}

fn doubled<V: Plain>(slots: [Slot<V>], filler: V) -> List<Slot<V>> {
  var larger = List.filled(2 * slots.size, Slot { key: no_key, value: filler })
  for slot in slots {
    if slot.key != no_key { larger[search(larger, slot.key)] = slot }
  }

  larger
}

// Returns the slot that has the key, or else the empty one where it would go.
inline fn search<V: Plain>(slots: [Slot<V>], key: u64) -> Int {
  var at = home(slots, key)
  while slots[at].key != key and slots[at].key != no_key { at = (at + 1) & (slots.size - 1) }
  at
}

inline fn home<V: Plain>(slots: [Slot<V>], key: u64) -> Int { Int(hash(key) & u64(slots.size - 1)) }
