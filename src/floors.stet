// What searches have found out about the floors of unsolved islands, alone or beside other games.
import ./forms { FormId }
import ./memo { Hashed, Memo }
import ./moves { Moves, no_moves }
import ./tiles { Player }

// A floor is from `least` to `most`, in half units and as its player counts them.
pub data Range { least: Int, most: Int }

// An island beside the two games that have these forms and a ceiling of zero.
pub data Key<n> { island: Moves<n>, forms: u64 }

pub inline fn Key.of<n>(island: Moves<n>, first: FormId, second: FormId) -> Key<n> {
  Key { island, forms: (u64(max(first, second)) << 32) | min(first, second) }
}

Key<n> is Hashed {
  fn hash(self) -> u64 { memo.hash(@island.hash() ^ @forms) }
  fn is_vacant(self) -> Bool { @island.is_empty() }
}

const far = 1 << 60
const unknown = Range { least: -far, most: far }

pub type Floors<n> { ranges: Memo<Key<n>, [Range; 2]> }

pub fn Floors.new<n>() -> Floors<n> {
  Floors { ranges: Memo.new(Key { island: no_moves<n>(), forms: 0 }, [unknown; 2]) }
}

// Returns the player's range, and then their opponent's.
pub inline fn Floors.get<n>(self, key: Key<n>, player: Player) -> (Range, Range)? {
  ranges = try @ranges.get(key)
  (ranges[Int(player)], ranges[Int(player.opponent())])
}

pub inline fn Floors.raise<n>(edit self, key: Key<n>, player: Player, least: Int) {
  @ranges.get_or_insert(key)[Int(player)].least = least
}

pub inline fn Floors.lower<n>(edit self, key: Key<n>, player: Player, most: Int) {
  @ranges.get_or_insert(key)[Int(player)].most = most
}
