// What searches have found out about the floors of unsolved islands, alone or beside other games.
import ./forms { FormId, number_form }
import ./memo { Hashed, Memo }
import ./moves { Moves, no_moves }
import ./tiles { Player }

// A lower bound in 32 bits. Nearly every bound is within a few half units of a fraction with a
// small denominator, and those are kept exactly. Any other is rounded down, so it's still a bound.
type Code = i32

const dropped_bits = 23
const unknown: Code = i32.min_value()

// Below any floor.
const far = 1 << 60

inline fn encoded(bound: Int) -> Code {
  claim decoded(result) <= max(bound, -far)
  claim if bound.abs() < 1 << 50 and (bound + 4).floor_mod(1 << dropped_bits) < 8 {
    decoded(result) == bound
  }

  coarse = (bound + 4) >> dropped_bits
  fine = min((bound + 4) & ((1 << dropped_bits) - 1), 7)
  i32((8 * coarse + fine).clamp(unknown, i32.max_value()))
}

inline fn decoded(code: Code) -> Int {
  if code == unknown { -far } else { (Int(code) >> 3) * (1 << dropped_bits) + (Int(code) & 7) - 4 }
}

// Bounds on each player's floor, in half units and as that player counts them.
pub type Ranges { leasts: [Code; 2] = [unknown; 2], negated_mosts: [Code; 2] = [unknown; 2] }

pub inline fn Ranges.least(self, player: Player) -> Int { decoded(@leasts[Int(player)]) }

pub inline fn Ranges.most(self, player: Player) -> Int { -decoded(@negated_mosts[Int(player)]) }

pub inline fn Ranges.raise(edit self, player: Player, least: Int) {
  // Nothing is forgotten, and nothing is remembered that wasn't found.
  claim (old self).least(player) <= @least(player) <= max((old self).least(player), least)
  claim @least(player) >= decoded(encoded(least))
  claim @least(player.opponent()) == (old self).least(player.opponent())
  claim every side: Player { @most(side) == (old self).most(side) }

  @leasts[Int(player)] = max(@leasts[Int(player)], encoded(least))
}

pub inline fn Ranges.lower(edit self, player: Player, most: Int) {
  claim min((old self).most(player), most) <= @most(player) <= (old self).most(player)
  claim @most(player) <= -decoded(encoded(-most))
  claim @most(player.opponent()) == (old self).most(player.opponent())
  claim every side: Player { @least(side) == (old self).least(side) }

  @negated_mosts[Int(player)] = max(@negated_mosts[Int(player)], encoded(-most))
}

// How often an island has been searched, and a move that can be struck out of it.
pub data History { visits: u32 = 0, idle_link: u8? = none }

data Record { ranges: Ranges = Ranges {}, history: History = History {} }

// An island beside the two games that have these forms and a ceiling of zero.
data Key<n> { island: Moves<n>, forms: u64 }

inline fn Key.of<n>(island: Moves<n>, first: FormId, second: FormId) -> Key<n> {
  Key { island, forms: (u64(max(first, second)) << 32) | min(first, second) }
}

Key<n> is Hashed {
  fn hash(self) -> u64 { memo.hash(@island.hash() ^ @forms) }
  fn is_vacant(self) -> Bool { @island.is_empty() }
}

pub type Floors<n> { records: Memo<Moves<n>, Record>, sums: Memo<Key<n>, Ranges> }

pub fn Floors.new<n>() -> Floors<n> {
  Floors {
    records: Memo.new(no_moves<n>(), Record {}),
    sums: Memo.new(Key { island: no_moves<n>(), forms: 0 }, Ranges {}),
  }
}

// Counts one more search of the island.
pub inline fn Floors.visit<n>(edit self, island: Moves<n>) -> History {
  edit history = @records.get_or_insert(island).history
  history.visits += 1
  history
}

pub fn Floors.note_idle_link<n>(edit self, island: Moves<n>, move: u8) {
  @records.get_or_insert(island).history.idle_link = move
}

// Returns none if the island has never been searched, even beside other games.
pub inline fn Floors.alone<n>(self, island: Moves<n>) -> Ranges? { @records.get(island)?.ranges }

// At least one of the two forms isn't a number's.
pub inline fn Floors.beside<n>(self, island: Moves<n>, first: FormId, second: FormId) -> Ranges? {
  @sums.get(Key.of(island, first, second))
}

pub inline fn Floors.ranges<n>(
  edit self,
  island: Moves<n>,
  first: FormId,
  second: FormId,
) -> edit Ranges {
  if first == number_form and second == number_form { return @records.get_or_insert(island).ranges }
  @sums.get_or_insert(Key.of(island, first, second))
}
