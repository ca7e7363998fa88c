// Stops, means and temperatures of the textbook's canonical forms, straight from their definitions.
// It tries every tax in small steps, and shares nothing with the real code.
import ./textbook { Textbook }

// Every number here is a count of these steps to a move.
pub const steps = 1024

// The stops at each tax, from 0 up to the first at which they meet.
data Cooled { left: List<Int>, right: List<Int> }

pub type Cooling {
  numbers: Map<Int, Int?> = Map(),
  stops: Map<(Int, Bool), Int> = Map(),
  cooled: Map<Int, Cooled> = Map(),
}

pub fn Cooling.new() -> Cooling { Cooling {} }

// A canonical form is a number if its options are, and Left's is less than Right's.
fn Cooling.number(edit self, book: Textbook, game: Int) -> Int? {
  if @numbers.get(game) is some(known) { return known }
  left = book.options(game, true).map(option => @number(book, option))
  right = book.options(game, false).map(option => @number(book, option))
  number: Int? = match (left, right) {
    ([], []) => 0
    ([some(below)], []) => below + steps
    ([], [some(above)]) => above - steps
    ([some(below)], [some(above)]) if below < above => half(below + above)
    else => none
  }

  @numbers[game] = number
  number
}

fn half(amount: Int) -> Int {
  if amount % 2 != 0 { panic("the model's steps are too coarse for this game") }
  amount / 2
}

// The number that play comes to if this player starts.
pub fn Cooling.stop(edit self, book: Textbook, game: Int, is_left: Bool) -> Int {
  if @number(book, game) is some(number) { return number }
  if @stops.get((game, is_left)) is some(known) { return known }
  stops = book.options(game, is_left).map(option => @stop(book, option, not is_left))
  best = (if is_left { stops.max() } else { stops.min() }) else panic("only a number lacks a move")
  @stops[(game, is_left)] = best
  best
}

pub fn Cooling.mean(edit self, book: Textbook, game: Int) -> Int {
  @stop_at(book, game, true, Int.max_value())
}

pub fn Cooling.temperature(edit self, book: Textbook, game: Int) -> Int? {
  if @number(book, game) is not none { return none }
  @cool(book, game)
  @cooled_of(game).left.size - 1
}

fn Cooling.cooled_of(self, game: Int) -> read Cooled {
  @cooled.get(game) else panic("the game has been cooled")
}

// Cooling leaves numbers alone, and a game stays where its stops first meet.
fn Cooling.stop_at(edit self, book: Textbook, game: Int, is_left: Bool, tax: Int) -> Int {
  if @number(book, game) is some(number) { return number }
  @cool(book, game)
  cooled = @cooled_of(game)
  at = min(tax, cooled.left.size - 1)
  if is_left { cooled.left[at] } else { cooled.right[at] }
}

fn Cooling.cool(edit self, book: Textbook, game: Int) {
  if @cooled.has(game) { return }
  (lefts, rights) = (book.options(game, true), book.options(game, false))
  var cooled = Cooled { left: [], right: [] }
  loop {
    tax = cooled.left.size
    var left = Int.min_value(), right = Int.max_value()
    for option in lefts { left = max(left, @stop_at(book, option, false, tax) - tax) }
    for option in rights { right = min(right, @stop_at(book, option, true, tax) + tax) }
    if left < right { panic("the model's steps are too coarse for this game") }
    cooled.left.push(left)
    cooled.right.push(right)
    if left == right { break }
  }

  @cooled[game] = cooled
}
