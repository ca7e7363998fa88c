// Exact fractions with a power of two below the line, in fixed point.

pub const fraction_bits = 40
pub const one = 1 << fraction_bits

// A game is never worth more than the number of moves in it, so this bounds the size of a board.
pub const max_whole = 1_000_000
pub const max_units = max_whole * one

// A number, as a count of the smallest fraction, which is 1 / one.
pub type Dyadic = Int where -max_units <= it <= max_units

pub data Fraction { numerator: Int, denominator: Int }

pub fn lowest_terms(number: Dyadic) -> Fraction {
  // The fraction is exactly the number, and can't be reduced.
  claim result.numerator * one == number * result.denominator
  claim result.denominator.is_power_of_two()
  claim result.denominator == 1 or result.numerator % 2 != 0

  var numerator: Int = number, denominator = one
  while denominator > 1 and numerator % 2 == 0 {
    invariant numerator * one == number * denominator
    invariant denominator.is_power_of_two()

    numerator /= 2
    denominator /= 2
  }

  Fraction { numerator, denominator }
}

pub fn text(number: Dyadic) -> Text {
  Fraction { numerator, denominator } = lowest_terms(number)
  if denominator == 1 { "{numerator}" } else { "{numerator}/{denominator}" }
}

// Whole numbers come first, starting with those nearest to zero, and then the smaller denominators.
pub spec fn is_simpler(a: Dyadic, b: Dyadic) -> Bool {
  if b % one == 0 {
    a % one == 0 and a.abs() < b.abs()
  } else {
    a % one == 0 or u64(a.abs()).trailing_zeros() > u64(b.abs()).trailing_zeros()
  }
}

// Returns the simplest number from low to high, including both. That's the whole number nearest to
// zero if there is one, and otherwise the one with the smallest denominator.
pub fn simplest(low: Dyadic, high: Dyadic) -> Dyadic {
  require low <= high
  claim low <= result <= high
  claim every other: Dyadic {
    if low <= other <= high and other != result { is_simpler(result, other) }
  }

  if low > 0 { return simplest_positive(low, high) }
  if high < 0 { return -simplest_positive(-high, -low) }
  0
}

fn simplest_positive(low: Dyadic, high: Dyadic) -> Dyadic {
  require 0 < low <= high
  claim low <= result <= high
  claim every other: Dyadic {
    if low <= other <= high and other != result { is_simpler(result, other) }
  }

  whole = low.round_up(one)
  if whole <= high { whole } else { Int(roundest(u64(low), u64(high))) }
}

// Returns the number from low to high that ends with the most zero bits.
fn roundest(low: u64, high: u64) -> u64 {
  require 0 < low <= high
  claim low <= result <= high by bits
  claim every other: u64 {
    if low <= other <= high and other != result { result.trailing_zeros() > other.trailing_zeros() }
  } by {
    has_most_zeros(low, high, other)
  }

  // Keep the bits of high down to the first in which it differs from the number below the range.
  dropped = (((low - 1) ^ high) >> 1).bit_width()
  (high >> dropped) << dropped
}

proof fn has_most_zeros(low: u64, high: u64, other: u64) {
  spec width = (((low - 1) ^ high) >> 1).bit_width()

  require 0 < low <= high

  claim if low <= other <= high and other != (high >> width) << width {
    other.trailing_zeros() < width <= u64((high >> width) << width).trailing_zeros()
  }

  dropped = (((low - 1) ^ high) >> 1).bit_width()
  prove dropped < 64 and (high >> dropped) == ((low - 1) >> dropped) + 1 by bits
  in_one_block(low - 1, high, other, dropped)
}

proof fn in_one_block(below: u64, high: u64, other: u64, dropped: Int) {
  require 0 <= dropped < 64, (high >> dropped) == (below >> dropped) + 1
  claim if below < other <= high and other != (high >> dropped) << dropped {
    other.trailing_zeros() < dropped <= u64((high >> dropped) << dropped).trailing_zeros()
  }

  prove if below < other <= high { below >> dropped <= other >> dropped <= high >> dropped }
}
