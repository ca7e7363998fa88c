const eighth = one / 8

test "a number is written in lowest terms" {
  expect text(0) == "0" and text(3 * one) == "3" and text(-max_units) == "-1000000"
  expect text(6 * eighth) == "3/4" and text(-12 * eighth) == "-3/2"
  expect text(1) == "1/1099511627776"
}

test "the simplest number is the whole one that's nearest to zero" {
  expect simplest(-3 * one, eighth) == 0
  expect simplest(eighth, 5 * one) == one
  expect simplest(-max_units, -2 * one) == -2 * one
}

test "if no whole number fits, the simplest is the one with the smallest denominator" {
  expect simplest(eighth, 7 * eighth) == 4 * eighth
  expect simplest(9 * eighth, 11 * eighth) == 10 * eighth
  expect simplest(-7 * eighth, -6 * eighth) == -6 * eighth
  expect simplest(1, 1) == 1
}

// Conway's way: count away from zero until the range is passed, and then halve the step each time.
fn plain_simplest(low: Int, high: Int) -> Int {
  var number = 0
  while number < low { number += one }
  while number > high { number -= one }
  var step = one
  while not low <= number <= high {
    step /= 2
    number += if number < low { step } else { -step }
  }

  number
}

type Scale = Int where 0 <= it <= 32

test "the simplest number is the one that's born first" (start: i16, length: u8, scale: Scale) {
  low = Int(start) * (1 << scale)
  high = low + Int(length) * (1 << scale)
  expect simplest(low, high) == plain_simplest(low, high)
}
