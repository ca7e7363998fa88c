import ./dyadic { max_units }

test "a fraction becomes a decimal, and what's around it stays" {
  expect ["1/2", "-51/8", "17/16", "-1/2^", "G1+3/4", "G12-21/2", "201/2v2*10"].map(rewrite)
    == ["0.5", "-6.375", "1.0625", "-0.5^", "G1+0.75", "G12-10.5", "100.5v2*10"]
  expect rewrite(`G1 = {1/4,{9/4|1/4}|-5/2*}`) == `G1 = {0.25,{2.25|0.25}|-2.5*}`
}

test "whole numbers, nimbers and ups stay as they are" {
  line = each("", "0", "-100", "*2", "^2", "10^20*30", "G10+20", "  1 . #", "Right has no move.")
  expect rewrite(line) == line
}

test "a number that needs more than four digits after the point stays a fraction" {
  expect rewrite(`{1/16|-1/32}`) == `{0.0625|-1/32}`
  expect rewrite("mean -19/64 and temperature 3/2") == "mean -19/64 and temperature 1.5"
}

test "the largest and the finest numbers are exact" {
  expect rewrite(dyadic.text(one / 16 - max_units)) == "-999999.9375"
  fraction = dyadic.text(each(1, -1, max_units - 1, 1 - max_units))
  expect rewrite(fraction) == fraction
}

// Long division, which goes on until nothing is left over.
fn plain_text(number: Dyadic) -> Text {
  var places = "", left_over = number.abs() % one
  while left_over != 0 {
    places.add("{left_over * 10 / one}")
    left_over = left_over * 10 % one
  }

  if places.size == 0 or places.size > 4 { return dyadic.text(number) }
  "{if number < 0 { "-" } else { "" }}{number.abs() / one}.{places}"
}

type Whole = Int where -1_000_000 <= it < 1_000_000

test "a decimal has the digits that long division gives" (whole: Whole) {
  for part in 0..128 {
    number = whole * one + part * (one / 128)
    expect rewrite(dyadic.text(number)) == plain_text(number)
  }
}
