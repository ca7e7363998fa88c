import scan
import ./bridge { game_of, values_of }
import ./dyadic { one }
import ./forms { number, zero }
import ./games { Games }
import ./plain_games { Plain }

const digits = ascii_set("0123456789")

fn read_count(edit input: scan.Scanner) -> Int { input.eat_word(digits).to_int() else 1 }

// Reads a number, or returns zero if there's none.
fn read_number(edit input: scan.Scanner) -> Value {
  sign = if input.eat_token("-") { -1 } else { 1 }
  numerator = input.eat_word(digits).to_int() else 0
  denominator = if input.eat_token("/") { read_count(edit input) } else { 1 }
  number(sign * numerator * (one / denominator))
}

fn read_options(
  edit input: scan.Scanner,
  edit games: Games,
  labels: Map<Int, Text>,
  end: Str,
) -> List<Value> {
  var options = List<Value>()
  while not input.eat_token(end) {
    options.push(read_value(edit input, edit games, labels))
    _ = input.eat_token(",")
  }

  options
}

// Works out what a text means by adding up its parts.
fn read_value(edit input: scan.Scanner, edit games: Games, labels: Map<Int, Text>) -> Value {
  if input.eat_token("\{") {
    left = read_options(edit input, edit games, labels, "|")
    right = read_options(edit input, edit games, labels, "}")
    return game_of(edit games, left, right)
  }

  if input.eat_token("G") {
    definition = labels.get(read_count(edit input)) else panic("a label has no definition")
    _ = input.eat_token("+")
    labeled = meaning(edit games, definition, labels)
    return games.sum(labeled, read_number(edit input))
  }

  var value = read_number(edit input), nimbers: List<Value> = [zero]
  up = game_of(edit games, [zero], [game_of(edit games, [zero], [zero])])
  for (symbol, part) in [("^", up), ("v", games.negative(up))] {
    if input.eat_token(symbol) {
      for _ in 0..read_count(edit input) { value = games.sum(value, part) }
    }
  }

  if input.eat_token("*") {
    for _ in 0..read_count(edit input) { nimbers.push(game_of(edit games, nimbers, nimbers)) }
  }

  games.sum(value, nimbers[nimbers.size - 1])
}

fn meaning(edit games: Games, text: Str, labels: Map<Int, Text> = Map()) -> Value {
  var input = scan.new(text)
  read_value(edit input, edit games, labels)
}

// Returns the value's text, and then the definitions of its labels.
fn written(games: Games, value: Value, width: Size) -> List<Text> {
  var writer = Writer.new(games.forms, width)
  var lines: List<Text> = [writer.text(value)]
  while writer.next_definition() is some(line) { lines.push(line) }
  lines
}

fn simplified(text: Str, width: Size = 80) -> Text {
  var games = Games.new()
  value = meaning(edit games, text)
  written(games, value, width).join("; ")
}

test "well-known games go by their names" {
  expect simplified(`{|}`) == "0" and simplified(`{-1|-1/2}`) == "-3/4"
  expect simplified(`{0|0}`) == "*" and simplified(`{0,*|0,*}`) == "*2"
  expect simplified(`{0|*}`) == "^" and simplified(`{0|0,*}`) == "v*"
  expect simplified(`{0|^}`) == "^2*" and simplified(`{1/2|1/2}`) == "1/2*"
  expect simplified(`{^|v}`) == "*"
  expect simplified(`{0,-1,2|{0|-1}}`) == `{2|{0|-1}}`
}

test "every sum of a number, ups and a nimber has a name" {
  text = "{each("1", "-3/4")}{each("", "^", "v", "^2", "v3")}{each("", "*", "*2", "*3", "*6")}"
  expect simplified(text) == text
}

test "a long value is given a label, which is shared with others of its form" {
  expect simplified(`{{9|{7|6}}|{-1|{-3|-4}}}`, 8) == `G1; G1 = {G2|G2-10}; G2 = {9|{7|6}}`
}

test "a number never gets a label, however little room there is" {
  expect simplified("-11/4", 4) == "-11/4"
  expect simplified(`{1|-11/4}`, 4) == `G1; G1 = {1|-11/4}`
}

test "a value's text, read back, is that value" (seed: u64) {
  var games = Games.new()
  for value in values_of(edit games, Plain.random(seed, 20)) {
    for width in [4, 12, 500] {
      lines = written(games, value, width)
      var labels = Map<Int, Text>()
      for label in 1..lines.size { labels[label] = lines[label].trim_prefix("G{label} = ") }
      expect meaning(edit games, lines[0], labels) == value
    }
  }
}
