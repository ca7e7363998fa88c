// Puts an analysis into words.
import ./analysis { Analysis, Finding }
import ./dyadic
import ./forms { Forms, Value }
import ./grid { Island }
import ./notation { Writer }
import ./ranking { Ranking }
import ./thermographs { Heat }
import ./tiles { Player, Square }

// A value that's longer than this is given a label.
const value_width = 72

// With `is_full`, it ends by spelling out every label.
pub fn write<E>(analysis: Analysis, forms: Forms, is_full: Bool, print: fn(Str) fails E) {
  var writer = Writer.new(forms, value_width)
  for i, finding in analysis.findings {
    print("Island {i + 1} is worth {worth(edit writer, finding.value)}")
    for line in drawing(finding.island) { print("  {line}") }
    print("")
  }

  if analysis.total is [only] {
    print("The board is worth {worth(edit writer, only)}")
  } else {
    texts = analysis.total.map(term => writer.text(term))
    print("The board is worth {texts.join(" + ")}")
    for i, text in texts {
      if is_label(text) { print("  {text} {stops(analysis.total[i])}") }
    }
  }

  print(analysis.outcome.sentence)
  for player in Player.all {
    for line in winning_moves(analysis.findings, player) { print(line) }
  }

  if analysis.advice is some(advice) {
    print("")
    write_heats(advice.heats, print)
    for ranked in advice.rankings { write_best_moves(ranked, print) }
  }

  if not writer.has_labels() { return }
  print("")
  if not is_full {
    return print("G1 and the like are values too long for a line. --full spells them out.")
  }

  while writer.next_definition() is some(line) { print(line) }
}

fn worth(edit writer: Writer, value: Value) -> Text {
  text = writer.text(value)
  if is_label(text) { "{text}, which {stops(value)}" } else { text }
}

fn is_label(text: Str) -> Bool { text.starts_with("G") }

// A label says nothing of a value's size, so this is shown with it.
fn stops(value: Value) -> Text {
  left = dyadic.text(value.left_stop())
  right = dyadic.text(value.right_stop())
  "stops at {left} if Left starts and at {right} if Right does"
}

fn winning_moves(findings: [Finding], player: Player) -> List<Text> {
  var lines = List<Text>()
  for i, finding in findings {
    moves = finding.winning_moves.filter(move => move.player == player)
    if not moves.is_empty() {
      lines.push("  in island {i + 1}: {moves.map(move => move_name(move.squares)).join(", ")}")
    }
  }

  if lines.is_empty() {
    return ["{player.title}, moving first, has no winning move."]
  }

  lines.insert(0, "{player.title}, moving first, wins by playing")
  lines
}

// The hottest island comes first, and numbers come last.
fn write_heats<E>(heats: [Heat], print: fn(Str) fails E) {
  var order = List.filled_by(heats.size, i => i)
  order.sort_by(i => (heats[i].temperature is none, -(heats[i].temperature else 0)))
  for i in order {
    urgency = match heats[i].temperature {
      some(temperature) => "temperature {dyadic.text(temperature)}"
      none => "is a number"
    }

    print("Island {i + 1} has mean {dyadic.text(heats[i].mean)} and {urgency}")
  }

  print("The board has mean {dyadic.text(heats.sum(heat => heat.mean))}")
}

fn write_best_moves<E>(ranked: Ranking, print: fn(Str) fails E) {
  Ranking { player, picks, legal } = ranked
  if legal == 0 { return print("{player.title} has no move.") }
  print("{player.title}'s best moves, {picks.size} of {legal}:")
  for pick in picks {
    place = "{move_name(pick.squares)} in island {pick.island + 1}"
    print(
      "  {place} scores {dyadic.text(pick.score)} and {if pick.wins { "wins" } else { "loses" }}"
    )
  }
}

fn drawing(island: Island) -> List<Text> {
  Island { corner, grid } = island
  margin = "{corner.row + grid.height}".size
  cell = 1 + column_name(corner.column + grid.width - 1).size
  heading = List.filled_by(grid.width, at => column_name(corner.column + at).pad_start(cell))
  var lines: List<Text> = [" ".repeat(margin) + heading.join("")]
  for row, symbols in grid.drawing() {
    cells = symbols.bytes.map(symbol => "{Char(symbol)}".pad_start(cell))
    lines.push("{corner.row + row + 1}".pad_start(margin) + cells.join(""))
  }

  lines
}

fn move_name(squares: [Square]) -> Text { squares.map(square_name).join("-") }

// The top left square is a1.
pub fn square_name(square: Square) -> Text { "{column_name(square.column)}{square.row + 1}" }

// Columns are named as in a spreadsheet, where aa follows z.
fn column_name(column: Int) -> Text {
  earlier = if column >= 26 { column_name(column / 26 - 1) } else { "" }
  "{earlier}{Char('a' + u8(column % 26))}"
}
