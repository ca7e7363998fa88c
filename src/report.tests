import ./bridge { grid_of, rules_of }
import ./plain_boards { domineering, random_boards }
import ./solver { Solver }

fn report_on(board: Str, is_full: Bool = false) -> List<Text> {
  setup = domineering(board)
  var solver = Solver.new(rules_of(setup)), lines = List<Text>()
  found = analysis.analyze(edit solver, grid_of(setup), effort: 1_000_000)
  write(found, solver.games.forms, is_full, line => lines.push(line))
  lines
}

test "columns are named as in a spreadsheet" {
  expect [0, 25, 26, 51, 52, 701, 702].map(column_name) == ["a", "z", "aa", "az", "ba", "zz", "aaa"]
}

test "an island is drawn with its place on the board" {
  margin = "#".repeat(25)
  expect report_on("/".repeat(8) + "{margin}../{margin}#.") == [
    "Island 1 is worth *",
    "      z aa",
    "   9  .  .",
    "  10  #  .",
    "",
    "The board is worth *",
    "Whoever moves first wins.",
    "Left, moving first, wins by playing",
    "  in island 1: aa9-aa10",
    "Right, moving first, wins by playing",
    "  in island 1: z9-aa9",
  ]
}

test "a long value is only spelled out on request" {
  board = "..../..../..../...."
  short = report_on(board)
  full = report_on(board, is_full: true)
  expect short[0] == "Island 1 is worth G1, which stops at 0 if Left starts and at 0 if Right does"
  expect short[short.size - 1].contains("--full")
  expect full[..short.size - 1] == short[..short.size - 1]
  expect full[short.size - 1..]
    == [`G1 = {0,{{2|0},{2|{2|0}}|{2|0},{{2|0}|0}}|0,{{0|-2},{0|{0|-2}}|{0|-2},{{0|-2}|-2}}}`]
}

test "every label for an island or a term of the total is shown with its stops" (seed: u64) {
  setup = domineering(random_boards(seed, 4, 4, 4, 14))
  var solver = Solver.new(rules_of(setup)), lines = List<Text>()
  found = analysis.analyze(edit solver, grid_of(setup), effort: each(0, 1_000_000))
  write(found, solver.games.forms, false, line => lines.push(line))

  texts = lines
    .filter_map(line => line.cut_text(" is worth ").1)
    .flat_map(rest => rest.cut_text(", ").0.split_text(" + ").map(text => "{text}"))
  values = found.findings.map(finding => finding.value) + found.total
  expect texts.size == values.size
  for i, text in texts {
    if not text.starts_with("G") { continue }
    (left, right) = (dyadic.text(values[i].left_stop()), dyadic.text(values[i].right_stop()))
    stops = "stops at {left} if Left starts and at {right} if Right does"
    expect lines.any(line => line.ends_with(" {text}, which {stops}") or line == "  {text} {stops}")
  }
}
