fn at(row: Int, column: Int) -> Square { Square { row, column } }

test "a tile knows which of its squares are joined" {
  tile = Tile.parse(".x/xx/.x")
  expect tile.width == 2 and tile.height == 3
  expect tile.squares == [at(0, 1), at(1, 0), at(1, 1), at(2, 1)]
  expect tile.joined_across == [at(1, 0)]
  expect tile.joined_down == [at(0, 1), at(1, 1)]
}

test "margins don't change a tile, and a repeated one counts once" {
  expect Tile.parse("/..../.xx./") == Tile.parse("xx")
  expect Rules.new([Tile.parse("xx"), Tile.parse(".xx")], []).left == [Tile.parse("xx")]
}

test "a bad drawing of a tile is refused" {
  expect Tile.parse("xo") fails :unknown_symbol
  expect Tile.parse(each("", "../.")) fails :empty
  expect Tile.parse(each("x.x", "x./.x", "x//x")) fails :in_pieces
}
