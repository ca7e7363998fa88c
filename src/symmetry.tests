import ./bridge { grid_of, rules_of }
import ./grid { Grid }
import ./patch { Side }
import ./plain_boards { Setup, domineering, random_setup }

fn effects(left: Str, right: Str) -> Text {
  found = Symmetries.of(Rules.new([Tile.parse(left)], [Tile.parse(right)]))
  "{found.upright.map(effect => effect.name).join(" ")}, {found.transposed.map(effect => effect.name).join(" ")}"
}

test "the symmetries come from the tiles" {
  expect effects("x/x", "xx") == "keeps keeps keeps keeps, negates negates negates negates"
  expect effects("x/x", "xxx") == "keeps keeps keeps keeps, changes changes changes changes"
  expect effects("xx/x.", "xx/.x")
    == "keeps negates changes changes, changes changes changes changes"
  expect effects("xx/x.", ".x/xx") == "keeps changes changes negates, keeps changes changes negates"
  expect effects("xx/x.", "xx") == "keeps changes changes changes, changes changes changes changes"
}

fn patch_of(rows: [List<u8>]) -> Patch {
  var grid = Grid.blank(rows[0].size, rows.size)
  for row, line in rows {
    for column, symbol in line {
      if symbol == '.' { grid.add(Square { row, column }) }
    }
  }

  Patch.of(grid) else panic("the board fits")
}

test "all eight images of a patch have the same standard, which is one of them" (
  seed: u64,
  width: Side,
  height: Side,
) {
  fitting = min(Int(height), patch.max_squares / width)
  setup = random_setup(seed, width, fitting, (width * fitting).ceil_div(2))
  var rows = setup.board.split('/').map(line => copy line.bytes), images = List<Patch>()
  for _ in 0..4 {
    images.push(patch_of(rows))
    rows = List.filled_by(rows[0].size, column => rows.map(line => line[column]))
    images.push(patch_of(rows))
    rows.reverse()
  }

  symmetries = Symmetries.of(rules_of(domineering("")))
  chosen = symmetries.standard(images[0]).patch
  expect images.has(chosen)
  for image in images { expect symmetries.standard(image).patch == chosen }
}
