// Lets one position stand for all of its images, in an island that looks the same when it's turned
// or reflected. An empty board has up to eight.
import ./grid { Grid, Placement }
import ./moves { Moves, no_moves, only }
import ./symmetry { Motion }
import ./tiles { Rules, Square }

// `images` has an entry for each setting of each four bits of a position, with the eight images of
// those moves. It's empty if the island has no symmetry.
pub type Mirrors<n> { images: List<[Moves<n>; 8]>, negates: [Bool; 8] }

// A position has the value of `island`, or else the negative of that.
pub data Image<n> { island: Moves<n>, is_negated: Bool }

// Each motion has to take the island to itself.
pub fn Mirrors.of<n>(
  island: Grid,
  rules: Rules,
  placements: [Placement],
  motions: [Motion],
) -> Mirrors<n> {
  require motions.size < 8

  var negates = [false; 8]
  if motions.is_empty() { return Mirrors { images: [], negates } }

  covered = placements.map(placement => {
    var squares = List<Square>()
    placement.each_square(rules, square => squares.push(square))
    squares
  })

  var images = List.filled(16 * 16 * n, [no_moves<n>(); 8])
  for move, placement in placements {
    // The first image is the move itself, and so are any that no motion needs.
    var targets = [move; 8]
    for k, motion in motions {
      negates[k + 1] = motion.negates
      squares = covered[move].map(square => motion.moved(square, island)).sorted()
      targets[k + 1] = find_move(placements, covered, squares, placement, motion)
    }

    for bits in 0..16 {
      if ((bits >> (move % 4)) & 1) == 0 { continue }
      edit entry = images[16 * (move / 4) + bits]
      for k in 0..8 { entry[k] = entry[k].plus(only<n>(targets[k])) }
    }
  }

  Mirrors { images, negates }
}

fn find_move(
  placements: [Placement],
  covered: [List<Square>],
  squares: [Square],
  original: Placement,
  motion: Motion,
) -> Int {
  player = if motion.negates { original.player.opponent() } else { original.player }
  for move, placement in placements {
    if placement.player == player and covered[move] == squares { return move }
  }

  panic("a symmetry of the island and the tiles takes each move to another")
}

pub inline fn Mirrors.standard<n>(self, position: Moves<n>) -> Image<n> {
  if @images.is_empty() {
    Image { island: position, is_negated: false }
  } else {
    @least_image(position)
  }
}

simd fn Mirrors.least_image<n>(self, position: Moves<n>) -> Image<n> {
  entries = @images[..16 * 16 * n]
  var images = [no_moves<n>(); 8]
  for at in 0..16 * n {
    bits = Int((position.words[at / 16] >> (4 * (at % 16))) & 15)
    for k in 0..8 { images[k] = images[k].plus(entries[16 * at + bits][k]) }
  }

  var least = position, chosen = 0
  for k in 1..8 {
    is_less = images[k].is_before(least)
    least = if is_less { images[k] } else { least }
    chosen = if is_less { k } else { chosen }
  }

  Image { island: least, is_negated: @negates[chosen] }
}
