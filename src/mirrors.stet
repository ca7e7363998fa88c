// Lets one position stand for all of its images, in an island that looks the same when it's turned
// or reflected. An empty board has up to eight.
import ./grid { Grid, Placement }
import ./moves { Moves }
import ./symmetry { Motion }
import ./tiles { Rules, Square }

// `images` has an entry for each setting of each four bits of a position, with the eight images of
// those moves, word by word. It's empty if the island has no symmetry.
pub type Mirrors<n> { images: List<[[u64; 8]; n]>, negates: [Bool; 8] }

// A position has the value of `island`, or else the negative of that.
pub data Image<n> { island: Moves<n>, is_negated: Bool }

// Each motion has to take the island to itself.
pub fn Mirrors.of<n>(
  island: Grid,
  rules: Rules,
  placements: [Placement],
  motions: [Motion],
) -> Mirrors<n> {
  require motions.size < 8

  var negates = [false; 8]
  if motions.is_empty() { return Mirrors { images: [], negates } }

  covered = placements.map(placement => placement.squares(rules))
  var images = List.filled(16 * 16 * n, [[u64(0); 8]; n])
  for move, placement in placements {
    // The first image is the move itself, and so are any that no motion needs.
    var targets = [move; 8]
    for k, motion in motions {
      negates[k + 1] = motion.negates
      squares =
        covered[move].map(square => motion.turn.moved(square, island.width, island.height)).sorted()
      targets[k + 1] = find_move(placements, covered, squares, placement, motion)
    }

    for bits in 0..16 {
      if ((bits >> (move % 4)) & 1) == 0 { continue }
      edit entry = images[16 * (move / 4) + bits]
      for k, target in targets { entry[target / 64][k] |= u64(1) << (target % 64) }
    }
  }

  Mirrors { images, negates }
}

fn find_move(
  placements: [Placement],
  covered: [List<Square>],
  squares: [Square],
  original: Placement,
  motion: Motion,
) -> Int {
  player = if motion.negates { original.player.opponent() } else { original.player }
  for move, placement in placements {
    if placement.player == player and covered[move] == squares { return move }
  }

  panic("a symmetry of the island and the tiles takes each move to another")
}

pub inline fn Mirrors.standard<n>(self, position: Moves<n>) -> Image<n> {
  if @images.is_empty() {
    Image { island: position, is_negated: false }
  } else {
    @least_image(position)
  }
}

simd fn Mirrors.least_image<n>(self, position: Moves<n>) -> Image<n> {
  entries = @images[..16 * 16 * n]
  var images = [[u64(0); 8]; n]
  for at in 0..16 * n {
    bits = Int((position.words[at / 16] >> (4 * (at % 16))) & 15)
    for word in 0..n {
      for k in 0..8 { images[word][k] |= entries[16 * at + bits][word][k] }
    }
  }

  var least = position, chosen = 0
  for k in 1..8 {
    var image = position
    for word in 0..n { image.words[word] = images[word][k] }
    is_less = image.is_before(least)
    least = if is_less { image } else { least }
    chosen = if is_less { k } else { chosen }
  }

  Image { island: least, is_negated: @negates[chosen] }
}
