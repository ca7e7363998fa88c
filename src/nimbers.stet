// Solves an island in which both players have the same moves, so that every value is a nimber.
//
// A search for a winner is no help there, so nearly every position has to be solved. To make that
// cheap, the island is cut in two where it's narrow. Each half has only thousands of states, and a
// position is a pair of them. The nimbers then fill a dense table, a byte each and eight rows at a
// time, with no flood fill and no hashing.
import ./conflicts { Conflicts, Remains }
import ./halves { Half, Nimber, Step, Strays }

// The most cells in a table. Solving an island of that size by shapes takes about as much memory.
pub const usual_limit = 1 << 29

// The island's nimber, and the one that each move leaves. The table had a cell for each position.
pub data Nimbers { whole: Nimber, options: List<Nimber>, table_size: Int }

// Returns none if the table would have more than `limit` cells, or a nimber is too large for it.
pub fn solve(graph: Conflicts<1>, limit: Int) -> Nimbers? {
  larger = halves.larger_half(graph)
  var strays = Strays.new()
  var tall = Half.new(graph, larger), wide = Half.new(graph, graph.all.without(larger))
  row = try tall.state_of(graph, edit strays, tall.all)
  column = try wide.state_of(graph, edit strays, wide.all)
  if tall.size() * wide.size() > limit { return none }

  cells = try filled(tall, wide)
  var options = List<Nimber>()
  for move in 0..graph.all.count() {
    after = graph.all.without(graph.overlapping(move))
    first = try tall.state_of(graph, edit strays, after.within(tall.all))
    second = try wide.state_of(graph, edit strays, after.within(wide.all))
    options.push(nimber_at(cells, wide.size(), first, second))
  }

  Nimbers { whole: nimber_at(cells, wide.size(), row, column), options, table_size: cells.size }
}

inline fn nimber_at(cells: [u8], width: Size, row: Step, column: Step) -> Nimber {
  Nimber(cells[Int(row.state) * width + column.state] ^ row.nimber ^ column.nimber)
}

// The table is filled this many rows at a time, one in each lane of a vector.
const lanes = 8

fn filled(tall: Half, wide: Half) -> List<u8>? {
  var cells = List.filled(tall.size() * wide.size(), u8(0))
  var scratch = Scratch {
    seen: List.filled(lanes * wide.size(), u32(0)),
    band: List.filled(wide.size(), [u8(0); lanes]),
    struck: List.filled(tall.blow_count() * wide.size(), [u8(0); lanes]),
    misses: List.filled(tall.blow_count(), [u8(0); lanes]),
  }

  for layer in tall.layers() {
    for rows in layer.chunks(lanes) {
      for lane, row in rows {
        mark_own_moves(
          edit scratch.seen[lane * wide.size()..][..wide.size()],
          cells,
          tall,
          wide,
          row,
        )
        scratch.strike(cells, tall, row, lane)
      }

      if not scratch.sweep(wide) { return none }
      for lane, row in rows {
        copy_lane(scratch.band, lane, edit cells[Int(row) * wide.size()..][..wide.size()])
      }
    }
  }

  cells
}

// What's known about the rows that are being filled.
type Scratch {
  seen: List<u32>,          // by lane and column: the nimbers that the tall half's moves reach
  band: List<[u8; lanes]>,  // by column: the finished cells
  // by blow and column: the cells once the tall half has taken that blow
  struck: List<[u8; lanes]>,
  // by blow: all ones in the lanes that it misses, whose cells are in `band`
  misses: List<[u8; lanes]>,
}

// Every cell is a Nimber, so the mask changes nothing. It lets the loops be vectorized.
inline fn bit(nimber: u8) -> u32 { u32(1) << (nimber & 31) }

simd fn mark_own_moves(edit seen: [u32], cells: [u8], tall: Half, wide: Half, row: u16) {
  width = seen.size
  seen.fill(0)
  for step in tall.quiet_steps(row) {
    after = cells[Int(step.state) * width..][..width]
    for column in 0..width { seen[column] |= bit(after[column] ^ step.nimber) }
  }

  for (blow, step) in tall.striking_steps(row) {
    (after, shifts) = (cells[Int(step.state) * width..][..width], wide.struck(blow)[..width])
    for column, shift in shifts {
      seen[column] |= bit(after[shift.state] ^ shift.nimber ^ step.nimber)
    }
  }
}

simd fn Scratch.strike(edit self, cells: [u8], tall: Half, row: u16, lane: Int) {
  require 0 <= lane < lanes

  width = @band.size
  for blow in 0..@misses.size {
    step = tall.struck(blow)[row]
    @misses[blow][lane] = if step.state == row { 255 } else { 0 }
    if step.state == row { continue }
    after = cells[Int(step.state) * width..][..width]
    edit struck = @struck[blow * width..][..width]
    for column in 0..width { struck[column][lane] = after[column] ^ step.nimber }
  }
}

// Adds the wide half's moves, a column at a time. Returns false if a cell would be too large.
simd fn Scratch.sweep(edit self, wide: Half) -> Bool {
  width = @band.size
  var largest = 0
  for column in 0..width {
    var marks = [u32(0); lanes]
    for step in wide.quiet_steps(column) {
      after = @band[step.state]
      for lane in 0..lanes { marks[lane] |= bit(after[lane] ^ step.nimber) }
    }

    for (blow, step) in wide.striking_steps(column) {
      (missed, hit, misses) =
        (@band[step.state], @struck[Int(blow) * width + step.state], @misses[blow])
      for lane in 0..lanes {
        marks[lane] |= bit(
          ((missed[lane] & misses[lane]) | (hit[lane] & ~misses[lane])) ^ step.nimber
        )
      }
    }

    for lane in 0..lanes {
      least = (~(marks[lane] | @seen[lane * width + column])).trailing_zeros()
      @band[column][lane] = u8(least)
      largest |= least
    }
  }

  largest < 32
}

fn copy_lane(band: [[u8; lanes]], lane: Int, edit row: [u8]) {
  require 0 <= lane < lanes, row.size == band.size

  for column in 0..row.size { row[column] = band[column][lane] }
}
