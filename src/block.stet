// Squares a polynomial modulo t^n - c, for eight complex values of c at once.
//
// A block of coefficients is split into two, four or eight remainders, each is squared in the same
// way, and the results are joined. That's a fast Fourier transform in which a whole block shares
// one root, and nothing has to be reordered. Splitting stops at leaves of 4 to 11 rows, which are
// squared term by term. That costs little more than splitting them, and allows more lengths.
import math { tau }
import ./butterfly { half_square, join, part_roots, split }
import ./row { Lanes, Point, Row, lanes, on_circle, zero_row }

// The blocks at one depth, each of which is split into `radix` parts. A block's root is a point
// that depends on the block, times a turn that depends on the lane. Keeping the two apart makes the
// tables eight times smaller.
pub type Level {
  pub readonly radix: Int,
  points: List<Point>,  // `radix` for each block, in the order that `split` takes them
  turns: [Row; 8],      // each less 1
}

// Every angle is a fraction over a power of two, so it's exact until the sine is taken.
pub fn Level.new(blocks: Size, radix: Int, lane_turns: Lanes) -> Level {
  points = List.filled_by(blocks * radix, at => {
    angle = F64(u32(at / radix).reverse_bits()) / F64(radix << 32)
    on_circle(if at % radix == 0 { angle + 0.125 } else { angle * F64(at % radix) })
  })

  var turns = [zero_row; 8]
  for power in 0..radix {
    for lane in 0..lanes {
      radians = tau * (lane_turns[lane] * F64(max(power, 1)) / F64(blocks * radix))
      turns[power].re[lane] = -2.0 * (radians / 2.0).sin().powi(2)
      turns[power].im[lane] = radians.sin()
    }
  }

  Level { radix, points, turns }
}

pub inline fn Level.powers<r>(self, block: Size) -> [Row; r] {
  points = @points.chunk(block, r)
  var powers = [zero_row; r]
  for k in 0..r {
    powers[k] = points[k].in_every_lane().times_one_plus(@turns[k])
  }

  powers
}

// Each part is finished before the next is begun, so most of the work is done in the cache.
pub fn square(edit rows: [Row], levels: [Level], block: Size) {
  if levels.size == 1 {
    return square_last_blocks(edit rows, levels[0], block, rows.size)
  }

  level = levels[0]
  part_size = rows.size / level.radix
  match level.radix {
    2 => split_block<2>(edit rows, level, block)
    4 => split_block<4>(edit rows, level, block)
    else => split_block<8>(edit rows, level, block)
  }

  first = block * level.radix
  if levels.size == 2 {
    square_last_blocks(edit rows, levels[1], first, part_size)
  } else {
    for i in 0..level.radix {
      square(edit rows.chunk(i, part_size), levels[1..], first + i)
    }
  }

  match level.radix {
    2 => join_block<2>(edit rows, level, block)
    4 => join_block<4>(edit rows, level, block)
    else => join_block<8>(edit rows, level, block)
  }
}

simd fn split_block<r>(edit rows: [Row], level: Level, block: Size) {
  split_rows<r>(edit rows, rows.size / r, level.powers<r>(block))
}

simd fn join_block<r>(edit rows: [Row], level: Level, block: Size) {
  join_rows<r>(edit rows, rows.size / r, level.powers<r>(block))
}

inline fn split_rows<r>(edit rows: [Row], part_size: Size, powers: [Row; r]) {
  require r * part_size <= rows.size

  for j in 0..part_size {
    var x = [zero_row; r]
    for k in 0..r { x[k] = rows[j + k * part_size] }
    y = split<r>(x, powers)
    for k in 0..r { rows[j + k * part_size] = y[k] }
  }
}

inline fn join_rows<r>(edit rows: [Row], part_size: Size, powers: [Row; r]) {
  require r * part_size <= rows.size

  for j in 0..part_size {
    var y = [zero_row; r]
    for k in 0..r { y[k] = rows[j + k * part_size] }
    x = join<r>(y, powers)
    for k in 0..r { rows[j + k * part_size] = x[k] }
  }
}

fn square_last_blocks(edit rows: [Row], level: Level, first: Size, block_size: Size) {
  match level.radix {
    2 => square_blocks_of<2>(edit rows, level, first, block_size / 2)
    4 => square_blocks_of<4>(edit rows, level, first, block_size / 4)
    else => square_blocks_of<8>(edit rows, level, first, block_size / 8)
  }
}

fn square_blocks_of<r>(edit rows: [Row], level: Level, first: Size, leaf_size: Size) {
  match leaf_size {
    4 => square_leaves<r, 4>(edit rows, level, first)
    5 => square_leaves<r, 5>(edit rows, level, first)
    6 => square_leaves<r, 6>(edit rows, level, first)
    7 => square_leaves<r, 7>(edit rows, level, first)
    9 => square_leaves<r, 9>(edit rows, level, first)
    else => square_leaves<r, 11>(edit rows, level, first)
  }
}

// Squares blocks of r leaves of n rows.
simd fn square_leaves<r, n>(edit rows: [Row], level: Level, first: Size) {
  for i in 0..rows.size / (r * n) {
    edit block = rows.chunk(i, r * n)
    powers = level.powers<r>(first + i)
    split_rows<r>(edit block, n, powers)
    roots = part_roots<r>(powers)

    // Counting to r would unroll this loop, which makes the program several times larger.
    for leaf in 0..level.radix { square_leaf<n>(edit block.chunk(leaf, n), roots[leaf]) }
    join_rows<r>(edit block, n, powers)
  }
}

inline fn square_leaf<n>(edit rows: [Row], c: Row) {
  require rows.size == n

  var terms = [zero_row; n]
  for j in 0..n { terms[j] = rows[j] }
  for j in 0..n { rows[j] = half_square<n>(terms, c, j) }
}
