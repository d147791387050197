// The transform's first and last passes, between a number's runs and eight blocks of rows.
//
// A number's n digits are the coefficients of a polynomial. Modulo t^n - i, its square has its low
// half in the real parts and its high half in the imaginary ones. And t^n - i has eight factors
// t^(n/8) - c. The first pass takes the remainder by each, turns those into the lanes of a row, and
// splits the rows into eight blocks. The last pass undoes that.
import ./butterfly { join, join_unturned, root_half, split }
import ./row { Lanes, Point, Row, lanes, on_circle, zero_row }
import ./shape { Place, runs }

// The values of c, which are the eighth roots of i, in the order that splitting leaves them.
pub const lane_turns: Lanes = [
  0.03125, -0.46875, 0.28125, -0.21875, 0.15625, -0.34375, 0.40625, -0.09375,
]

// Part k of the digits has the weight c^k in the first lane.
const weights: [Point; 8] = [
  weight(0),
  weight(1),
  weight(2),
  weight(3),
  weight(4),
  weight(5),
  weight(6),
  weight(7),
]

fn weight(part: Int) -> Point { on_circle(lane_turns[0] * F64(part)) }

// Returns one row of each block.
pub inline fn first_pass(digits: Place, powers: [Row; 8]) -> [Row; 8] {
  // The digits are real, which saves half of the first split.
  var low = [zero_row; 4], high = [zero_row; 4]
  for part in 0..4 {
    for k in 0..lanes {
      (a, b) = (F64(digits[lanes * part + k]), F64(digits[lanes * (part + 4) + k]) * root_half)
      (low[part].re[k], low[part].im[k]) = (a + b, b)
      (high[part].re[k], high[part].im[k]) = (a - b, -b)
    }
  }

  first = split<4>(low, powers_of(weights[1].in_every_lane(), weights[2].in_every_lane()))
  second =
    split<4>(high, powers_of(weights[5].in_every_lane(), weights[2].in_every_lane().times_i()))
  split<8>(
    transposed([
      first[0],
      first[1],
      first[2],
      first[3],
      second[0],
      second[1],
      second[2],
      second[3],
    ]),
    powers,
  )
}

// Splitting in four reads just these two powers.
inline fn powers_of(root: Row, square: Row) -> [Row; 4] { [root, root, square, square] }

// Takes one row of each block, and returns the square's coefficient at that place in each of its
// 128 runs, in order. Each has still to be multiplied by `scale_of(run)`.
pub inline fn last_pass(rows: [Row; 8], powers: [Row; 8]) -> [Row; 8] {
  var parts = join_unturned<8>(transposed(join<8>(rows, powers)))
  for part in 1..8 {
    slope = weights[part].im / weights[part].re
    parts[part] = parts[part].turned_back(slope)
  }

  var coefficients = [zero_row; 8]
  for pair in 0..4 {
    coefficients[pair] = Row { re: parts[2 * pair].re, im: parts[2 * pair + 1].re }
    coefficients[pair + 4] = Row { re: parts[2 * pair].im, im: parts[2 * pair + 1].im }
  }

  coefficients
}

pub fn scale_of(run: Size) -> F64 { weights[run % runs / lanes].re / 8.0 }

inline fn transposed(rows: [Row; 8]) -> [Row; 8] {
  var re = [[0.0; lanes]; 8], im = [[0.0; lanes]; 8]
  for i in 0..8 {
    for k in 0..lanes { (re[i][k], im[i][k]) = (rows[i].re[k], rows[i].im[k]) }
  }

  re = transposed_floats(re)
  im = transposed_floats(im)
  var turned = [zero_row; 8]
  for i in 0..8 {
    for k in 0..lanes { (turned[i].re[k], turned[i].im[k]) = (re[i][k], im[i][k]) }
  }

  turned
}

inline fn transposed_floats(floats: [Lanes; 8]) -> [Lanes; 8] {
  var turned = [[0.0; lanes]; 8]
  for i in 0..8 {
    for k in 0..lanes { turned[i][k] = floats[k][i] }
  }

  turned
}
