// Squares a polynomial modulo t^n - c, for eight complex values of c at once.
//
// If w * w is c, then t^n - c is (t^(n/2) - w)(t^(n/2) + w). So a polynomial is split into its two
// remainders, each is squared in the same way, and the results are joined. That's a fast Fourier
// transform in which a whole block shares one root, and nothing has to be reordered.
import math { tau }

pub const lanes = 8
pub type Lanes = [F64; lanes]

// One complex number for each lane.
pub data Row { re: Lanes, im: Lanes }

// A smaller block gains too little from being handed to an idle core.
const min_rows_for_a_core = 4096

pub const zero_row = Row { re: [0.0; lanes], im: [0.0; lanes] }

// Splitting stops at blocks of 4 to 7 rows, which are squared term by term. That costs no more than
// splitting them, and lets a length be within a quarter of what's needed.
pub type Fft {
  pub readonly size: Size,
  // The blocks form a tree, with the root at 1 and node n's halves at 2n and 2n + 1. This has each
  // inner node's w.
  roots: List<Row>,
}

// The size is at least `min_size`, and a multiple of 4. Each lane's c is given as an angle in
// turns.
pub fn Fft.new(min_size: Size, turns: Lanes) -> Fft {
  var leaves = 4
  while 7 * leaves < min_size { leaves *= 2 }
  size = leaves * max(min_size.ceil_div(leaves), 4)
  Fft { size, roots: List.filled_by(leaves, node => root_of(max(node, 1), turns)) }
}

// Every angle is a fraction over a power of two, so it's exact until the sine is taken.
fn root_of(node: Int, turns: Lanes) -> Row {
  var angles = copy turns
  for level in reverse 0..node.bit_width() - 1 {
    for edit angle in angles { angle = (angle + F64((node >> level) & 1)) / 2.0 }
  }

  on_circle(angles, 0.5)
}

// Returns the points of the unit circle at these angles, each multiplied by `times`.
pub fn on_circle(turns: Lanes, times: F64) -> Row {
  var points = zero_row
  for lane, turn in turns {
    radians = tau * (turn * times).floor_mod(1.0)
    (points.re[lane], points.im[lane]) = (radians.cos(), radians.sin())
  }

  points
}

// Joining doesn't halve its results, so a square comes out this many times too large.
pub fn Fft.gain(self) -> Size { @roots.size }

// Row j has the coefficients of t^j.
pub fn Fft.square(self, edit rows: [Row]) {
  require rows.size == @size

  // Blocks are split in four, so an odd number of levels needs one split in two.
  if @roots.size.trailing_zeros() % 2 == 0 { return square_block(edit rows, @roots, 1) }
  half = rows.size / 2
  split_in_two(edit rows[..half], edit rows[half..], @roots[1])
  square_block(edit rows[..half], @roots, 2)
  square_block(edit rows[half..], @roots, 3)
  join_two(edit rows[..half], edit rows[half..], @roots[1])
}

// Each quarter is finished before the next is begun, so most of the work is done in the cache.
fn square_block(edit rows: [Row], roots: [Row], node: Size) {
  quarter = rows.size / 4
  split_in_four(edit rows, roots[node], roots[2 * node])
  match quarter {
    4 => square_leaves<4>(edit rows, roots[2 * node])
    5 => square_leaves<5>(edit rows, roots[2 * node])
    6 => square_leaves<6>(edit rows, roots[2 * node])
    7 => square_leaves<7>(edit rows, roots[2 * node])
    _ if quarter >= min_rows_for_a_core => rows.parallel_chunks(quarter, (start, edit block) => {
      square_block(edit block, roots, 4 * node + start / quarter)
    })
    else => for i in 0..4 {
      square_block(edit rows[i * quarter..(i + 1) * quarter], roots, 4 * node + i)
    }
  }

  join_four(edit rows, roots[node], roots[2 * node])
}

simd fn split_in_two(edit low: [Row], edit high: [Row], root: Row) {
  require low.size == high.size

  for j in 0..low.size { (low[j], high[j]) = split(low[j], high[j], root) }
}

simd fn join_two(edit low: [Row], edit high: [Row], root: Row) {
  require low.size == high.size

  for j in 0..low.size { (low[j], high[j]) = join(low[j], high[j], root) }
}

// Two levels in one pass over memory. The second half's root is i times the first half's.
simd fn split_in_four(edit rows: [Row], root: Row, half_root: Row) {
  quarter = rows.size / 4
  other_root = half_root.times_i()
  for j in 0..quarter {
    (a, c) = split(rows[j], rows[j + 2 * quarter], root)
    (b, d) = split(rows[j + quarter], rows[j + 3 * quarter], root)
    (rows[j], rows[j + quarter]) = split(a, b, half_root)
    (rows[j + 2 * quarter], rows[j + 3 * quarter]) = split(c, d, other_root)
  }
}

simd fn join_four(edit rows: [Row], root: Row, half_root: Row) {
  quarter = rows.size / 4
  other_root = half_root.times_i()
  for j in 0..quarter {
    (a, b) = join(rows[j], rows[j + quarter], half_root)
    (c, d) = join(rows[j + 2 * quarter], rows[j + 3 * quarter], other_root)
    (rows[j], rows[j + 2 * quarter]) = join(a, c, root)
    (rows[j + quarter], rows[j + 3 * quarter]) = join(b, d, root)
  }
}

// Squares four blocks of n rows, whose values of c are w, -w, iw and -iw.
simd fn square_leaves<n>(edit rows: [Row], w: Row) {
  require rows.size == 4 * n

  minus_w = w.times_i().times_i()
  square_leaf<n>(edit rows[..n], w)
  square_leaf<n>(edit rows[n..2 * n], minus_w)
  square_leaf<n>(edit rows[2 * n..3 * n], w.times_i())
  square_leaf<n>(edit rows[3 * n..], minus_w.times_i())
}

inline fn square_leaf<n>(edit rows: [Row], c: Row) {
  require rows.size == n

  var terms = [zero_row; n]
  for j in 0..n { terms[j] = rows[j] }
  for j in 0..n {
    // Since t^n is c, the coefficient of t^(j + n) wraps around to t^j.
    low = coefficient<n>(terms, j)
    rows[j] = if j == n - 1 { low } else { low.plus_product(coefficient<n>(terms, j + n), c) }
  }
}

// Returns the coefficient of t^power in the square of the terms.
inline fn coefficient<n>(terms: [Row; n], power: Int) -> Row {
  var sum = zero_row
  for j in 0..n {
    if j < power - j < n { sum = sum.plus_product(terms[j], terms[power - j]) }
  }

  sum = sum.plus(sum)
  if power % 2 == 0 { sum.plus_product(terms[power / 2], terms[power / 2]) } else { sum }
}

// Returns a + bw and a - bw.
inline fn split(a: Row, b: Row, w: Row) -> (Row, Row) {
  sum = a.plus_product(b, w)
  var difference = zero_row
  for k in 0..lanes {
    difference.re[k] = a.re[k].mul_add(2.0, -sum.re[k])
    difference.im[k] = a.im[k].mul_add(2.0, -sum.im[k])
  }

  (sum, difference)
}

// Returns a + b and (a - b) / w, which is twice what was split.
inline fn join(a: Row, b: Row, w: Row) -> (Row, Row) {
  var quotient = zero_row
  for k in 0..lanes {
    (re, im) = (a.re[k] - b.re[k], a.im[k] - b.im[k])
    quotient.re[k] = re.mul_add(w.re[k], im * w.im[k])
    quotient.im[k] = im.mul_add(w.re[k], -(re * w.im[k]))
  }

  (a.plus(b), quotient)
}

inline fn Row.plus(self, other: Row) -> Row {
  var sum = zero_row
  for k in 0..lanes {
    sum.re[k] = @re[k] + other.re[k]
    sum.im[k] = @im[k] + other.im[k]
  }

  sum
}

pub inline fn Row.plus_product(self, a: Row, b: Row) -> Row {
  var sum = zero_row
  for k in 0..lanes {
    sum.re[k] = (-a.im[k]).mul_add(b.im[k], a.re[k].mul_add(b.re[k], @re[k]))
    sum.im[k] = a.im[k].mul_add(b.re[k], a.re[k].mul_add(b.im[k], @im[k]))
  }

  sum
}

inline fn Row.times_i(self) -> Row {
  var turned = zero_row
  for k in 0..lanes {
    turned.re[k] = -@im[k]
    turned.im[k] = @re[k]
  }

  turned
}
