// The smallest steps of the transform, which work on a few rows in registers.
//
// If w * w is c, then t^n - c is (t^(n/2) - w)(t^(n/2) + w). So a remainder modulo the first can be
// split into remainders modulo the other two, and those can be joined again. Splitting twice or
// three times gives four or eight remainders, where v is the fourth or eighth root of c.
import ./row { Row, zero_row }

pub const root_half = 0.7071067811865476

// Takes one coefficient from each of a block's r parts, and returns one of each of its remainders.
// `powers[k]` is v^k, except that `powers[0]` is v turned by an eighth of a circle.
pub inline fn split<r>(x: [Row; r], powers: [Row; r]) -> [Row; r] {
  var y = copy x
  for depth in 1..4 {
    half = r >> depth
    for k in 0..r {
      if k & half == 0 and half > 0 {
        // Of two blocks that were split from one, the second's root is i times the first's.
        block = k * (1 << depth) / (2 * r)
        root = powers[if block < 2 { half } else { 0 }]
        (y[k], y[k + half]) =
          split_two(y[k], y[k + half], if block % 2 == 0 { root } else { root.times_i() })
      }
    }
  }

  y
}

// Returns a + bw and a - bw.
inline fn split_two(a: Row, b: Row, w: Row) -> (Row, Row) {
  sum = a.plus_product(b, w)
  (sum, a.twice_minus(sum))
}

// Undoes `split`, but comes out r times too large.
pub inline fn join<r>(y: [Row; r], powers: [Row; r]) -> [Row; r] {
  var x = join_unturned<r>(y)
  for k in 1..r { x[k] = x[k].over(powers[k]) }
  x
}

// Row k of the result has still to be divided by v^k.
pub inline fn join_unturned<r>(y: [Row; r]) -> [Row; r] {
  var x = copy y
  if r == 2 { (x[0], x[1]) = (y[0].plus(y[1]), y[0].minus(y[1])) }
  for at in 0..r - 3 by 4 {
    (sum, difference) = (y[at].plus(y[at + 1]), y[at].minus(y[at + 1]))
    (other_sum, other_difference) = (y[at + 2].plus(y[at + 3]), y[at + 2].minus(y[at + 3]))
    (x[at], x[at + 2]) = (sum.plus(other_sum), sum.minus(other_sum))
    x[at + 1] = difference.minus_turned(other_difference)
    x[at + 3] = difference.plus_turned(other_difference)
  }

  if r == 8 {
    // Row k of the second half is turned back by k eighths of a circle.
    (one, three) = (x[5].minus_turned(x[5]), x[7].plus_turned(x[7]))
    (x[0], x[4]) = (x[0].plus(x[4]), x[0].minus(x[4]))
    (x[1], x[5]) = (x[1].plus_scaled(one, root_half), x[1].plus_scaled(one, -root_half))
    (x[2], x[6]) = (x[2].minus_turned(x[6]), x[2].plus_turned(x[6]))
    (x[3], x[7]) = (x[3].plus_scaled(three, -root_half), x[3].plus_scaled(three, root_half))
  }

  x
}

// Returns the value of c for each of the remainders that `split` leaves.
pub inline fn part_roots<r>(powers: [Row; r]) -> [Row; r] {
  var roots = [zero_row; r]
  for pair in 0..r / 2 {
    root = powers[if pair < 2 { 1 } else { 0 }]
    roots[2 * pair] = if pair % 2 == 0 { root } else { root.times_i() }
    roots[2 * pair + 1] = zero_row.minus(roots[2 * pair])
  }

  roots
}

// Returns one coefficient of half of the terms' square, modulo t^n - c.
pub inline fn half_square<n>(terms: [Row; n], c: Row, power: Int) -> Row {
  // Since t^n is c, the coefficient of t^(power + n) wraps around.
  low = half_coefficient<n>(terms, power)
  if power == n - 1 { low } else { low.plus_product(half_coefficient<n>(terms, power + n), c) }
}

inline fn half_coefficient<n>(terms: [Row; n], power: Int) -> Row {
  var sum = zero_row
  for j in 0..n {
    if j < power - j < n { sum = sum.plus_product(terms[j], terms[power - j]) }
  }

  if power % 2 == 0 { sum.plus_half_square(terms[power / 2]) } else { sum }
}
