// Complex arithmetic on eight numbers at once.
import math { tau }

pub const lanes = 8
pub type Lanes = [F64; lanes]

// One complex number for each lane.
pub data Row { re: Lanes, im: Lanes }

pub const zero_row = Row { re: [0.0; lanes], im: [0.0; lanes] }

// Floats near this one are 1 apart, so adding it rounds a float and leaves that in the low bits.
pub const rounder = 6_755_399_441_055_744.0

pub data Point { re: F64, im: F64 }

// Returns the point of the unit circle at this angle. Whole quarter turns are taken away first,
// which is exact and leaves a smaller angle to round.
pub fn on_circle(turns: F64) -> Point {
  quarters = (4.0 * turns).round()
  radians = tau * (turns - quarters / 4.0)
  var point = Point { re: radians.cos(), im: radians.sin() }
  for _ in 0..quarters.floor_mod(4.0).to_int_clamped(0, 3) {
    point = Point { re: -point.im, im: point.re }
  }

  point
}

pub inline fn Point.in_every_lane(self) -> Row { Row { re: [@re; lanes], im: [@im; lanes] } }

pub inline fn Row.plus(self, other: Row) -> Row {
  var sum = zero_row
  for k in 0..lanes {
    (sum.re[k], sum.im[k]) = (@re[k] + other.re[k], @im[k] + other.im[k])
  }

  sum
}

pub inline fn Row.minus(self, other: Row) -> Row {
  var rest = zero_row
  for k in 0..lanes {
    (rest.re[k], rest.im[k]) = (@re[k] - other.re[k], @im[k] - other.im[k])
  }

  rest
}

// Returns self + i * other.
pub inline fn Row.plus_turned(self, other: Row) -> Row {
  var sum = zero_row
  for k in 0..lanes {
    (sum.re[k], sum.im[k]) = (@re[k] - other.im[k], @im[k] + other.re[k])
  }

  sum
}

// Returns self - i * other.
pub inline fn Row.minus_turned(self, other: Row) -> Row {
  var rest = zero_row
  for k in 0..lanes {
    (rest.re[k], rest.im[k]) = (@re[k] + other.im[k], @im[k] - other.re[k])
  }

  rest
}

pub inline fn Row.plus_scaled(self, other: Row, scale: F64) -> Row {
  var sum = zero_row
  for k in 0..lanes {
    sum.re[k] = other.re[k].mul_add(scale, @re[k])
    sum.im[k] = other.im[k].mul_add(scale, @im[k])
  }

  sum
}

pub inline fn Row.plus_product(self, a: Row, b: Row) -> Row {
  var sum = zero_row
  for k in 0..lanes {
    sum.re[k] = (-a.im[k]).mul_add(b.im[k], a.re[k].mul_add(b.re[k], @re[k]))
    sum.im[k] = a.im[k].mul_add(b.re[k], a.re[k].mul_add(b.im[k], @im[k]))
  }

  sum
}

// Returns self + a * a / 2.
pub inline fn Row.plus_half_square(self, a: Row) -> Row {
  var sum = zero_row
  for k in 0..lanes {
    sum.re[k] = a.re[k].mul_add(a.re[k], -(a.im[k] * a.im[k])).mul_add(0.5, @re[k])
    sum.im[k] = a.re[k].mul_add(a.im[k], @im[k])
  }

  sum
}

// Returns 2 * self - other.
pub inline fn Row.twice_minus(self, other: Row) -> Row {
  var rest = zero_row
  for k in 0..lanes {
    rest.re[k] = @re[k].mul_add(2.0, -other.re[k])
    rest.im[k] = @im[k].mul_add(2.0, -other.im[k])
  }

  rest
}

// The root has to be on the unit circle.
pub inline fn Row.over(self, root: Row) -> Row {
  var quotient = zero_row
  for k in 0..lanes {
    quotient.re[k] = @re[k].mul_add(root.re[k], @im[k] * root.im[k])
    quotient.im[k] = @im[k].mul_add(root.re[k], -(@re[k] * root.im[k]))
  }

  quotient
}

// Returns self * (1 - i * slope).
pub inline fn Row.turned_back(self, slope: F64) -> Row {
  var turned = zero_row
  for k in 0..lanes {
    turned.re[k] = @im[k].mul_add(slope, @re[k])
    turned.im[k] = (-@re[k]).mul_add(slope, @im[k])
  }

  turned
}

pub inline fn Row.times_i(self) -> Row {
  var turned = zero_row
  for k in 0..lanes { (turned.re[k], turned.im[k]) = (-@im[k], @re[k]) }
  turned
}

// Returns self * (1 + small), which is rounded less than a product with that sum would be.
pub inline fn Row.times_one_plus(self, small: Row) -> Row {
  var product = zero_row
  for k in 0..lanes {
    product.re[k] = @re[k] + @re[k].mul_add(small.re[k], -(@im[k] * small.im[k]))
    product.im[k] = @im[k] + @re[k].mul_add(small.im[k], @im[k] * small.re[k])
  }

  product
}
