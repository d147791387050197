// Carries coefficients into digits, a place at a time, and sums the digits for the step's check.
import ./remainder { Remainder }
import ./row { Lanes, lanes, rounder }
import ./shape { Shape }

// One number for each of half of the runs. That many can be worked on in registers.
pub type Half = [Lanes; 4]
pub const zeros: Half = [[0.0; lanes]; 4]

// Modulo 2^61 - 1, a digit's weight is 2^bit for a bit below 61. Those are dealt into three bins,
// so that a bin's sum fits in a float.
pub type Bit = Int where 0 <= it < remainder.bits
const bins = 3
const bin_bits = 21
const weights: List<F64> = List.filled_by(remainder.bits, bit => F64(1 << (bit % bin_bits)))

// A longer tally's sums might not be exact.
pub const max_places = 1024

// Each carry has the rounder added to it.
pub data Tally {
  carries: [Half; 2] = [[[rounder; lanes]; 4]; 2],
  sums: [[Half; 2]; bins] = [[zeros; 2]; bins],
}

pub inline fn Tally.add(edit self, half: Size, digits: Half, bit: Bit) {
  (bin, weight) = (bit / bin_bits, weights[bit])
  for part in 0..4 {
    for k in 0..lanes {
      @sums[bin][half][part][k] = digits[part][k].mul_add(weight, @sums[bin][half][part][k])
    }
  }
}

pub inline fn all(number: F64) -> Half { [[number; lanes]; 4] }

// Returns a * b + c.
pub inline fn mul_add(a: Half, b: Half, c: Half) -> Half {
  var sum = zeros
  for part in 0..4 {
    for k in 0..lanes { sum[part][k] = a[part][k].mul_add(b[part][k], c[part][k]) }
  }

  sum
}

// Unlike `copy`, this leaves the numbers in registers.
pub inline fn loaded(half: Half) -> Half {
  var copied = zeros
  for part in 0..4 {
    for k in 0..lanes { copied[part][k] = half[part][k] }
  }

  copied
}

// Takes whole numbers plus the rounder. Returns their lowest digits, and the rest plus the rounder.
pub inline fn split_digits(totals: Half, base: F64) -> (Half, Half) {
  carries = mul_add(totals, all(1.0 / base), all(rounder - rounder / base))
  carried = mul_add(carries, all(base), all(rounder - rounder * base))
  (mul_add(carried, all(-1.0), totals), carries)
}

// Returns the remainder of the digits and carries, if the tally was for these places.
pub inline fn Tally.remainder(self, first: Size, size: Size, shape: Shape) -> Remainder {
  run_bits = shape.places * shape.digit_bits % remainder.bits
  var totals = lane_totals(@carries, 0.0, run_bits, size * shape.digit_bits % remainder.bits)
  for bin in 0..bins {
    more = lane_totals(@sums[bin], rounder, run_bits, bin * bin_bits)
    for k in 0..lanes { totals[k] = remainder.shorten(totals[k] +% more[k]) }
  }

  var total: u64 = 0
  for k in reverse 0..lanes { total = remainder.shift(total, run_bits) +% totals[k] }
  remainder.times_power_of_two(total % remainder.modulus, first * shape.digit_bits)
}

// Adds up the eight runs in each lane by Horner's rule, and multiplies by 2^bit. `lift` is the
// rounder, unless the numbers have that already. The sums wrap so that a damaged float gives a
// wrong remainder, and not a panic.
inline fn lane_totals(numbers: [Half; 2], lift: F64, run_bits: Bit, bit: Bit) -> [u64; lanes] {
  part_bits = lanes * run_bits % remainder.bits
  var totals = [u64(0); lanes]
  for part in 0..8 {
    for k in 0..lanes {
      lifted = numbers[1 - part / 4][3 - part % 4][k] + lift
      positive = lifted.bits() +% (remainder.modulus -% rounder.bits())
      totals[k] = remainder.shift(totals[k], part_bits) +% positive
    }
  }

  for k in 0..lanes { totals[k] = remainder.shift(totals[k], bit) }
  totals
}
