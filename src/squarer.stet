// Squares long numbers.
//
// A number is cut into n digits of 16 bits, which are the coefficients of a polynomial. Modulo
// t^n - i, that polynomial's square has its low half in the real parts and its high half in the
// imaginary ones. And t^n - i has eight factors t^(n/8) - c, one for each lane of the transform.
import big { Nat }
import ./fft { Fft }
import ./row { Lanes, Row, lanes, on_circle, zero_row }

const digit_bits = 16
const digits_per_limb = 4
const digit_mask: u64 = (1 << digit_bits) - 1
const sign_bit: u64 = 1 << (digit_bits - 1)

// The eight values of c, which are the eighth roots of i: 1/32, 5/32, 9/32 of a turn, and so on.
const lane_turns: Lanes = [0.03125, 0.15625, 0.28125, 0.40625, 0.53125, 0.65625, 0.78125, 0.90625]

// Floats near 1.5 * 2^52 are one apart, so adding this rounds a float and leaves it in the low
// bits.
const rounder = 6_755_399_441_055_744.0
const rounder_bits: u64 = 0x4338 << 48

// A number's limbs are divided into eight equal parts, and its square's into sixteen.
pub type Squarer {
  fft: Fft,
  into_lanes: [Row; lanes],  // for each part, its weight in each lane
  into_parts: [Row; lanes],  // for each lane, its weight in each part
  rows: List<Row>,
  limbs: List<u64>,  // the number and then its square, padded to whole parts
}

pub fn Squarer.new(limb_count: Size) -> Squarer {
  transform = Fft.new(limb_count.ceil_div(lanes) * digits_per_limb, lane_turns)
  var into_lanes = [zero_row; lanes], into_parts = [zero_row; lanes]
  scale = 1.0 / F64(lanes * transform.gain())
  for part in 0..lanes {
    for lane in 0..lanes {
      weight = on_circle(lane_turns[lane] * F64(part))
      (into_lanes[part].re[lane], into_lanes[part].im[lane]) = (weight.re, weight.im)
      into_parts[lane].re[part] = into_lanes[part].re[lane] * scale
      into_parts[lane].im[part] = -into_lanes[part].im[lane] * scale
    }
  }

  rows = List.filled(transform.size, zero_row)
  limbs = List.filled(2 * lanes * rows.size / digits_per_limb, u64(0))
  Squarer { fft: transform, into_lanes, into_parts, rows, limbs }
}

// The number's top bit has to be 0. Floats are rounded, so the caller must check the square. They
// have several bits to spare on digits that look random, but not on millions that are all extreme.
pub fn Squarer.square(edit self, number: [u64], edit square: [u64]) {
  require 2 * number.size <= @limbs.size, square.size == 2 * number.size

  edit padded = @limbs[..@limbs.size / 2]
  padded[..number.size].copy_from(number)
  padded[number.size..].fill(0)
  cut_into_rows(padded, @into_lanes, edit @rows)
  @fft.square(edit @rows)
  carry_into_limbs(@rows, @into_parts, edit @limbs)
  square.copy_from(@limbs[..square.size])
}

// This is much slower on long numbers, but uses no floats.
pub fn square_exactly(number: [u64], edit square: [u64]) {
  root = Nat.from_limbs(number)
  square.copy_from(root.mul(root).low_limbs(square.size))
}

// A digit whose top bit is set becomes negative, and carries 1 to the next. Digits of both signs
// mostly cancel in a sum, which keeps the square's coefficients small enough for a float.
simd fn cut_into_rows(limbs: [u64], weights: [Row; lanes], edit rows: [Row]) {
  part_size = limbs.size / lanes
  var carries = [u64(0); lanes], words = [u64(0); lanes]
  var digits = [[0.0; lanes]; digits_per_limb]
  for part in 1..lanes { carries[part] = limbs[part * part_size - 1] >> 63 }
  for at in 0..part_size {
    for part in 0..lanes { words[part] = limbs[part * part_size + at] }
    for place in 0..digits_per_limb {
      for part in 0..lanes {
        digit = (words[part] >> (digit_bits * place)) & digit_mask
        signed = (digit ^ sign_bit) -% sign_bit +% carries[part]
        digits[place][part] = F64.from_bits(rounder_bits +% signed) - rounder
        carries[part] = digit >> (digit_bits - 1)
      }
    }

    for place in 0..digits_per_limb {
      rows[digits_per_limb * at + place] = weighted_sum(digits[place], weights)
    }
  }
}

// Each of the sixteen parts has its own running carry, which is added to the next part at the end.
simd fn carry_into_limbs(rows: [Row], weights: [Row; lanes], edit limbs: [u64]) {
  part_size = rows.size / digits_per_limb
  var low_carries = [0; lanes], high_carries = [0; lanes]
  for at in 0..part_size {
    var low = [u64(0); lanes], high = [u64(0); lanes]
    for place in 0..digits_per_limb {
      parts = complex_weighted_sum(rows[digits_per_limb * at + place], weights)
      carry_digits(parts.re, place, edit low_carries, edit low)
      carry_digits(parts.im, place, edit high_carries, edit high)
    }

    for part in 0..lanes {
      limbs[part * part_size + at] = low[part]
      limbs[(lanes + part) * part_size + at] = high[part]
    }
  }

  for part in 0..lanes {
    add_carry(low_carries[part], edit limbs[(part + 1) * part_size..])
    add_carry(high_carries[part], edit limbs[(lanes + part + 1) * part_size..])
  }
}

// Rounds each coefficient, and puts its low bits at this place in its word. The sums wrap so that a
// damaged float gives a wrong square, which the caller's check catches, and not a panic.
inline fn carry_digits(
  coefficients: Lanes,
  place: Int,
  edit carries: [Int; lanes],
  edit words: [u64; lanes],
) {
  require 0 <= place < digits_per_limb

  for part in 0..lanes {
    total = Int.wrap((coefficients[part] + rounder).bits() -% rounder_bits) +% carries[part]
    words[part] |= (u64.wrap(total) & digit_mask) <<% (digit_bits * place)
    carries[part] = total >> digit_bits
  }
}

// The carry may be negative.
fn add_carry(carry: Int, edit limbs: [u64]) {
  var rest = i128(carry)
  for edit limb in limbs {
    if rest == 0 { return }
    rest += limb
    limb = u64.wrap(rest)
    rest >>= 64
  }
}

inline fn weighted_sum(values: Lanes, weights: [Row; lanes]) -> Row {
  var sum = zero_row
  for i in 0..lanes {
    for k in 0..lanes {
      sum.re[k] = values[i].mul_add(weights[i].re[k], sum.re[k])
      sum.im[k] = values[i].mul_add(weights[i].im[k], sum.im[k])
    }
  }

  sum
}

inline fn complex_weighted_sum(values: Row, weights: [Row; lanes]) -> Row {
  var sum = zero_row
  for i in 0..lanes {
    sum = sum.plus_product(Row { re: [values.re[i]; lanes], im: [values.im[i]; lanes] }, weights[i])
  }

  sum
}
