// Finds which of many candidates divides 2^p - 1, by raising 2 to the power p modulo each.
//
// Numbers are held in floats, since a fused multiply-add is the widest product that vectors have.
// Its result is exact whenever that fits in 53 bits, however large the product was. So every value
// here is a whole number, and only the quotients are estimates.
import ./mersenne { Exponent }

// Each multiplication waits for the one before, so many candidates are tried side by side.
const width = 64
type Floats = [F64; width]

// A power fits in one float if its modulus is below this, and otherwise takes two.
const narrow_limit: u64 = 1 << 48

// The odd numbers first + step * offset, for offsets in rising order. They fit in 64 bits.
pub data Candidates { first: u64, step: u64, offsets: [u16] }

fn Candidates.at(self, offset: u16) -> u64 { @first + @step * offset }

// Whenever this divisor is among some candidates, it or an earlier one is found. That holds for
// every divisor if the floats are exact, which is only tested. So it's a condition of the search's
// claims.
pub spec fn is_recognized(exponent: Exponent, divisor: Int) -> Bool {
  opaque
  every candidates: Candidates {
    if candidates.has(divisor) and candidates.first_divisor(exponent) returns found {
      is_at_most(found, divisor)
    }
  }
}

pub spec fn is_at_most(found: u64?, limit: Int) -> Bool {
  found is some(number) and number <= limit
}

pub spec fn Candidates.has(self, number: Int) -> Bool {
  (every i in 1..@offsets.size { @offsets[i - 1] < @offsets[i] })
    and any offset in @offsets { @first + @step * offset == number }
}

// Returns the first candidate that divides 2^exponent - 1.
pub fn Candidates.first_divisor(self, exponent: Exponent) -> u64? {
  claim if result is some(found) {
    any offset in @offsets { found == @first + @step * offset }
  }

  narrow = @offsets.partition_point(offset => @at(offset) < narrow_limit)
  for group in @offsets[..narrow].chunks(width) {
    if narrow_powers(exponent, @moduli(group)).find_one() is some(k) { return @at(group[k]) }
  }

  for group in @offsets[narrow..].chunks(width) {
    if wide_powers(exponent, @moduli(group)).find_one() is some(k) { return @at(group[k]) }
  }

  none
}

// Each number is high + low.
data Numbers { high: Floats, low: Floats }

simd fn Numbers.find_one(self) -> Int? {
  for k in 0..width {
    if @high[k] + @low[k] == 1.0 { return k }
  }

  none
}

// Each high part is a multiple of 2^32, and each low part is within 2^31 of zero.
simd fn Candidates.moduli(self, group: [u16]) -> Numbers {
  require 0 < group.size <= width

  var offsets = [group[0]; width]  // A short group is filled up with its first.
  offsets[..group.size].copy_from(group)

  (first_high, first_low) = halves(@first)
  (step_high, step_low) = halves(@step)
  var high = [0.0; width], low = [0.0; width]
  for k in 0..width {
    rest = F64(offsets[k]).mul_add(step_low, first_low)
    excess = nearest_multiple(rest, 32)
    high[k] = F64(offsets[k]).mul_add(step_high, first_high) + excess
    low[k] = rest - excess
  }

  Numbers { high, low }
}

inline fn halves(number: u64) -> (F64, F64) {
  (F64(number >> 32) * F64(1 << 32), F64(number & 0xffff_ffff))
}

// Returns 2^exponent modulo each modulus, as a number within about half of that modulus of zero.
simd fn narrow_powers(exponent: Exponent, moduli: Numbers) -> Numbers {
  bits = bits_after_start(exponent, 23)
  var powers = [F64(1 << (exponent >> bits)); width]
  var whole = [0.0; width], inverses = [0.0; width]
  for k in 0..width {
    whole[k] = moduli.high[k] + moduli.low[k]
    inverses[k] = 1.0 / whole[k]
  }

  for bit in reverse 0..bits {
    scale = F64(1 + ((exponent >> bit) & 1))
    for k in 0..width {
      (square, error) = exact_product(powers[k], powers[k] * scale)
      powers[k] = (-rounded_product(square, inverses[k], 0)).mul_add(whole[k], square) + error
    }
  }

  Numbers { high: [0.0; width], low: powers }
}

// The same, for moduli from the narrow limit up.
simd fn wide_powers(exponent: Exponent, moduli: Numbers) -> Numbers {
  var nearest = [0.0; width], errors = [0.0; width], inverses = [0.0; width]
  for k in 0..width {
    nearest[k] = moduli.high[k] + moduli.low[k]
    errors[k] = (moduli.high[k] - nearest[k]) + moduli.low[k]
    inverses[k] = 1.0 / nearest[k]
  }

  bits = bits_after_start(exponent, 55)
  start = F64(1 << (exponent >> bits))
  start_high = nearest_multiple(start, 20)
  var powers = Numbers { high: [start_high; width], low: [start - start_high; width] }
  for bit in reverse 0..bits {
    if (exponent >> bit) & 1 == 1 {
      powers.square(true, moduli, nearest, errors, inverses)
    } else {
      powers.square(false, moduli, nearest, errors, inverses)
    }
  }

  powers
}

// Before and after, each high part is a multiple of 2^20 and each low part is within 2^19 of zero.
// A modulus is also given as its nearest float plus an error.
//
// The quotient is taken away in two parts. A comment gives a value's bound for the largest modulus,
// and what it's a multiple of. Those are at most 53 bits apart, so the value is exact.
inline fn Numbers.square(
  edit self,
  is_doubled: Bool,
  moduli: Numbers,
  nearest: Floats,
  errors: Floats,
  inverses: Floats,
) {
  for k in 0..width {
    (high, low) = (@high[k], @low[k])
    twice_high = high + high
    scaled_low = if is_doubled { low + low } else { low }
    (square, square_error) = exact_product(high, if is_doubled { twice_high } else { high })

    coarse = rounded_product(square, inverses[k], 22)   // 2^64, 2^22
    large = (-coarse).mul_add(nearest[k], square)       // 2^86, 2^33
    small = (-coarse).mul_add(errors[k], square_error)  // 2^75, 2^22

    estimate = twice_high.mul_add(scaled_low, large + small)
    fine = rounded_product(estimate, inverses[k], 0)          // 2^22, 1
    partial = (-fine).mul_add(moduli.high[k], large)          // 2^85, 2^32
    upper = twice_high.mul_add(scaled_low, partial) + small   // 2^64, 2^21
    lower = (-fine).mul_add(moduli.low[k], low * scaled_low)  // 2^53, 1

    excess = nearest_multiple(lower, 20)
    (@high[k], @low[k]) = (upper + excess, lower - excess)
  }
}

// The exponent's top bits give a power to start from, of at most 2^largest. This returns how many
// bits are left, which is at least one so that the result is reduced.
inline fn bits_after_start(exponent: Exponent, largest: Int) -> Int {
  bits = max(exponent.bit_width() - largest.bit_width(), 1)
  if exponent >> bits > largest { bits + 1 } else { bits }
}

// Returns the rounded product, and what the rounding lost.
inline fn exact_product(a: F64, b: F64) -> (F64, F64) { (a * b, a.mul_add(b, -(a * b))) }

// Floats near this one are 2^bits apart, so adding it rounds a smaller one to a multiple of that.
inline fn rounder(bits: Int) -> F64 { 6_755_399_441_055_744.0 * F64(1 << bits) }

inline fn nearest_multiple(number: F64, bits: Int) -> F64 { number + rounder(bits) - rounder(bits) }

inline fn rounded_product(a: F64, b: F64, bits: Int) -> F64 {
  a.mul_add(b, rounder(bits)) - rounder(bits)
}
