import random
import u128 { U128 }
import ./factor

fn plain_power(exponent: Exponent, modulus: u64) -> u64 {
  var power: u64 = 1
  for bit in reverse 0..exponent.bit_width() {
    (_, power) = power.mul_high(power).div_wide(power *% power, modulus)
    power = u64((i128(power) << ((exponent >> bit) & 1)) % modulus)
  }

  power
}

fn whole(number: F64) -> i128 {
  expect number == number.round()
  half = (number / 2.0).floor()
  2 * i128(half.to_int() else panic("it's below 2^64")) + Int(number != 2.0 * half)
}

// Tries a whole group, from this modulus down.
fn expect_plain_powers(exponent: Exponent, last: u64, step: u64) {
  offsets = List.filled_by(width, k => u16(k * 1000))
  candidates = Candidates { first: last - step * offsets[width - 1], step, offsets }
  moduli = candidates.moduli(offsets)
  powers = if last < narrow_limit {
    narrow_powers(exponent, moduli)
  } else {
    wide_powers(exponent, moduli)
  }

  for k, offset in offsets {
    modulus = candidates.at(offset)
    power = whole(powers.high[k]) + whole(powers.low[k])
    expect power == plain_power(exponent, modulus)
      or power + modulus == plain_power(exponent, modulus)
    expect 3 * max(power, -power) < 2 * i128(modulus)
  }
}

test "powers are those of plain division, at the top and the bottom of each size of modulus" {
  exponent = each(2, 23, 24, 55, 56, 111, 100_003, 136_279_841, 4_294_967_295)
  for bits in 18..=64 {
    expect_plain_powers(exponent, u64((i128(1) << bits) - 1), 2)
    expect_plain_powers(exponent, (u64(1) << (bits - 1)) + 126_003, 2)
  }

  expect_plain_powers(exponent, 126_003, 2)
}

test "powers are those of plain division, for random exponents and moduli" (seed: u32) {
  var rng = random.new(seed)
  top = (u64(rng.below(1 << 30)) | (3 << 30) >> rng.below(2)) << 32
  last = ((top | u64(rng.below(1 << 32))) >> (rng.below(3) * rng.below(16))) | 1
  expect_plain_powers(2 + rng.below(0xffff_fffe), last, 2 * u64(rng.below(Int(last >> 21))))
}

fn divides(exponent: Exponent, number: u64) -> Bool {
  Candidates { first: number, step: 2, offsets: [0] }.first_divisor(exponent) == number
}

test "a factor that needs all 64 bits is found" {
  moduli: [u64; 4] = [u64.max_value(), u64.max_value() - 2, 3, 7]
  expect moduli.map(modulus => divides(128, modulus)) == [true, false, true, false]
}

test "agrees with the proved check" (exponent: Exponent, number: u64) {
  odd = number | 3
  multiple = max(exponent, 65)
  expect divides(multiple, odd) == (factor.confirm(multiple, U128 { low: odd }) is not none)
}

test "the first divisor is found at any place, on either side of the narrow limit" {
  offsets = List.filled_by(2 * width + 3, k => u16(k))
  (exponent, divisor) =
    each((48, narrow_limit - 1), (96, narrow_limit + 1), (49, 2 * narrow_limit - 1))
  for before in 0..offsets.size {
    first = divisor - 4 * u64(before)
    expect Candidates { first, step: 4, offsets }.first_divisor(exponent) == divisor
  }
}
