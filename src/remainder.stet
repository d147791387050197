// Remainders modulo the prime 2^61 - 1, which check the arithmetic on long numbers. A wrong bit
// always changes a number's remainder, and random damage leaves it alone one time in 2^61.
part proofs/remainder

import big { limbs_value }
import ./mersenne { mersenne }

pub const bits = 61
pub const modulus: u64 = (1 << bits) - 1
const lanes = 8

pub type Remainder = u64 where it < modulus

pub fn add(a: Remainder, b: Remainder) -> Remainder { (a + b) % modulus }

pub fn subtract(a: Remainder, b: Remainder) -> Remainder { (a + modulus - b) % modulus }

pub fn multiply(a: Remainder, b: Remainder) -> Remainder { u64(i128(a) * b % modulus) }

pub fn of_int(number: Int) -> Remainder { u64(number.floor_mod(Int(modulus))) }

pub fn times_power_of_two(a: Remainder, count: Size) -> Remainder {
  shift(a, count % bits) % modulus
}

pub fn of_mersenne(exponent: Size) -> Remainder {
  claim result == mersenne(exponent) % modulus

  proof powers_repeat(exponent)
  proof shift_is_power(exponent % bits)
  (u64(1) << (exponent % bits)) - 1
}

// Limbs are digits in base 2^64, with the lowest first. Each lane takes every eighth limb, by
// Horner's rule.
pub simd fn of_limbs(limbs: [u64]) -> Remainder {
  claim result == limbs_value(limbs) % modulus

  whole_rows = limbs.size / lanes
  var sums = [u64(0); lanes]
  for lane, limb in limbs[whole_rows * lanes..] { sums[lane] = shorten(limb) }
  proof last_row(limbs[whole_rows * lanes..], sums)
  for row in reverse 0..whole_rows {
    // Read as limbs, the sums have the remainder of the rows that are done.
    invariant limbs_value(sums) % modulus == limbs_value(limbs[row * lanes..]) % modulus

    spec higher = sums
    for lane in 0..lanes {
      sums[lane] = shift(sums[lane], 64 * lanes % bits) +% shorten(limbs[row * lanes + lane])
    }

    proof next_row(limbs[row * lanes..], higher, sums)
  }

  var total: u64 = 0
  for lane in reverse 0..lanes {
    invariant total % modulus == limbs_value(sums[lane..]) % modulus

    total = shift(total, 64 % bits) + shorten(sums[lane])
  }

  total % modulus
}

// Returns a number below 2^62 with the same remainder.
pub inline fn shorten(number: u64) -> u64 {
  claim result < 1 << 62 and result % modulus == number % modulus

  (number & modulus) + (number >> bits)
}

// Returns a number with the same remainder as number * 2^count. It's below 2^61 plus half of the
// number, and below 2^62 if the count is below 58.
pub inline fn shift(number: u64, count: Int) -> u64 {
  require 0 <= count < bits
  claim result % modulus == (number << count) % modulus by { cases count }

  ((number <<% count) & modulus) + (number >> (bits - count))
}
