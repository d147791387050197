// Reduction modulo 2^p - 1. Since 2^p is 1 there, the bits from p up are shifted down and added to
// the bits below p.
import ./mersenne { Exponent }
import ./remainder { Remainder }

// A residue has room for one bit more than its exponent, which takes the addition's carry.
pub fn limb_count(exponent: Exponent) -> Size { exponent / 64 + 1 }

// Sets `residue` to (square - 2) modulo 2^exponent - 1, where `square` is the square of a residue.
// Returns the remainder of the quotient, so that the caller can check the whole step.
pub fn square_minus_two(square: [u64], exponent: Exponent, edit residue: [u64]) -> Remainder {
  require residue.size == limb_count(exponent), square.size >= 2 * residue.size

  top = residue.size - 1
  top_bits = exponent % 64
  mask = (u64(1) << top_bits) - 1

  shift_down(square[top..], top_bits, edit residue)
  var quotient = remainder.of_limbs(residue)
  carry = add(square[..top], edit residue[..top])
  residue[top] = residue[top] +% (square[top] & mask) +% carry

  // The sum is below twice the modulus, so taking that away once is enough.
  if residue[top] > mask {
    residue[top] &= mask
    increment(edit residue)
    quotient = remainder.add(quotient, 1)
  }

  // Below zero, the mask adds 2^p, which is one more than the modulus.
  if subtract(edit residue, 2) {
    residue[top] &= mask
    _ = subtract(edit residue, 1)
    quotient = remainder.subtract(quotient, 1)
  }

  quotient
}

simd fn shift_down(from: [u64], bits: Int, edit to: [u64]) {
  require 0 <= bits < 64, from.size > to.size

  // The higher limb takes two shifts, since a single one would be by 64 when `bits` is 0.
  for i in 0..to.size {
    to[i] = (from[i] >> bits) | ((from[i + 1] <<% 1) <<% (63 - bits))
  }
}

// Returns the carry.
fn add(addend: [u64], edit sum: [u64]) -> u64 {
  require addend.size == sum.size

  var carry: u64 = 0
  for i in 0..sum.size {
    total = i128(sum[i]) + addend[i] + carry
    sum[i] = u64.wrap(total)
    carry = u64(total >> 64)
  }

  carry
}

fn increment(edit limbs: [u64]) {
  for edit limb in limbs {
    limb = limb +% 1
    if limb != 0 { return }
  }
}

// Returns true if the number went below zero, and wrapped around.
fn subtract(edit limbs: [u64], amount: u64) -> Bool {
  var borrow = amount
  for edit limb in limbs {
    was_enough = limb >= borrow
    limb = limb -% borrow
    if was_enough { return false }
    borrow = 1
  }

  true
}
