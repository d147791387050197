// Reduction modulo 2^p - 1. Since 2^p is 1 there, the bits from p up are shifted down and added to
// the bits below p.
part proofs/reduce

import big { limbs_value }
import ./limbs { weight }
import ./mersenne { Exponent, mersenne }
import ./remainder { Remainder }

// A residue has room for one bit more than its exponent, which takes the addition's carry.
pub fn limb_count(exponent: Exponent) -> Size { exponent / 64 + 1 }

// Sets `residue` to (square - 2) modulo 2^exponent - 1, where `square` is the square of a residue.
// Returns the remainder of the quotient, so that the caller can check the whole step.
pub fn square_minus_two(square: [u64], exponent: Exponent, edit residue: [u64]) -> Remainder {
  require residue.size == limb_count(exponent), square.size >= 2 * residue.size

  // Adding the modulus keeps the dividend positive, and adds 1 to the quotient.
  spec modulus = mersenne(exponent)
  spec dividend = limbs_value(square) - 2 + modulus
  spec is_in_range = limbs_value(square) < modulus * modulus
  claim if is_in_range { limbs_value(residue) == dividend % modulus }
  claim if is_in_range {
    (result + 1) % remainder.modulus == dividend / modulus % remainder.modulus
  }

  var quotient = add_halves(square, exponent, edit residue)
  spec var times = limbs_value(square) / (modulus + 1) + 1

  // The sum is below twice the modulus, so taking that away once is enough.
  if has_carry(residue, exponent) {
    mask_top(edit residue, exponent)
    increment(edit residue)
    quotient = remainder.add(quotient, 1)
    spec times += 1
  }

  // Below zero, the mask adds 2^p, which is one more than the modulus.
  if subtract(edit residue, 2) {
    mask_top(edit residue, exponent)
    _ = subtract(edit residue, 1)
    quotient = remainder.subtract(quotient, 1)
    spec times -= 1
  }

  proof if is_in_range {
    division_is_unique(dividend, modulus, times, limbs_value(residue))
  }

  quotient
}

// Sets `sum` to the square's bits from p up, plus those below p. Returns the remainder of the
// first.
fn add_halves(square: [u64], exponent: Exponent, edit sum: [u64]) -> Remainder {
  require sum.size == limb_count(exponent), square.size >= 2 * sum.size
  spec modulus = mersenne(exponent)
  spec high = limbs_value(square) / (modulus + 1)
  spec is_in_range = limbs_value(square) < modulus * modulus
  claim if is_in_range { limbs_value(square) == high * modulus + limbs_value(sum) }
  claim if is_in_range {
    limbs_value(sum) < 2 * modulus and result == high % remainder.modulus
  }

  top = sum.size - 1
  proof high_half_fits(square, exponent)
  shift_down(square[top..], exponent % 64, edit sum)
  high_remainder = remainder.of_limbs(sum)
  top_limb = square[top] & top_mask(exponent)

  spec shifted = sum
  spec low = limbs_value(square[..top]) + weight(top) * top_limb
  prove top_limb == square[top] % (1 << (exponent % 64))
  proof if is_in_range {
    halves(square, exponent, limbs_value(shifted))
    division_is_unique(limbs_value(square), modulus + 1, limbs_value(shifted), low)
  }

  carry = add(square[..top], edit sum[..top])
  sum[top] = sum[top] +% top_limb +% carry
  prove if is_in_range { limbs_value(sum) == high + low } by {
    top_unit(exponent)
    limbs.split_top(shifted)
    limbs.split_top(sum)
    prove weight(top) * (shifted[top] + top_limb + carry) < weight(top) * (1 << 64)
    prove sum[top] == shifted[top] + top_limb + carry
  }

  high_remainder
}

// The top limb's bits below p.
fn top_mask(exponent: Exponent) -> u64 { (u64(1) << (exponent % 64)) - 1 }

pub fn is_reduced(residue: [u64], exponent: Exponent) -> Bool {
  require residue.size == limb_count(exponent)
  claim result == (limbs_value(residue) < mersenne(exponent)) by {
    compare_with_modulus(residue, exponent)
  }

  top = residue.size - 1
  if residue[top] != top_mask(exponent) { return residue[top] < top_mask(exponent) }
  residue[..top].any(limb => limb != u64.max_value())
}

fn has_carry(residue: [u64], exponent: Exponent) -> Bool {
  require residue.size == limb_count(exponent)
  claim result == (limbs_value(residue) > mersenne(exponent))

  proof top_unit(exponent)
  proof limbs.compare_top(residue, 1 << (exponent % 64))
  residue[residue.size - 1] > top_mask(exponent)
}

// Drops a carry, or adds 2^p to a number that went below zero and wrapped around.
fn mask_top(edit residue: [u64], exponent: Exponent) {
  require residue.size == limb_count(exponent)
  spec before = limbs_value(old residue)
  spec power = mersenne(exponent) + 1
  spec negative = before - weight(limb_count(exponent))
  claim if power <= before < 2 * power { limbs_value(residue) == before - power }
  claim if negative >= -power { limbs_value(residue) == negative + power }

  residue[residue.size - 1] &= top_mask(exponent)
  proof masked(old residue, exponent, residue)
}

simd fn shift_down(from: [u64], bits: Int, edit to: [u64]) {
  require 0 <= bits < 64, from.size > to.size
  claim if limbs_value(from) < (1 << bits) * weight(to.size) {
    limbs_value(from) == limbs_value(to) * (1 << bits) + from[0] % (1 << bits)
  } by {
    shifted_value(from, 1 << bits, to)
  }

  // The higher limb takes two shifts, since a single one would be by 64 when `bits` is 0.
  for i in 0..to.size {
    proof shifted_limb(from[i], from[i + 1], bits)
    to[i] = (from[i] >> bits) | ((from[i + 1] <<% 1) <<% (63 - bits))
  }
}

// Returns the carry.
fn add(addend: [u64], edit sum: [u64]) -> u64 {
  require addend.size == sum.size
  claim limbs_value(sum) + weight(sum.size) * result == limbs_value(old sum) + limbs_value(addend)

  var carry: u64 = 0
  for i in 0..sum.size {
    invariant limbs_value(sum) + weight(i) * carry
      == limbs_value(old sum) + limbs_value(addend[..i])

    total = i128(sum[i]) + addend[i] + carry
    proof {
      big.value_after_store(sum, i, u64.wrap(total))
      big.prefix_value_step(addend, i)
      big.limb_and_carry_value(i, u64.wrap(total), total >> 64, total)
    }

    sum[i] = u64.wrap(total)
    carry = u64(total >> 64)
  }

  carry
}

fn increment(edit number: [u64]) {
  spec next = limbs_value(old number) + 1
  claim if next < weight(number.size) { limbs_value(number) == next }

  for i in 0..number.size {
    invariant limbs_value(number) + weight(i) == next

    proof big.value_after_store(number, i, number[i] +% 1)
    proof limbs.next_weight(i)
    number[i] = number[i] +% 1
    if number[i] != 0 { return }
  }
}

// Returns true if the number went below zero, and wrapped around.
fn subtract(edit number: [u64], amount: u64) -> Bool {
  spec difference = limbs_value(old number) - amount
  require number.size > 0
  claim limbs_value(number) == if result { difference + weight(number.size) } else { difference }
  claim result == (difference < 0) by { big.value_upper_bound(number) }

  var borrow = amount
  for i in 0..number.size {
    invariant limbs_value(number) - weight(i) * borrow == difference
    invariant i == 0 or borrow == 1

    proof big.value_after_store(number, i, number[i] -% borrow)
    proof limbs.next_weight(i)
    was_enough = number[i] >= borrow
    number[i] = number[i] -% borrow
    if was_enough { return false }
    borrow = 1
  }

  true
}
