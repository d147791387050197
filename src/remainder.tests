import big { Nat }

fn by_division(limbs: [u64]) -> u64? {
  (try Nat.from_limbs(limbs).div_rem(Nat.from_u64(modulus))).remainder.to_u64()
}

test "agrees with long division" (limbs: List<u64>) { expect of_limbs(limbs) == by_division(limbs) }

test "agrees with long division on the largest limbs" {
  limbs = List.filled(each(0..70), u64.max_value())
  expect of_limbs(limbs) == by_division(limbs)
}

test "any one wrong bit changes the remainder" {
  var limbs = List.filled_by(19, i => u64(i) *% 0x9e37_79b9_7f4a_7c15)
  right = of_limbs(limbs)
  for bit in 0..64 * limbs.size {
    limbs[bit / 64] ^= u64(1) << (bit % 64)
    expect of_limbs(limbs) != right
    limbs[bit / 64] ^= u64(1) << (bit % 64)
  }
}

test "the remainder of a Mersenne number" {
  exponent = each(2, 60, 61, 62, 122, 1000)
  number = Nat.from_u64(1).shl(exponent).checked_sub(Nat.from_u64(1)) else panic("it's positive")
  expect of_mersenne(exponent) == by_division(number.limbs)
}

test "a remainder times a power of two" (a: Remainder, count: u8) {
  expect times_power_of_two(a, count) == by_division(Nat.from_u64(a).shl(count).limbs)
}
