import big { Nat }

fn minus(number: Nat, amount: u64) -> Nat {
  number.checked_sub(Nat.from_u64(amount)) else panic("the test's number is too small")
}

fn modulus(exponent: Exponent) -> Nat { minus(Nat.from_u64(1).shl(exponent), 1) }

fn expect_same_as_division(root: Nat, exponent: Exponent) {
  count = limb_count(exponent)
  square = root.mul(root)
  var residue = List.filled(count, u64(0xdead))
  quotient = square_minus_two(square.low_limbs(2 * count), exponent, edit residue)

  // Adding the modulus keeps the dividend positive, and adds 1 to the quotient.
  dividend = minus(square.add(modulus(exponent)), 2)
  expected = dividend.div_rem(modulus(exponent)) else panic("the modulus isn't 0")
  expect Nat.from_limbs(residue) == expected.remainder
  expect remainder.add(quotient, 1) == remainder.of_limbs(expected.quotient.limbs)
}

test "every residue of the smallest exponents" {
  for exponent in 2..=9 {
    for root in 0..(1 << exponent) - 1 {
      expect_same_as_division(Nat.from_u64(u64(root)), exponent)
    }
  }
}

test "residues whose carries and borrows cross every limb" {
  exponent = each(61, 63, 64, 65, 127, 128, 129, 521)
  for small in 0..4 {
    expect_same_as_division(Nat.from_u64(u64(small)), exponent)
    expect_same_as_division(minus(modulus(exponent), u64(small + 1)), exponent)
  }

  for bit in 0..exponent {
    power = Nat.from_u64(1).shl(bit)
    expect_same_as_division(power, exponent)
    expect_same_as_division(minus(power, 1), exponent)
  }
}

test "any residue" (limbs: List<u64>, extra_bits: u8) {
  root = Nat.from_limbs(limbs)
  expect_same_as_division(root, root.bit_length() + 2 + Int(extra_bits) % 70)
}
