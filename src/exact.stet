// Squares without floats.
import big { Nat, limbs_value }

pub fn square_exactly(number: [u64], edit square: [u64]) {
  claim if square.size == 2 * number.size {
    limbs_value(square) == limbs_value(number) * limbs_value(number)
  }

  proof square_fits(number)
  root = Nat.from_limbs(number)
  square.copy_from(root.mul(root).low_limbs(square.size))
}

proof fn square_fits(number: [u64]) {
  claim limbs_value(number) * limbs_value(number) < pow256(16 * number.size)

  big.value_upper_bound(number)
  big.limb_place_value(number.size)
  big.limb_place_value(2 * number.size)
  big.exponents_add(2, 64 * number.size, 64 * number.size)
}
