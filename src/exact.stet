// Squares without floats.
import big { Nat }

pub fn square_exactly(number: [u64], edit square: [u64]) {
  root = Nat.from_limbs(number)
  square.copy_from(root.mul(root).low_limbs(square.size))
}
