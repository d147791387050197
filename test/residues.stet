// Residues to square, for long_numbers.stet and src/squarer.tests.
import random
import /src/lucas_lehmer { State }
import /src/mersenne { Exponent }
import /src/reduce { limb_count }
import /src/remainder

// Returns the state that has these limbs, cut to a residue.
pub fn state_of(exponent: Exponent, take limbs: List<u64>) -> State {
  limbs.grow_to(limb_count(exponent), 0)
  limbs.truncate(limb_count(exponent))
  limbs[limbs.size - 1] &= (u64(1) << (exponent % 64)) - 1
  if limbs.sum(limb => limb.count_ones()) == exponent { limbs[0] -= 1 }
  check = remainder.of_limbs(limbs)
  State.from_parts(exponent, 0, limbs, check) else panic("it fits")
}

pub fn random_limbs(exponent: Exponent) -> List<u64> {
  var rng = random.new(u64(exponent)), limbs = List.filled(limb_count(exponent), u64(0))
  for edit limb in limbs {
    limb = (u64(rng.below(1 << 32)) << 32) | u64(rng.below(1 << 32))
  }

  limbs
}
