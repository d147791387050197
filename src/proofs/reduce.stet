part of reduce

// Each limb of `to` is what's left of its limb in `from` after dividing by `unit`, below the bits
// that the next one loses.
proof fn shifted_value(from: [u64], unit: Int, to: [u64]) {
  require unit >= 1, from.size > to.size, limbs_value(from) < unit * weight(to.size), unit < 1 << 64
  require every i in 0..to.size { is_shifted(from[i], from[i + 1], unit, to[i]) }
  decreases to.size
  claim limbs_value(from) == limbs_value(to) * unit + from[0] % unit

  if to.size > 0 { shifted_value(from[1..], unit, to[1..]) }
}

spec fn is_shifted(low: Int, high: Int, unit: Int, shifted: Int) -> Bool {
  opaque
  unit >= 1 and shifted * unit + low % unit == low + (1 << 64) * (high % unit)
}

proof fn shifted_limb(low: u64, high: u64, bits: Int) {
  require 0 <= bits < 64
  claim is_shifted(low, high, 1 << bits, (low >> bits) | ((high <<% 1) <<% (63 - bits)))
}

// The top limb's unit is the bit that weighs 2^p.
proof fn top_unit(exponent: Exponent) {
  claim weight(exponent / 64) * (1 << (exponent % 64)) == mersenne(exponent) + 1
  claim weight(exponent / 64 + 1) >= 2 * (mersenne(exponent) + 1)
  claim mersenne(exponent) >= 3

  limbs.weight_is_power(exponent / 64, exponent % 64)
  limbs.weight_is_power(exponent / 64 + 1, 0)
}

// The high half of a residue's square fits in a residue's limbs.
proof fn high_half_fits(square: [u64], exponent: Exponent) {
  spec top = exponent / 64

  require square.size > top

  claim if limbs_value(square) < mersenne(exponent) * mersenne(exponent) {
    limbs_value(square[top..]) < (1 << (exponent % 64)) * weight(top + 1)
  }

  top_unit(exponent)
  limbs.split_at(square, top)
  if limbs_value(square) < mersenne(exponent) * mersenne(exponent) {
    prove weight(top) * limbs_value(square[top..]) < (mersenne(exponent) + 1) * weight(top + 1)
  }
}

proof fn halves(square: [u64], exponent: Exponent, high: Int) {
  spec top = exponent / 64
  spec unit = 1 << (exponent % 64)
  spec modulus = mersenne(exponent)

  require square.size > top, limbs_value(square[top..]) == high * unit + square[top] % unit
  require limbs_value(square) < modulus * modulus

  spec low = limbs_value(square[..top]) + weight(top) * (square[top] % unit)
  claim limbs_value(square) == high * modulus + high + low
  claim 0 <= low <= modulus, high < modulus

  top_unit(exponent)
  limbs.split_at(square, top)
}

// What masking the top limb does to a number that has a carry there, or that went below zero.
proof fn masked(before: [u64], exponent: Exponent, after: [u64]) {
  spec top = exponent / 64
  spec unit = 1 << (exponent % 64)
  spec power = mersenne(exponent) + 1

  require before.size == top + 1, after.size == top + 1
  require after[..top] == before[..top], after[top] == before[top] % unit

  claim if power <= limbs_value(before) < 2 * power {
    limbs_value(after) == limbs_value(before) - power
  }

  claim if limbs_value(before) >= weight(top + 1) - power {
    limbs_value(after) == limbs_value(before) - weight(top + 1) + power
  }

  top_unit(exponent)
  limbs.split_top(before)
  limbs.split_top(after)
  limbs.next_weight(top)
  limbs.compare_top(before, 2 * unit)
  limbs.compare_top(before, (1 << 64) - unit)
  prove if unit <= before[top] < 2 * unit { after[top] == before[top] - unit }
  prove if before[top] >= (1 << 64) - unit { after[top] == before[top] - (1 << 64) + unit }
}

proof fn compare_with_modulus(residue: [u64], exponent: Exponent) {
  spec top = exponent / 64
  spec mask = (1 << (exponent % 64)) - 1
  spec is_below = limbs_value(residue) < mersenne(exponent)

  require residue.size == top + 1

  claim if residue[top] != mask { is_below == (residue[top] < mask) }
  claim if residue[top] == mask {
    is_below == any limb in residue[..top] { limb != u64.max_value() }
  }

  top_unit(exponent)
  limbs.split_top(residue)
  limbs.largest_has_full_limbs(residue[..top])
}
