// Facts about long numbers, whose limbs are digits in base 2^64, with the lowest first.
import big { limbs_value }

// What the limb at this position counts for.
pub spec fn weight(position: Int) -> Int { big.place_value(2 * position) }

pub proof fn next_weight(position: Int) {
  require position >= 0
  claim weight(position + 1) == (1 << 64) * weight(position)
}

pub proof fn weight_is_power(position: Int, bit: Int) {
  require position >= 0, bit >= 0
  decreases position
  claim weight(position) * (1 << bit) == Int(2).power(64 * position + bit)

  if position == 0 {
    shift_is_power(bit)
  } else {
    weight_is_power(position - 1, bit)
    power_of_sum(2, 64, 64 * (position - 1) + bit)
  }
}

pub proof fn split_at(limbs: [u64], position: Int) {
  require 0 <= position <= limbs.size
  claim limbs_value(limbs)
    == limbs_value(limbs[..position]) + weight(position) * limbs_value(limbs[position..])
  claim limbs_value(limbs[..position]) < weight(position)

  big.value_of_concat(limbs[..position], limbs[position..])
}

pub proof fn split_top(limbs: [u64]) {
  require limbs.size > 0

  spec top = limbs.size - 1
  claim limbs_value(limbs) == limbs_value(limbs[..top]) + weight(top) * limbs[top]
  claim limbs_value(limbs[..top]) < weight(top)
}

pub proof fn compare_top(limbs: [u64], limit: Int) {
  require limbs.size > 0

  spec top = limbs.size - 1
  claim (limbs_value(limbs) < weight(top) * limit) == (limbs[top] < limit)
}

pub proof fn zero_has_zero_limbs(limbs: [u64]) {
  decreases limbs.size
  claim (limbs_value(limbs) == 0) == every limb in limbs { limb == 0 }

  if limbs.size > 0 { zero_has_zero_limbs(limbs[1..]) }
}

pub proof fn largest_has_full_limbs(limbs: [u64]) {
  decreases limbs.size
  claim (limbs_value(limbs) == weight(limbs.size) - 1)
    == every limb in limbs { limb == u64.max_value() }

  if limbs.size > 0 { largest_has_full_limbs(limbs[1..]) }
}
