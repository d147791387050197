part of remainder

// Since 2^61 is 1 modulo 2^61 - 1, the powers of two repeat.
proof fn powers_repeat(exponent: Int) {
  require exponent >= 0
  decreases exponent
  claim Int(2).power(exponent) % modulus == Int(2).power(exponent % bits)

  if exponent >= bits {
    powers_repeat(exponent - bits)
    power_of_sum(2, bits, exponent - bits)
  }
}

// One step of Horner's rule. A row of limbs weighs 2^512, whose remainder is 2^24.
spec fn is_next_sum(sum: Int, higher: Int, limb: Int) -> Bool {
  (sum - (higher << 24) - limb) % modulus == 0
}

proof fn last_row(limbs: [u64], sums: [u64]) {
  require limbs.size <= sums.size
  require every k in 0..sums.size { sums[k] % modulus == (limbs.get(k) else 0) % modulus }
  decreases sums.size
  claim limbs_value(sums) % modulus == limbs_value(limbs) % modulus

  if sums.size > 0 { last_row(limbs[min(1, limbs.size)..], sums[1..]) }
}

proof fn lanes_add_up(row: [u64], higher: [u64], sums: [u64]) {
  require row.size == sums.size, higher.size == sums.size
  require every k in 0..sums.size { is_next_sum(sums[k], higher[k], row[k]) }
  decreases sums.size
  claim is_next_sum(limbs_value(sums), limbs_value(higher), limbs_value(row))

  if sums.size > 0 { lanes_add_up(row[1..], higher[1..], sums[1..]) }
}

proof fn row_weight(sum: Int, higher: Int, row: Int, rest: Int) {
  require sum >= 0, higher >= 0, row >= 0, rest >= 0
  require is_next_sum(sum, higher, row), higher % modulus == rest % modulus
  claim sum % modulus == (row + (1 << 512) * rest) % modulus

  times = (sum - (higher << 24) - row) / modulus + ((higher / modulus - rest / modulus) << 24)
  division_is_unique(
    row + (1 << 512) * rest,
    modulus,
    sum / modulus - times + (1 << 512) / modulus * rest,
    sum % modulus,
  )
}

proof fn next_row(limbs: [u64], higher: [u64], sums: [u64]) {
  require limbs.size >= lanes, higher.size == lanes, sums.size == lanes
  require limbs_value(higher) % modulus == limbs_value(limbs[lanes..]) % modulus
  require every k in 0..lanes { is_next_sum(sums[k], higher[k], limbs[k]) }
  claim limbs_value(sums) % modulus == limbs_value(limbs) % modulus

  (row, rest) = (limbs[..lanes], limbs[lanes..])
  prove limbs_value(limbs) == limbs_value(row) + (1 << 512) * limbs_value(rest) by {
    prove big.place_value(16) == 1 << 512
  }

  lanes_add_up(row, higher, sums)
  row_weight(limbs_value(sums), limbs_value(higher), limbs_value(row), limbs_value(rest))
}
