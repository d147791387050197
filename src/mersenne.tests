import ./model

test smallest_divisor {
  2             => 2
  3             => 3
  4             => 2
  49            => 7
  4_293_001_441 => 65_521
  4_294_967_291 => 4_294_967_291
  4_294_967_295 => 3
}

test "no smaller number divides the exponent" {
  for exponent in 2..1000 {
    for smaller in 2..smallest_divisor(exponent) { expect exponent % smaller != 0 }
  }
}

test "the smallest divisor is the one that division finds" {
  first = each(2, 65_521 * 65_521 - 1000, 0xffff_ffff - 2000)
  for exponent in first..=first + 2000 {
    expect smallest_divisor(exponent) == model.smallest_divisor(exponent)
  }
}
