test smallest_divisor {
  2             => 2
  3             => 3
  4             => 2
  49            => 7
  4_293_001_441 => 65_521
  4_294_967_291 => 4_294_967_291
  4_294_967_295 => 3
}

test "no smaller number divides the exponent" {
  for exponent in 2..1000 {
    for smaller in 2..smallest_divisor(exponent) { expect exponent % smaller != 0 }
  }
}

test "the smallest divisor is the one that division finds" {
  first = each(2, 65_521 * 65_521 - 1000, 0xffff_ffff - 2000)
  for exponent in first..=first + 2000 {
    var divisor = 2
    while exponent % divisor != 0 and divisor * divisor < exponent { divisor += 1 }
    expect smallest_divisor(exponent) == if exponent % divisor == 0 { divisor } else { exponent }
  }
}

test "the quick test for primes agrees with division" {
  first = each(2, 4_294_966_000)
  for exponent in first..first + if first == 2 { 100_000 } else { 1296 } {
    expect is_prime(exponent) == (smallest_divisor(exponent) == exponent)
  }
}

test "composite numbers that pass to some of the bases aren't taken for primes" {
  expect not is_prime(each(2047, 79_381, 314_821, 916_327, 3_215_031_751))
}
