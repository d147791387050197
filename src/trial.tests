import ./factor

fn smallest_factor(exponent: Exponent, bits: Bits) -> u64? {
  find_factor(exponent, span(exponent, bits))
}

test smallest_factor {
  2, 64             => none
  3, 64             => none
  31, 64            => none
  11, 0             => none
  11, 4             => none
  11, 5             => 23
  29, 64            => 233
  67, 27            => none
  67, 28            => 193_707_721
  4_294_967_291, 33 => 8_589_934_583
}

test "agrees with trying every odd number" {
  for exponent in 3..200 {
    if smallest_divisor(exponent) != exponent { continue }
    var expected: u64? = none
    for odd in reverse 1..2048 {
      if factor.confirm(exponent, u64(2 * odd + 1)) is not none { expected = u64(2 * odd + 1) }
    }

    expect smallest_factor(exponent, 12) == expected
  }
}

test "a factor is found wherever it falls in the span" {
  before = each(0, 1, 2, 3, 4, 5, sieve_size - 1, sieve_size, sieve_size + 1)
  k = 5_685_360_129  // This gives Cole's larger factor of 2^67 - 1.
  expect find_factor(67, Span { next: k - before, end: k + 1 }) == 761_838_257_287
  expect find_factor(67, Span { next: k - before, end: k }) is none
}

test "the last candidates fit in 64 bits" {
  exponent = each(131, 1_000_003, 4_294_967_291)
  end = span(exponent, 64).end
  expect i128(candidate(exponent, end - 1)) + 2 * exponent > u64.max_value()
  expect find_factor(exponent, Span { next: end - 1000, end }) is none
}

test "the sieve drops only candidates of the wrong form or with a small factor" (start: u32) {
  exponent = each(3, 101, 1_000_003)
  var is_ruled_out = [false; 64]
  sieve(sieve_strides(exponent, 100), start, edit is_ruled_out)
  for offset, is_out in is_ruled_out {
    number = candidate(exponent, start + offset)
    divisors = List.filled_by(min(2 * exponent, 100) - 1, i => u64(i + 2))
    expect is_out == (number % 8 is 3 | 5 or divisors.any(divisor => number % divisor == 0))
  }
}
