import u128 { U128 }
import ./factor
import ./mersenne { smallest_divisor }

fn smallest_factor(exponent: Exponent, bits: Bits) -> u64? {
  find_factor(exponent, span(exponent, bits))
}

test smallest_factor {
  2, 64             => none
  3, 64             => none
  31, 64            => none
  11, 0             => none
  11, 4             => none
  11, 5             => 23
  29, 64            => 233
  67, 27            => none
  67, 28            => 193_707_721
  4_294_967_291, 33 => 8_589_934_583
}

test "agrees with trying every odd number" {
  for exponent in 3..200 {
    if smallest_divisor(exponent) != exponent { continue }
    var expected: u64? = none
    for odd in reverse 1..2048 {
      if factor.confirm(exponent, U128 { low: u64(2 * odd + 1) }) is not none {
        expected = u64(2 * odd + 1)
      }
    }

    expect smallest_factor(exponent, 12) == expected
  }
}

test "a factor is found wherever it falls in the span" {
  before = each(0, 1, 2, 3, 4, 5, wheel - 1, wheel, wheel + 1, 32_767, 32_768, 32_769, 70_000)
  k = 5_685_360_129  // This gives Cole's larger factor of 2^67 - 1.
  expect find_factor(67, Span { next: k - before, end: k + 1 }) == 761_838_257_287
  expect find_factor(67, Span { next: k - before, end: k }) is none
}

test "the last candidates fit in 64 bits" {
  exponent = each(131, 1_000_003, 4_294_967_291)
  end = span(exponent, 64).end
  expect i128(candidate(exponent, end - 1)) + 2 * exponent > u64.max_value()
  expect find_factor(exponent, Span { next: end - 1000, end }) is none
}

test "the smallest of several factors is found, though another's class comes first" {
  // These have the factors 233, 1103 and 2089, and 431, 9719 and 2099863.
  expect find_factor(29, Span { next: 5, end: 1000 }) == 1103
  expect find_factor(43, Span { next: 6, end: 30_000 }) == 9719
  expect find_factor(43, Span { next: 114, end: 30_000 }) == 2_099_863
}

test "a factor is found on either side of a stretch's end" {
  k = 1_445_580  // This gives Cole's smaller factor of 2^67 - 1.
  for next in k / 4 - 1..=k / 4 + 1 {
    expect find_factor(67, Span { next, end: k + 1 }) == 193_707_721
  }
}

test "the sieve drops only candidates of the wrong form or with a small factor" (
  start: u32,
  class: u16,
) {
  exponent = each(3, 101, 1_000_003)
  ks = Span { next: 1 + Int(start), end: 1 + Int(start) + 200 * wheel }
  k = ks.next + class % wheel
  var kept = List<u16>()
  if can_hold_factor(exponent, k) {
    marks = sieve_class(ks, class % wheel, sieve_strides(exponent, ks))
    kept.grow_to(batch_size, 0)
    count = marks.list_batch(0, edit kept)
    kept.truncate(count)
  }

  divisors = List.filled_by(min(2 * exponent, 100) - 1, i => u64(i + 2))
  for term in 0..200 {
    number = candidate(exponent, k + wheel * term)
    is_out = number % 8 is 3 | 5 or divisors.any(divisor => number % divisor == 0)
    expect kept.has(u16(term)) != is_out
  }
}

test "the longest stretch is sieved by every prime, each at its own multiples" {
  exponent = each(65_521, 136_279_841, 4_294_967_291)
  end = span(exponent, 64).end
  ks = Span { next: end - longest_stretch, end }
  strides = sieve_strides(exponent, ks)
  expect strides.map(stride => Int(stride.prime))
    == sieve.primes.filter(prime => prime > 7 and prime != exponent).map(prime => Int(prime))

  class = each(0, wheel - 1)
  var is_out = List.filled(longest_stretch / wheel, false)
  for stride in strides {
    first = (Int(stride.first) + class * stride.per_class) % stride.prime
    for term in first..is_out.size by Int(stride.prime) {
      is_out[term] = candidate(exponent, ks.next + class + wheel * term) % stride.prime == 0
    }
  }

  marks = sieve_class(ks, class, strides)
  var offsets = List.filled(batch_size, u16(0))
  for first in 0..marks.end() by batch_size {
    count = marks.list_batch(first, edit offsets)
    expect offsets[..count].list() == List
      .filled_by(batch_size, offset => u16(offset))
      .filter(offset => not is_out[first + offset])
  }
}
