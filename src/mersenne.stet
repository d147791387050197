// The numbers that this program tests.
import ./small_primes

pub type Exponent = Int where 2 <= it <= 0xffff_ffff

pub spec fn mersenne(exponent: Int) -> Int { Int(2).power(exponent) - 1 }

// Returns the exponent itself if it's prime.
pub fn smallest_divisor(exponent: Exponent) -> Exponent {
  claim result <= exponent and exponent % result == 0
  claim every smaller in 2..result { exponent % smaller != 0 }

  if exponent % 2 == 0 { 2 } else { small_primes.smallest_divisor(u32(exponent)) }
}

// This is the Miller-Rabin test. No composite number of 32 bits passes it to all three of these
// bases (Jaeschke, 1993).
pub fn is_prime(exponent: Exponent) -> Bool {
  bases: [u64; 3] = [2, 7, 61]
  bases.all(base => base == u64(exponent) or is_probable_prime(u64(exponent), base))
}

fn is_probable_prime(number: u64, base: u64) -> Bool {
  twos = (number - 1).trailing_zeros()
  odd = (number - 1) >> twos
  var power = u64(1)
  for bit in reverse 0..odd.bit_width() {
    power = power * power % number
    if (odd >> bit) & 1 == 1 { power = power * base % number }
  }

  if power == 1 { return true }
  for _ in 0..twos {
    if power == number - 1 { return true }
    power = power * power % number
  }

  false
}

test smallest_divisor {
  2             => 2
  3             => 3
  4             => 2
  49            => 7
  4_293_001_441 => 65_521
  4_294_967_291 => 4_294_967_291
  4_294_967_295 => 3
}

test "no smaller number divides the exponent" {
  for exponent in 2..1000 {
    for smaller in 2..smallest_divisor(exponent) { expect exponent % smaller != 0 }
  }
}

test "the smallest divisor is the one that division finds" {
  first = each(2, 65_521 * 65_521 - 1000, 0xffff_ffff - 2000)
  for exponent in first..=first + 2000 {
    var divisor = 2
    while exponent % divisor != 0 and divisor * divisor < exponent { divisor += 1 }
    expect smallest_divisor(exponent) == if exponent % divisor == 0 { divisor } else { exponent }
  }
}

test "the quick test for primes agrees with division" {
  first = each(2, 4_294_966_000)
  for exponent in first..first + if first == 2 { 100_000 } else { 1296 } {
    expect is_prime(exponent) == (smallest_divisor(exponent) == exponent)
  }
}

test "composite numbers that pass to some of the bases aren't taken for primes" {
  expect not is_prime(each(2047, 79_381, 314_821, 916_327, 3_215_031_751))
}
