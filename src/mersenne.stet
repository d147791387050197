// The numbers that this program tests.
import ./small_primes

pub type Exponent = Int where 2 <= it <= 0xffff_ffff

pub spec fn mersenne(exponent: Int) -> Int { Int(2).power(exponent) - 1 }

// Returns the exponent itself if it's prime.
pub fn smallest_divisor(exponent: Exponent) -> Exponent {
  claim result <= exponent and exponent % result == 0
  claim every smaller in 2..result { exponent % smaller != 0 }

  if exponent % 2 == 0 { 2 } else { small_primes.smallest_divisor(u32(exponent)) }
}
