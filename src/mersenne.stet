// The numbers that this program tests.
import ./small_primes

pub type Exponent = Int where 2 <= it <= 0xffff_ffff

pub spec fn mersenne(exponent: Int) -> Int { Int(2).power(exponent) - 1 }

// Returns the exponent itself if it's prime.
pub fn smallest_divisor(exponent: Exponent) -> Exponent {
  claim result <= exponent and exponent % result == 0
  claim every smaller in 2..result { exponent % smaller != 0 }

  if exponent % 2 == 0 { 2 } else { small_primes.smallest_divisor(u32(exponent)) }
}

// This is the Miller-Rabin test. No composite number of 32 bits passes it to all three of these
// bases (Jaeschke, 1993).
pub fn is_prime(exponent: Exponent) -> Bool {
  bases: [u64; 3] = [2, 7, 61]
  bases.all(base => base == u64(exponent) or is_probable_prime(u64(exponent), base))
}

fn is_probable_prime(number: u64, base: u64) -> Bool {
  twos = (number - 1).trailing_zeros()
  odd = (number - 1) >> twos
  var power = u64(1)
  for bit in reverse 0..odd.bit_width() {
    power = power * power % number
    if (odd >> bit) & 1 == 1 { power = power * base % number }
  }

  if power == 1 { return true }
  for _ in 0..twos {
    if power == number - 1 { return true }
    power = power * power % number
  }

  false
}
