// Factors that are known to be right. Only this module can make a Factor, so the code that searches
// for one doesn't have to be trusted.
import big { Nat }
import u128 { U128 }
import ./mersenne { Exponent, mersenne, smallest_divisor }

pub type Divisor =
  | number(U128)        // Only a record gives one of more than 64 bits.
  | mersenne(Exponent)  // 2^d - 1, which may be too long to write out

pub type Factor { pub readonly exponent: Exponent, pub readonly divisor: Divisor }
  claim is_proper_factor(value(@divisor), mersenne(@exponent))
  // A checkpoint relies on this, and doesn't save a composite exponent's factor.
  claim if @divisor is :mersenne(divisor) {
    divisor == smallest_divisor(@exponent) and divisor < @exponent
  }

spec fn is_proper_factor(divisor: Int, number: Int) -> Bool {
  1 < divisor < number and number % divisor == 0
}

spec fn value(divisor: Divisor) -> Int {
  match divisor {
    :number(number) => number.value()
    :mersenne(exponent) => mersenne(exponent)
  }
}

// Returns none unless the candidate divides 2^exponent - 1, and is neither 1 nor that number.
pub fn confirm(exponent: Exponent, candidate: U128) -> Factor? {
  claim (result is not none) == is_proper_factor(candidate.value(), mersenne(exponent))
  claim if result is some(factor) {
    factor.exponent == exponent and factor.divisor == :number(candidate)
  }

  if candidate < U128 { low: 2 } or not is_below_mersenne(candidate, exponent) { return none }
  if not divides_mersenne(candidate, exponent) { return none }
  Factor { exponent, divisor: :number(candidate) }
}

// If d divides the exponent, 2^d - 1 divides its number. Returns none for a prime exponent.
pub fn of_composite_exponent(exponent: Exponent) -> Factor? {
  claim if result is some(factor) { factor.exponent == exponent and not factor.is_long() }
  claim if result is not none {
    any smaller in 2..exponent { exponent % smaller == 0 }
  }

  claim if result is none {
    every smaller in 2..exponent { exponent % smaller != 0 }
  }

  divisor = smallest_divisor(exponent)
  if divisor == exponent { return none }
  proof divisor_gives_factor(divisor, exponent)
  Factor { exponent, divisor: :mersenne(divisor) }
}

// Only damage in memory can make this false.
pub fn Factor.is_intact(self) -> Bool {
  claim result

  match @divisor {
    :number(number) => confirm(@exponent, number) is not none
    :mersenne(divisor) => divisor < @exponent and divisor == smallest_divisor(@exponent)
  }
}

// Returns none for a composite exponent's factor, which may be too long.
pub fn Factor.number(self) -> U128? {
  if @divisor is :number(number) { number } else { none }
}

// Returns none for a factor of more than 64 bits too. No search finds one.
pub fn Factor.short_number(self) -> u64? {
  if @divisor is :number(number) and number.high == 0 { number.low } else { none }
}

pub spec fn Factor.is_long(self) -> Bool { @divisor is :number(number) and number.high != 0 }

pub fn Factor.text(self) -> Text {
  match @divisor {
    :number(number) if number.high == 0 => "{number.low}"  // the same, but quicker
    :number(number) => "{number}"
    :mersenne(exponent) if exponent < 64 => "{(u64(1) << exponent) - 1}"
    :mersenne(exponent) => "2^{exponent}-1"
  }
}

fn is_below_mersenne(number: U128, exponent: Exponent) -> Bool {
  claim result == (number.value() < mersenne(exponent))

  proof shift_is_power(exponent)
  proof power_grows_with_exponent(2, 128, exponent)
  if exponent > 128 { return true }

  ones = u128.max_value.shr(128 - exponent)
  prove ones.value() == (1 << exponent) - 1 by {
    pow2_is_shift(128 - exponent)
    shift_of_sum(exponent, 128 - exponent)
  }

  number < ones
}

fn divides_mersenne(number: U128, exponent: Exponent) -> Bool {
  proved require number.value() >= 2
  claim result == (mersenne(exponent) % number.value() == 0)

  proof one_less_is_multiple(Int(2).power(exponent), number.value())
  if number.high == 0 { return power_of_two(exponent, number.low) == 1 }
  modulus = Nat.from_limbs([number.low, number.high])
  proof powers_agree(exponent)
  power = big.pow_mod(Nat.from_u64(2), Nat.from_u64(u64(exponent)), modulus)
  (power else panic("the modulus isn't 0")).to_u64() == 1
}

// Returns 2^exponent modulo the modulus, by plain division.
fn power_of_two(exponent: Size, modulus: u64) -> u64 {
  require modulus >= 2
  decreases exponent
  claim result == Int(2).power(exponent) % modulus

  if exponent == 0 { return 1 }
  root = power_of_two(exponent / 2, modulus)
  half = Int(exponent / 2)
  proof power_of_sum(2, half, half)
  square = multiply(root, root, modulus)
  if exponent % 2 == 0 { return square }
  multiply(square, 2 % modulus, modulus)
}

fn multiply(a: u64, b: u64, modulus: u64) -> u64 {
  require a < modulus
  claim result == a * b % modulus

  (quotient, remainder) = a.mul_high(b).div_wide(a *% b, modulus)
  proof division_is_unique(a * b, modulus, quotient, remainder)
  remainder
}

proof fn one_less_is_multiple(number: Int, modulus: Int) {
  require number >= 1, modulus >= 2
  claim ((number - 1) % modulus == 0) == (number % modulus == 1)
}

proof fn powers_agree(n: Int) {
  decreases n
  claim big.power(2, n) == Int(2).power(n)

  if n > 0 { powers_agree(n - 1) }
}

proof fn power_of_one(n: Int) {
  decreases n
  claim Int(1).power(n) == 1

  if n > 0 { power_of_one(n - 1) }
}

proof fn divisor_gives_factor(divisor: Int, exponent: Int) {
  require 2 <= divisor < exponent, exponent % divisor == 0
  claim is_proper_factor(mersenne(divisor), mersenne(exponent))

  // Modulo 2^d - 1, the number 2^d is 1, and so is every power of it.
  prove mersenne(divisor) >= 3

  power_of_power(2, divisor, exponent / divisor)
  one_less_is_multiple(Int(2).power(divisor), mersenne(divisor))
  power_of_remainder(Int(2).power(divisor), exponent / divisor, mersenne(divisor))
  power_of_one(exponent / divisor)
  one_less_is_multiple(Int(2).power(exponent), mersenne(divisor))
}
