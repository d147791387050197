part of trial

proof fn remainder_of_product(a: Int, b: Int, modulus: Int) {
  require a >= 0, b >= 0, modulus > 0
  claim (a % modulus) * (b % modulus) % modulus == a * b % modulus
}

// An odd divisor of x^2 - 2 is 1 or 7 modulo 8. Otherwise its cofactor, for an odd x below it,
// would be a smaller one that isn't.
proof fn two_is_a_square(x: Int, divisor: Int, cofactor: Int) {
  require x >= 0, divisor >= 1, divisor % 2 == 1, x * x - 2 == divisor * cofactor
  decreases divisor
  claim divisor % 8 == 1 or divisor % 8 == 7

  if divisor > 1 {
    (times, rest) = (x / divisor, x % divisor)
    odd = if rest % 2 == 1 { rest } else { divisor - rest }
    steps = if rest % 2 == 1 { times } else { times + 1 }
    smaller = cofactor - 2 * x * steps + steps * steps * divisor
    prove odd * odd - 2 == divisor * smaller
    prove odd * odd % 8 == 1 by { remainder_of_product(odd, odd, 8) }

    prove odd * odd <= divisor * divisor
    remainder_of_product(divisor, smaller, 8)
    prove (divisor % 8) * (smaller % 8) % 8 == 7
    two_is_a_square(odd, smaller, divisor)
  }
}

// For an odd exponent, twice the number is the square of 2^((p + 1) / 2), less 2.
proof fn factor_is_1_or_7(exponent: Exponent, divisor: Int) {
  require exponent % 2 == 1, divisor >= 1, divisor % 2 == 1, mersenne(exponent) % divisor == 0
  claim divisor % 8 == 1 or divisor % 8 == 7

  half = (exponent + 1) / 2
  power_of_sum(2, half, half)
  two_is_a_square(Int(2).power(half), divisor, 2 * (mersenne(exponent) / divisor))
}

proof fn no_small_divisor(exponent: Exponent, k: Int, divisor: Int) {
  require gives_prime_factor(exponent, k), divisor >= 2
  claim if divisor <= 2 * exponent { (2 * k * exponent + 1) % divisor != 0 }
}

proof fn class_holds_factor(exponent: Exponent, k: Int, term: Int) {
  spec number = 2 * k * exponent + 1

  require k >= 0, term >= 0, gives_prime_factor(exponent, k + wheel * term)

  claim number % 8 == 1 or number % 8 == 7
  claim number % 3 != 0 and number % 5 != 0 and (number % 7 != 0 or exponent == 3)

  factor = 2 * (k + wheel * term) * exponent + 1
  factor_is_1_or_7(exponent, factor)
  no_small_divisor(exponent, k + wheel * term, 3)
  no_small_divisor(exponent, k + wheel * term, 5)
  no_small_divisor(exponent, k + wheel * term, 7)
}

// The prime divides the term `first` of the first class, and a class's candidates are as far on
// from the last class's as `per_class` terms take them back.
spec fn Stride.is_for(self, exponent: Exponent, next: Int) -> Bool {
  step = 2 * wheel * exponent
  2 <= @prime <= 2 * exponent
    and is_multiple_after(2 * next * exponent + 1, @first, step, @prime)
    and is_multiple_after(2 * exponent, @per_class, step, @prime)
}

spec fn is_multiple_after(start: Int, steps: Int, step: Int, prime: Int) -> Bool {
  opaque
  prime > 0 and (start + steps * step) % prime == 0
}

proof fn hit_is_multiple(stride: Stride, exponent: Exponent, next: Int, class: Int, term: Int) {
  require next >= 1, class >= 0, term >= 0, stride.is_for(exponent, next), stride.hits(class, term)

  spec number = 2 * (next + class + wheel * term) * exponent + 1
  claim number % stride.prime == 0
}

proof fn strides_miss_factor(
  strides: [Stride],
  exponent: Exponent,
  next: Int,
  class: Int,
  term: Int,
) {
  spec k = next + class + wheel * term

  require next >= 1, class >= 0, term >= 0, gives_prime_factor(exponent, k)
  require every stride in strides { stride.is_for(exponent, next) }

  claim every stride in strides { not stride.hits(class, term) } by {
    if stride.hits(class, term) { hit_is_multiple(stride, exponent, next, class, term) }
  }
}
