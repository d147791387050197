part of trial

// An odd divisor of x^2 - 2 is 1 or 7 modulo 8. Otherwise its cofactor, for an odd x below it,
// would be a smaller one that isn't.
proof fn two_is_a_square(x: Int, divisor: Int, cofactor: Int) {
  require x >= 0, divisor >= 1, divisor % 2 == 1, x * x - 2 == divisor * cofactor
  decreases divisor
  claim divisor % 8 == 1 or divisor % 8 == 7

  if divisor > 1 {
    (times, rest) = (x / divisor, x % divisor)
    odd = if rest % 2 == 1 { rest } else { divisor - rest }
    steps = if rest % 2 == 1 { times } else { times + 1 }
    smaller = cofactor - 2 * x * steps + steps * steps * divisor
    prove odd == x - steps * divisor or odd == steps * divisor - x
    prove odd * odd - 2 == divisor * smaller
    prove odd * odd % 8 == 1 by {
      modular.product(odd, odd, 8)
      cases odd % 8
    }

    prove odd * odd <= divisor * divisor
    prove 1 <= smaller < divisor
    modular.product(divisor, smaller, 8)
    prove (divisor % 8) * (smaller % 8) % 8 == 7
    prove smaller % 8 == 8 - divisor % 8 by { cases divisor % 8, smaller % 8 }
    two_is_a_square(odd, smaller, divisor)
  }
}

// For an odd exponent, twice the number is the square of 2^((p + 1) / 2), less 2.
proof fn factor_is_1_or_7(exponent: Exponent, divisor: Int) {
  require exponent % 2 == 1, divisor >= 1, divisor % 2 == 1, mersenne(exponent) % divisor == 0
  claim divisor % 8 == 1 or divisor % 8 == 7

  half = (exponent + 1) / 2
  power_of_sum(2, half, half)
  prove Int(2).power(half + half) == 2 * Int(2).power(exponent)
  two_is_a_square(Int(2).power(half), divisor, 2 * (mersenne(exponent) / divisor))
}

proof fn no_small_divisor(exponent: Exponent, k: Int, divisor: Int) {
  require gives_prime_factor(exponent, k), divisor >= 2
  claim if divisor <= 2 * exponent { (2 * k * exponent + 1) % divisor != 0 }
}

proof fn class_holds_factor(exponent: Exponent, k: Int, term: Int) {
  spec number = 2 * k * exponent + 1

  require k >= 0, term >= 0, gives_prime_factor(exponent, k + wheel * term)

  claim number % 8 == 1 or number % 8 == 7
  claim number % 3 != 0 and number % 5 != 0 and (number % 7 != 0 or exponent == 3)

  factor = 2 * (k + wheel * term) * exponent + 1
  prove factor == number + 840 * (term * exponent)
  factor_is_1_or_7(exponent, factor)
  no_small_divisor(exponent, k + wheel * term, 3)
  no_small_divisor(exponent, k + wheel * term, 5)
  no_small_divisor(exponent, k + wheel * term, 7)
}

// The prime divides the term `first` of the first class, and a class's candidates are as far on
// from the last class's as `per_class` terms take them back.
spec fn Stride.is_for(self, exponent: Exponent, next: Int) -> Bool {
  step = 2 * wheel * exponent
  2 <= @prime <= 2 * exponent
    and is_multiple_after(2 * next * exponent + 1, @first, step, @prime)
    and is_multiple_after(2 * exponent, @per_class, step, @prime)
}

spec fn is_multiple_after(start: Int, steps: Int, step: Int, prime: Int) -> Bool {
  opaque
  prime > 0 and (start + steps * step) % prime == 0
}

proof fn cancels(start: Int, step: Int, reciprocal: Int, prime: Int) {
  require start >= 0, step >= 0, 0 <= reciprocal < prime, reciprocal * step % prime == 1

  spec steps = start % prime * (prime - reciprocal)
  claim is_multiple_after(start, steps % prime, step, prime)

  (rest, times) = (start % prime, reciprocal * step / prime)
  prove steps * step == rest * (prime * step - times * prime - 1)
  prove steps % prime * step == steps * step - steps / prime * prime * step
  quotient = start / prime + rest * (step - times) - steps / prime * step
  division_is_unique(start + steps % prime * step, prime, quotient, 0)
}

proof fn hit_is_multiple(stride: Stride, exponent: Exponent, next: Int, class: Int, term: Int) {
  require next >= 1, class >= 0, term >= 0, stride.is_for(exponent, next), stride.hits(class, term)

  spec number = 2 * (next + class + wheel * term) * exponent + 1
  claim number % stride.prime == 0

  (prime, step) = (Int(stride.prime), 2 * wheel * exponent)
  at_first = 2 * next * exponent + 1 + stride.first * step
  per_class = 2 * exponent + stride.per_class * step
  laps = term / prime - (stride.first + class * stride.per_class) / prime
  prove term == stride.first + class * stride.per_class + laps * prime
  prove number == at_first + class * per_class + laps * step * prime
  prove at_first == at_first / prime * prime and per_class == per_class / prime * prime
  division_is_unique(number, prime, at_first / prime + class * (per_class / prime) + laps * step, 0)
}

proof fn strides_miss_factor(
  strides: [Stride],
  exponent: Exponent,
  next: Int,
  class: Int,
  term: Int,
) {
  spec k = next + class + wheel * term

  require next >= 1, class >= 0, term >= 0, gives_prime_factor(exponent, k)
  require every stride in strides { stride.is_for(exponent, next) }

  claim every stride in strides { not stride.hits(class, term) } by {
    no_small_divisor(exponent, k, stride.prime)
    if stride.hits(class, term) { hit_is_multiple(stride, exponent, next, class, term) }
  }
}

// What's found in a batch is below every candidate in the later ones.
proof fn batch_is_covered(
  marks: Marks,
  exponent: Exponent,
  start: Int,
  first: Int,
  offsets: [u16],
  found: u64?,
) {
  require marks.has_batch(first, offsets)
  require every offset in offsets {
    is_covered(exponent, start + wheel * (first + offset), found)
  }

  require found is none or any offset in offsets {
    is_at_most(found, 2 * (start + wheel * (first + offset)) * exponent + 1)
  }

  claim every term in first..marks.end() {
    if marks.is_left(term) and (term < first + batch_size or found is not none) {
      is_covered(exponent, start + wheel * term, found)
    }
  }
}
