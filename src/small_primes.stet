// The odd primes below 2^16. An odd composite number of 32 bits is a multiple of one of them.
// They tell which exponents are prime, and the sieve rules out candidate factors by them.
//
// Division is too slow to try them all on each exponent of a wide range. But modulo 2^32, a
// multiple times its prime's inverse is their quotient, and any other number's product is larger.
pub type Primes {
  pub readonly values: List<u32>,
  inverses: List<u32>,
  largest_quotients: List<u32>,
}
  claim @inverses.size == @values.size and @largest_quotients.size == @values.size
  claim every i, value in @values {
    3 <= value < 1 << 16
      and value *% @inverses[i] == 1
      and @largest_quotients[i] == 0xffff_ffff / value
  }
  claim are_rising(@values)
  claim every number in 3..1 << 16 { number % 2 == 0 or has_divisor(@values, number) }

pub const primes: Primes = Primes.find()

// This many are ruled out side by side.
const group_size = 128

spec fn are_rising(values: [u32]) -> Bool {
  every i in 0..values.size {
    every j in 0..i { values[j] < values[i] }
  }
}

spec fn has_divisor(values: [u32], number: Int) -> Bool {
  any value in values { 3 <= value <= number and number % value == 0 }
}

fn Primes.find() -> Primes {
  var values = List<u32>()
  for number in 3..1 << 16 {
    invariant are_rising(values) and every value in values { 3 <= value < number }

    // There are 53 odd primes below 2^8.
    if number % 2 == 1 and not values.first_items(53).any(value => number % value == 0) {
      values.push(u32(number))
    }
  }

  Primes {
    values,
    inverses: values.map(inverse),
    largest_quotients: values.map(value => u32.max_value() / value),
  }
}

// Each of Newton's steps doubles the low bits that are right, of which an odd number starts with 3.
fn inverse(odd: u32) -> u32 {
  claim odd *% result == 1

  var guess = odd
  for _ in 0..4 { guess = guess *% (2 -% odd *% guess) }
  if odd *% guess != 1 { panic("an odd number has an inverse") }
  guess
}

// Returns the odd number's smallest divisor, which is itself if it's prime.
pub fn smallest_divisor(number: u32) -> u32 {
  require number >= 3 and number % 2 == 1
  claim 3 <= result <= number and number % result == 0
  claim every smaller in 2..result { number % smaller != 0 }

  var start = 0
  while start < primes.values.size and primes.values[start] * primes.values[start] <= number {
    invariant start <= primes.values.size
      and every at in 0..start { number % primes.values[at] != 0 }

    end = min(start + group_size, primes.values.size)
    if primes.first_divisor(number, start, end) is some(at) {
      proof none_below(primes, number, at, primes.values[at])
      return primes.values[at]
    }

    start = end
  }

  spec root = if start < primes.values.size { Int(primes.values[start]) } else { 1 << 16 }
  proof none_below(primes, number, start, root)
  prove every larger in root..number { number % larger != 0 } by {
    divisors_pair_up(number, larger, root)
  }

  number
}

// Returns the position of the first of these primes that divides the number.
inline fn Primes.first_divisor(self, number: u32, start: Size, end: Size) -> Size? {
  require start <= end <= @values.size
  claim if result is some(at) { start <= at < end and number % @values[at] == 0 }
  claim every at in start..(result else end) { number % @values[at] != 0 }

  prove every at in start..end {
    if number % @values[at] == 0 { number *% @inverses[at] <= @largest_quotients[at] }
  }

  // Most numbers have a divisor at the start of the first group.
  if start > 0 and not has_quotient(number, @inverses[start..end], @largest_quotients[start..end]) {
    return none
  }

  for at in start..end {
    if number *% @inverses[at] <= @largest_quotients[at] and number % @values[at] == 0 { return at }
  }

  none
}

simd fn has_quotient(number: u32, inverses: [u32], largest_quotients: [u32]) -> Bool {
  require inverses.size == largest_quotients.size
  claim result or every at in 0..inverses.size { number *% inverses[at] > largest_quotients[at] }

  var found = u32(0)
  for at in 0..inverses.size {
    found |= u32(number *% inverses[at] <= largest_quotients[at])
  }

  found != 0
}

// A number that none of the first primes divides has no divisor below the next.
proof fn none_below(table: Primes, number: Int, count: Int, limit: Int) {
  require number >= 3 and number % 2 == 1, 0 <= count <= table.values.size, limit <= 1 << 16
  require count == table.values.size or limit == table.values[count]
  require every at in 0..count { number % table.values[at] != 0 }
  claim every smaller in 2..limit { number % smaller != 0 }
}

// A divisor above the square root has a partner below it.
proof fn divisors_pair_up(number: Int, larger: Int, root: Int) {
  require 2 <= root <= larger < number < root * root
  claim if number % larger == 0 {
    2 <= number / larger < root and number % (number / larger) == 0
  }
}
