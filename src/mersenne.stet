// The numbers that this program tests.

pub type Exponent = Int where 2 <= it <= 0xffff_ffff

pub spec fn mersenne(exponent: Int) -> Int { Int(2).power(exponent) - 1 }

// Returns the exponent itself if it's prime.
pub fn smallest_divisor(exponent: Exponent) -> Exponent {
  claim result <= exponent and exponent % result == 0
  claim every smaller in 2..result { exponent % smaller != 0 }

  var divisor = 2
  while divisor * divisor <= exponent {
    if exponent % divisor == 0 { return divisor }
    divisor += 1
  }

  prove every larger in divisor..exponent { exponent % larger != 0 } by {
    divisors_pair_up(exponent, larger, divisor)
  }

  exponent
}

// A divisor above the square root has a partner below it.
proof fn divisors_pair_up(number: Int, larger: Int, root: Int) {
  require 2 <= root <= larger < number < root * root
  claim if number % larger == 0 {
    2 <= number / larger < root and number % (number / larger) == 0
  }
}

test smallest_divisor {
  2             => 2
  3             => 3
  4             => 2
  49            => 7
  4_293_001_441 => 65_521
  4_294_967_291 => 4_294_967_291
  4_294_967_295 => 3
}

test "no smaller number divides the exponent" {
  for exponent in 2..1000 {
    for smaller in 2..smallest_divisor(exponent) { expect exponent % smaller != 0 }
  }
}
