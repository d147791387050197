import ./model

fn confirmed(exponent: Exponent, candidate: u64) -> Text? {
  confirm(exponent, U128 { low: candidate }).map(factor => factor.text())
}

test confirmed {
  11, 23                     => "23"
  11, 47                     => none
  11, 0                      => none
  11, 1                      => none
  11, 2047                   => none
  67, 761_838_257_287        => "761838257287"
  64, 0xffff_ffff_ffff_ffff  => none
  128, 0xffff_ffff_ffff_ffff => "18446744073709551615"
}

pub fn decimal(digits: Str) -> U128 { U128.read(digits) else panic("it's below 2^128") }

fn is_confirmed(exponent: Exponent, digits: Str) -> Bool {
  found = confirm(exponent, decimal(digits)) else return false
  expect found.text() == digits
  true
}

test is_confirmed {
  137, "32032215596496435569"                              => true
  137, "32032215596496435596"                              => false
  139, "32032215596496435569"                              => false
  2_944_999, "314584703073057080643101377"                 => true
  4_293_418_523, "319062121300774581789324783965665833217" => true

  // The low 64 bits of these are 23, 0 and 1.
  11, "18446744073709551639"                               => false
  137, "18446744073709551616"                              => false
  128, "18446744073709551617"                              => true

  // These are 2^67 - 1, 2^127 - 1 and 2^128 - 1.
  67, "147573952589676412927"                              => false
  134, "147573952589676412927"                             => true
  127, "170141183460469231731687303715884105727"           => false
  254, "170141183460469231731687303715884105727"           => true
  128, "340282366920938463463374607431768211455"           => false
  256, "340282366920938463463374607431768211455"           => true
}

test "2^d - 1 and its neighbors are confirmed just when plain division says so" {
  bits = each(2..=128)
  ones = u128.max_value.shr(128 - bits)
  for candidate in [ones.wrapping_sub(U128 { low: 1 }), ones, ones.wrapping_add(U128 { low: 2 })] {
    divisor = Nat.from_limbs([candidate.low, candidate.high])
    for exponent in 2..=260 {
      number = model.mersenne_number(exponent)
      is_factor = candidate != U128 { low: 1 }
        and divisor != number
        and model.modulo(number, divisor).is_zero()
      expect (confirm(exponent, candidate) is not none) == is_factor
    }
  }
}

fn composite_factor(exponent: Exponent) -> Text? {
  of_composite_exponent(exponent).map(factor => factor.text())
}

test composite_factor {
  2    => none
  4    => "3"
  11   => none
  35   => "31"
  3721 => "2305843009213693951"
  4489 => "2^67-1"
}

// Returns what bad memory could make of this factor.
pub fn with_divisor(found: Factor, divisor: Divisor) -> Factor { Factor { ..found, divisor } }

pub fn with_wrong_bit(found: Factor, bit: Int) -> List<Factor> {
  var damaged = List<Factor>()
  if Exponent.of(found.exponent ^ (1 << (bit % 32))) is some(exponent) {
    damaged.push(Factor { ..found, exponent })
  }

  match found.divisor {
    :number(number) =>
      damaged.push(with_divisor(found, :number(number.bit_xor(U128 { low: 1 }.shl(bit)))))
    :mersenne(divisor) => if Exponent.of(divisor ^ (1 << (bit % 32))) is some(wrong) {
      damaged.push(with_divisor(found, :mersenne(wrong)))
    }
  }

  damaged
}
