fn confirmed(exponent: Exponent, candidate: u64) -> Text? {
  confirm(exponent, candidate).map(factor => factor.text())
}

test confirmed {
  11, 23                     => "23"
  11, 47                     => none
  11, 0                      => none
  11, 1                      => none
  11, 2047                   => none
  67, 761_838_257_287        => "761838257287"
  64, 0xffff_ffff_ffff_ffff  => none
  128, 0xffff_ffff_ffff_ffff => "18446744073709551615"
}

fn composite_factor(exponent: Exponent) -> Text? {
  of_composite_exponent(exponent).map(factor => factor.text())
}

test composite_factor {
  2    => none
  4    => "3"
  11   => none
  35   => "31"
  3721 => "2305843009213693951"
  4489 => "2^67-1"
}

// Returns what bad memory could make of this factor.
pub fn with_divisor(found: Factor, divisor: Divisor) -> Factor { Factor { ..found, divisor } }

pub fn with_wrong_bit(found: Factor, bit: Int) -> List<Factor> {
  var damaged = List<Factor>()
  if Exponent.of(found.exponent ^ (1 << (bit % 32))) is some(exponent) {
    damaged.push(Factor { ..found, exponent })
  }

  match found.divisor {
    :number(number) => damaged.push(with_divisor(found, :number(number ^ (u64(1) << bit))))
    :mersenne(divisor) => if Exponent.of(divisor ^ (1 << (bit % 32))) is some(wrong) {
      damaged.push(with_divisor(found, :mersenne(wrong)))
    }
  }

  damaged
}
