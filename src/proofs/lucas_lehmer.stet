part of lucas_lehmer

proof fn exact_step_passes(exponent: Exponent, before: Int, quotient: Remainder) {
  require 0 <= before < mersenne(exponent)

  spec number = mersenne(exponent)
  spec small = Int(remainder.modulus)
  spec dividend = before * before - 2 + number
  claim before * before < number * number
  claim if (quotient + 1) % small == dividend / number % small {
    balances(exponent, before % small, quotient, dividend % number)
  }
}
