part of lucas_lehmer

proof fn exact_step_passes(exponent: Exponent, before: Int, quotient: Remainder) {
  require 0 <= before < mersenne(exponent)

  spec number = mersenne(exponent)
  spec small = Int(remainder.modulus)
  spec dividend = before * before - 2 + number
  claim before * before < number * number
  claim if (quotient + 1) % small == dividend / number % small {
    balances(exponent, before % small, quotient, dividend % number)
  }

  power_grows_with_exponent(2, 2, exponent)
  modular.product(before, before, small)
  modular.product(dividend / number, number, small)
  modular.product(quotient + 1, number % small, small)
  prove dividend == dividend / number * number + dividend % number
}
