// Facts about remainders.

pub proof fn product(a: Int, b: Int, modulus: Int) {
  require a >= 0, b >= 0, modulus > 0
  claim (a % modulus) * (b % modulus) % modulus == a * b % modulus
}

pub proof fn plus_multiple(number: Int, times: Int, modulus: Int) {
  require number >= 0, number + times * modulus >= 0, modulus > 0
  claim (number + times * modulus) % modulus == number % modulus

  division_is_unique(number + times * modulus, modulus, number / modulus + times, number % modulus)
}
