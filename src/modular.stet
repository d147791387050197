// Facts about remainders.

pub proof fn product(a: Int, b: Int, modulus: Int) {
  require a >= 0, b >= 0, modulus > 0
  claim (a % modulus) * (b % modulus) % modulus == a * b % modulus
}
