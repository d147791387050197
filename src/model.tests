// A slow and plain version of the mathematics, which shares no code with the program.
import big { Nat }

pub fn mersenne_number(exponent: Size) -> Nat {
  Nat.from_u64(2).pow(exponent).checked_sub(Nat.from_u64(1)) else panic("a power is at least 1")
}

pub fn modulo(number: Nat, modulus: Nat) -> Nat {
  (number.div_rem(modulus) else panic("the modulus isn't 0")).remainder
}

pub fn residue_after(exponent: Size, steps: Size) -> Nat {
  modulus = mersenne_number(exponent)
  minus_two = modulus.checked_sub(Nat.from_u64(2)) else panic("the modulus is at least 3")
  var residue = Nat.from_u64(4)
  for _ in 0..steps {
    residue = modulo(residue.mul(residue).add(minus_two), modulus)
  }

  residue
}
