// A slow and plain version of the mathematics, which shares no code with the program but the
// library's big numbers.
import big { Nat }

pub fn mersenne_number(exponent: Size) -> Nat {
  Nat.from_u64(2).pow(exponent).checked_sub(Nat.from_u64(1)) else panic("a power is at least 1")
}

pub fn modulo(number: Nat, modulus: Nat) -> Nat {
  (number.div_rem(modulus) else panic("the modulus isn't 0")).remainder
}

pub fn smallest_divisor(number: Size) -> Size {
  var divisor = 2
  while number % divisor != 0 and divisor * divisor < number { divisor += 1 }
  if number % divisor == 0 { divisor } else { number }
}

pub fn residue_after(exponent: Size, steps: Size) -> Nat {
  modulus = mersenne_number(exponent)
  minus_two = modulus.checked_sub(Nat.from_u64(2)) else panic("the modulus is at least 3")
  var residue = Nat.from_u64(4)
  for _ in 0..steps {
    residue = modulo(residue.mul(residue).add(minus_two), modulus)
  }

  residue
}

// The line for an exponent below 4,000, if every odd number below 2^factor_bits is tried.
pub fn line(exponent: Size, factor_bits: Size) -> Text {
  number = mersenne_number(exponent)
  for divisor in 2..exponent {
    if exponent % divisor == 0 {
      return "M{exponent} composite factor {mersenne_number(divisor)}\n"
    }
  }

  for odd in 3..1 << factor_bits by 2 {
    divisor = Nat.from_u64(u64(odd))
    if divisor != number and modulo(number, divisor).is_zero() {
      return "M{exponent} composite factor {odd}\n"
    }
  }

  residue = if exponent == 2 { Nat.zero() } else { residue_after(exponent, exponent - 2) }
  verdict = if residue.is_zero() { "prime" } else { "composite" }
  "M{exponent} {verdict} residue {residue.low_bits(64).to_radix(16).upper_ascii().pad_start(16, '0')}\n"
}

pub fn output(first: Size, last: Size, factor_bits: Size) -> Text {
  List.filled_by(last - first + 1, i => line(first + i, factor_bits)).join("")
}

// The same, for a run that tests nothing.
pub fn factor_only_output(first: Size, last: Size, factor_bits: Size) -> Text {
  lines = List.filled_by(last - first + 1, i => {
    tested = line(first + i, factor_bits)
    if tested.contains("factor") {
      tested
    } else {
      "M{first + i} no factor below 2^{factor_bits}\n"
    }
  })

  lines.join("")
}

// The line for a prime exponent, if a results file has these good records' lines for it, and a
// stopped run may have found a factor.
pub fn line_given(
  exponent: Size,
  factor_bits: Size,
  factor_only: Bool,
  records: [Text],
  stopped_factor: Text?,
) -> Text {
  factors = records.filter(record => record.contains("composite factor"))

  // The lines differ only in their factors, and one with fewer digits is smaller.
  if factors.min_by(record => (record.size, record[..])) is some(smallest) { return "{smallest}\n" }

  tests = Set.of(records.filter(record => record.contains("residue"))).keys()
  if tests is [only] and only.contains("prime") {
    return if stopped_factor is some(found) {
      "M{exponent} composite factor {found}\n"
    } else {
      "{only}\n"
    }
  }

  searches = records.filter(record => record.contains("no factor"))
  depth = searches.map(record => last_number(record, '^')).max() else 0
  number = mersenne_number(exponent)
  for candidate in 1 << depth..1 << min(factor_bits, (exponent + 1) / 2) {
    if candidate > 1 and modulo(number, Nat.from_u64(u64(candidate))).is_zero() {
      return "M{exponent} composite factor {candidate}\n"
    }
  }

  if tests is [only] { return "{only}\n" }
  if factor_only {
    return "M{exponent} no factor below 2^{max(depth, factor_bits)}\n"
  }

  line(exponent, 0)
}

fn last_number(record: Str, after: u8) -> Int {
  record.bytes.cut_last(after).1?.to_int() else panic("it ends in a number")
}
