import ./model

// Adds the right CRC to any line.
pub fn with_crc(line: Str) -> Text { "{line} {crc.crc32(0, line).hex(8).upper_ascii()}" }

test "a record of each kind reads as its line, without the CRC" {
  for line in [
    "M29 composite factor 233 38C6E7B3",
    "M67 no factor below 2^16 9EF599C4",
    "M136279841 prime residue 0000000000000000 2CB44DD9",
    "M109 composite residue 288BE38A641F9F62 0BCB4E52",
  ] {
    expect parse(line)?.line() == "{line[..line.size - 9]}\n"
  }
}

test "each finding of a prime exponent reads back" (residue: u64, depth: Bits) {
  exponent = each(2, 67, 4_294_967_291)
  for finding in [
    Finding.tested(Outcome.of_record(exponent, :prime)),
    :tested(Outcome.of_record(exponent, :composite(residue))),
    :tested(Outcome.of_record(exponent, :composite(~residue))),
    :survived(Survivor.new(exponent, depth)),
  ] {
    expect parse(of(finding)) == finding
  }
}

fn may_have_records(exponent: Exponent) -> Bool {
  parse(with_crc("M{exponent} no factor below 2^1")) is not none
}

test "just the prime exponents have records" {
  (first, count) = each((2, 100_000), (4_294_966_000, 1296))
  for exponent in first..first + count {
    expect may_have_records(exponent) == (model.smallest_divisor(exponent) == exponent)
  }
}

test "a composite exponent that passes for a probable prime has no records" {
  expect not may_have_records(each(2047, 79_381, 314_821, 916_327, 3_215_031_751))
}

test "a factor of 64 bits is read" {
  expect parse(with_crc("M113 composite factor 9734174361238150513")) is not none
}

test "a factor below 2^128 reads back in full, with its CRC or without" {
  line = each(
    "M137 composite factor 32032215596496435569",
    "M157 composite factor 214388671221792782576324712513502190671",
    "M4293418523 composite factor 319062121300774581789324783965665833217",
  )

  expect parse(line)?.line() == "{line}\n" and parse(with_crc(line)) == parse(line)
}

test "only a factor's line may leave out its CRC" {
  expect parse("M67 composite factor 193707721")?.line() == "M67 composite factor 193707721\n"
  expect parse("M29 composite factor 233") == parse("M29 composite factor 233 38C6E7B3")
  expect parse(
    each(
      "M29 composite factor 233 00000000",
      "M29 composite factor 233 38c6e7b3",
      "M29 composite factor 233  38C6E7B3",
      "M29 composite factor 233 # found in 1732",
      "M67 no factor below 2^16",
      "M13 prime residue 0000000000000000",
      "M11 composite residue 00000000000006C8",
    )
  ) is none
}

test "a line that's false or misspelled is refused, with the right CRC or none" {
  line = each(
    "",
    "M12 composite factor 3",
    "M4489 composite factor 2^67-1",
    "M15 no factor below 2^0",
    "M1 prime residue 0000000000000000",
    "M4294967311 no factor below 2^16",
    "M11 composite factor 25",
    "M11 composite factor 0",
    "M11 composite factor 1",
    "M11 composite factor 2047",
    "M11 composite factor 023",
    "M11 composite factor +23",
    "M11 composite factor 23 89",
    "M11 composite factor 18446744073709551639",
    "M11 composite factor 340282366920938463463374607431768211479",        // 2^128 + 23
    "M167 composite factor 79638304766856507377778616296087448490695649",  // true, but too large
    "M127 composite factor 170141183460469231731687303715884105727",
    "M137 composite factor 032032215596496435569",
    "M256 composite factor 340282366920938463463374607431768211455",
    "M011 composite factor 23",
    "11 composite factor 23",
    " M11 composite factor 23",
    "M11  composite factor 23",
    "M11 composite factor\t23",
    "M11 Composite factor 23",
    "M29 composite factor 1,103",
    "M11 prime residue 00000000000006C8",
    "M13 prime residue 0",
    "M11 composite residue 00000000000006c8",
    "M11 composite residue 6C8",
    "M11 composite residue 00000000000006C800",
    "M67 no factor below 2^65",
    "M67 no factor below 2^-1",
    "M67 no factor above 2^16",
    "M67 no factor below 3^16",
  )

  expect parse(with_crc(line)) is none and parse(line) is none
}

test "a record with a wrong bit or a missing end is refused, unless a factor lost just its CRC" {
  var line = with_crc(
    each(
      "M11 composite factor 23",
      "M11 composite residue 00000000000006C8",
      "M13 prime residue 0000000000000000",
      "M67 no factor below 2^16",
    )
  ).into_bytes()

  for size in 0..line.size {
    is_whole_factor = line[..size] == "M11 composite factor 23".bytes
    expect parse(line[..size]) == if is_whole_factor { parse(line) } else { none }
  }

  for bit in 0..8 * line.size {
    line[bit / 8] ^= u8(1) << (bit % 8)
    expect parse(line) is none
    line[bit / 8] ^= u8(1) << (bit % 8)
  }

  expect parse(line) is not none
}
