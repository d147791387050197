// A line of the results file: a finding as it's printed, a space, and that line's CRC-32.
// A factor is checked to divide, so a line that's pasted in for one needs no CRC.
import codec
import crc
import u128 { U128 }
import ./factor
import ./finding { Finding }
import ./mersenne { Exponent, smallest_divisor }
import ./outcome { Outcome }
import ./survivor { Survivor }
import ./trial { Bits }

// The result has no line ending.
pub fn of(finding: Finding) -> Text {
  printed = finding.line()
  line = printed.trim_end()
  "{line} {crc.crc32(0, line).hex(8).upper_ascii()}"
}

// Returns none unless this is a good record.
pub fn parse(line: [u8]) -> Finding? {
  claim if result is some(finding) {
    line == of(finding).bytes
      or (finding is :factored(_) and line == finding.line().trim_end().bytes)
  }

  // Writing the finding out again checks the CRC, and every word that was skipped here.
  finding = try guess_finding(try line.utf8())
  if line == of(finding).bytes { return finding }
  if finding is :factored(_) and line == finding.line().trim_end().bytes { finding } else { none }
}

fn guess_finding(line: Str) -> Finding? {
  [name, first, second, third, ..] = line.words().list() else return none
  exponent = try Exponent.of(try name.trim_prefix("M").parse_digits(10))
  if smallest_divisor(exponent) != exponent { return none }
  match (first, second) {
    ("composite", "factor") => :factored(try factor.confirm(exponent, try number(third)))
    ("composite", "residue") => :tested(Outcome.of_record(exponent, :composite(try residue(third))))
    ("prime", "residue") => :tested(Outcome.of_record(exponent, :prime))
    else => {
      (_, power) = line.cut('^')
      (depth, _) = (try power).cut(' ')
      :survived(Survivor.new(exponent, try Bits.of(try depth.parse_digits(10))))
    }
  }
}

// Most factors fit in 64 bits, and those are read in a quarter of the time.
fn number(digits: Str) -> U128? {
  if digits.to_u64() is some(low) { U128 { low } } else { U128.read(digits) }
}

fn residue(digits: Str) -> u64? { (try codec.from_hex(digits)).be64(0) }
