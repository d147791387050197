// What a run has found out about one exponent.
import ./factor { Factor }
import ./lucas_lehmer { Verdict }
import ./mersenne { Exponent }

pub type Finding = factored(Factor) | tested(Exponent, Verdict)

pub spec fn Finding.exponent(self) -> Int {
  match self {
    :factored(factor) => factor.exponent
    :tested(exponent, _) => exponent
  }
}

pub fn Finding.line(self) -> Text {
  match self {
    :factored(factor) => "M{factor.exponent} composite factor {factor.text()}\n"
    :tested(exponent, :prime) => "M{exponent} prime residue {residue_text(0)}\n"
    :tested(exponent, :composite(residue)) =>
      "M{exponent} composite residue {residue_text(residue)}\n"
  }
}

pub spec fn lines_of(findings: [Finding]) -> [u8] {
  findings.flat_map(finding => finding.line().bytes)
}

pub fn lines(findings: [Finding]) -> Text {
  claim result == lines_of(findings)

  var text = ""
  for finding in findings { text.add(finding.line()) }
  text
}

pub proof fn lines_split(findings: [Finding], at: Size) {
  require at <= findings.size
  claim lines_of(findings) == lines_of(findings[..at]) + lines_of(findings[at..])
}

fn residue_text(residue: u64) -> Text { residue.hex(16).upper_ascii() }
