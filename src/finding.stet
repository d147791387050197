// What a run has found out about one exponent.
import ./factor { Factor }
import ./lucas_lehmer { is_true_verdict }
import ./mersenne { Exponent }
import ./outcome { Outcome }
import ./survivor { Survivor }

pub type Finding = factored(Factor) | tested(Outcome) | survived(Survivor)

pub fn Finding.exponent(self) -> Exponent {
  match self {
    :factored(factor) => factor.exponent
    :tested(outcome) => outcome.exponent
    :survived(survivor) => survivor.exponent
  }
}

pub fn Finding.is_prime(self) -> Bool { self is :tested(outcome) and outcome.verdict is :prime }

// A Factor's own claim says that it's right.
pub spec fn Finding.is_true(self) -> Bool {
  if self is :tested(outcome) { is_true_verdict(outcome.exponent, outcome.verdict) } else { true }
}

// A finding may wait for weeks to be printed, so this checks it again for damage in memory.
pub fn Finding.is_intact_for(self, exponent: Int) -> Bool {
  claim result == (@exponent() == exponent)

  match self {
    :factored(factor) => factor.exponent == exponent and factor.is_intact()
    :tested(outcome) => outcome.exponent == exponent and outcome.is_intact()
    :survived(survivor) => survivor.exponent == exponent and survivor.is_intact()
  }
}

pub fn Finding.line(self) -> Text {
  match self {
    :factored(factor) => "M{factor.exponent} composite factor {factor.text()}\n"
    :tested(outcome) => match outcome.verdict {
      :prime => "M{outcome.exponent} prime residue {residue_text(0)}\n"
      :composite(residue) => "M{outcome.exponent} composite residue {residue_text(residue)}\n"
    }
    :survived(survivor) => "M{survivor.exponent} no factor below 2^{survivor.depth}\n"
  }
}

pub spec fn lines_of(findings: [Finding]) -> [u8] {
  findings.flat_map(finding => finding.line().bytes)
}

pub fn lines(findings: [Finding]) -> Text {
  claim result == lines_of(findings)

  var text = ""
  for finding in findings { text.add(finding.line()) }
  text
}

pub proof fn lines_split(findings: [Finding], at: Size) {
  require at <= findings.size
  claim lines_of(findings) == lines_of(findings[..at]) + lines_of(findings[at..])
}

fn residue_text(residue: u64) -> Text { residue.hex(16).upper_ascii() }
