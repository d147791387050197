// What a run has found out about one exponent.
import ./factor { Factor }
import ./lucas_lehmer { Verdict }
import ./mersenne { Exponent }

pub type Finding = factored(Factor) | tested(Exponent, Verdict)

pub spec fn Finding.exponent(self) -> Int {
  match self {
    :factored(factor) => factor.exponent
    :tested(exponent, _) => exponent
  }
}

pub fn Finding.line(self) -> Text {
  match self {
    :factored(factor) => "M{factor.exponent} composite factor {factor.text()}\n"
    :tested(exponent, :prime) => "M{exponent} prime residue {residue_text(0)}\n"
    :tested(exponent, :composite(residue)) =>
      "M{exponent} composite residue {residue_text(residue)}\n"
  }
}

fn residue_text(residue: u64) -> Text { residue.hex(16).upper_ascii() }
