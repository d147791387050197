import ./exact { square_exactly }

pub fn of_exponent(exponent: Exponent) -> Outcome {
  var state = State.start(exponent)
  state.advance(exponent, square_exactly)
  Outcome.of_test(state) else panic("the test is complete")
}

// Returns what bad memory could make of this outcome.
pub fn with_wrong_bit(outcome: Outcome, bit: Int) -> List<Outcome> {
  var damaged = List<Outcome>()
  if Exponent.of(outcome.exponent ^ (1 << (bit % 32))) is some(exponent) {
    damaged.push(Outcome { ..outcome, exponent })
  }

  mask = u64(1) << bit
  verdicts: List<Verdict> = match outcome.verdict {
    :prime => [:composite(mask - 1)]
    :composite(residue) => [:prime, :composite(residue ^ mask)]
  }

  damaged + verdicts.map(verdict => Outcome { ..outcome, verdict })
}
