// A finished test's verdict, with a seal that ties it to its exponent.
//
// A verdict may wait in memory for weeks before it's printed or a checkpoint's CRC is taken. The
// seal is made as the test ends, so damage in between shows, as it does in a residue's remainder.
// It's no defense against someone who forges a checkpoint.
import ./lucas_lehmer { State, Verdict }
import ./mersenne { Exponent }
import ./remainder

pub type Outcome {
  pub readonly exponent: Exponent,
  pub readonly verdict: Verdict,
  pub readonly seal: u64,
}
  claim @seal == seal_of(@exponent, @verdict)

// Returns none until the test is complete, and for a state that's damaged.
pub fn Outcome.of_test(state: State) -> Outcome? {
  claim result?.verdict == state.verdict()
  claim if result is some(outcome) { outcome.exponent == state.exponent }

  sealed(state.exponent, try state.verdict())
}

// Returns none unless the seal is this verdict's.
pub fn Outcome.from_parts(exponent: Exponent, verdict: Verdict, seal: u64) -> Outcome? {
  claim (result is not none) == (seal == seal_of(exponent, verdict))
  claim if result is some(outcome) { outcome.exponent == exponent and outcome.verdict == verdict }

  if seal != seal_of(exponent, verdict) { return none }
  Outcome { exponent, verdict, seal }
}

// For a checkpoint that was saved before verdicts had seals.
pub fn Outcome.of_unsealed_composite(exponent: Exponent, residue: u64) -> Outcome {
  sealed(exponent, :composite(residue))
}

// For a test that the results file holds.
pub fn Outcome.of_record(exponent: Exponent, verdict: Verdict) -> Outcome {
  sealed(exponent, verdict)
}

// Only damage in memory can make this false.
pub fn Outcome.is_intact(self) -> Bool {
  claim result

  @seal == seal_of(@exponent, @verdict)
}

fn sealed(exponent: Exponent, verdict: Verdict) -> Outcome {
  Outcome { exponent, verdict, seal: seal_of(exponent, verdict) }
}

// Checkpoints hold these, so a change here would make them count as damaged.
fn seal_of(exponent: Exponent, verdict: Verdict) -> u64 {
  match verdict {
    :prime => ~u64(exponent)
    :composite(residue) => residue % remainder.modulus + u64(exponent)
  }
}

// No composite's seal passes for a prime's, and no verdict passes for another exponent's.
pub proof fn seals_differ(a: Outcome, b: Outcome) {
  require a.seal == b.seal
  claim (a.verdict is :prime) == (b.verdict is :prime)
  claim if a.verdict == b.verdict { a.exponent == b.exponent }
}
