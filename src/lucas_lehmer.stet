// The Lucas-Lehmer test. Start at 4, and replace s with s * s - 2 modulo 2^p - 1, p - 2 times. For
// an odd prime p, the number is prime just when that leaves 0.
part proofs/lucas_lehmer

import big { limbs_value }
import ./limbs
import ./mersenne { Exponent, mersenne }
import ./reduce { limb_count }
import ./remainder { Remainder }
import ./squarer { Squarer }

// The test's value after this many steps. It doesn't cover the even prime, whose number is 3.
// That's prime, so it starts at 0.
pub spec fn term(exponent: Exponent, steps: Int) -> Int {
  decreases steps
  claim 0 <= result < mersenne(exponent)

  proof power_grows_with_exponent(2, min(exponent, 3), exponent)

  if steps <= 0 {
    return if exponent == 2 { 0 } else { 4 }
  }

  before = term(exponent, steps - 1)
  (before * before - 2 + mersenne(exponent)) % mersenne(exponent)
}

// These are the textbook's examples.
claim term(5, 3) == 0 and term(11, 9) == 1736

// The remainder is kept beside the residue, and the steps are counted both up and down, so that
// damage to any of those shows.
pub type State {
  pub readonly exponent: Exponent,
  pub readonly steps: Size,
  pub readonly steps_left: Size,
  pub readonly residue: List<u64>,
  pub readonly remainder: Remainder,
} where residue.size == limb_count(exponent)

// The state holds the value that the test has after its steps, and that value's remainder.
pub spec fn State.is_true(self) -> Bool {
  @counts_agree()
    and limbs_value(@residue) == term(@exponent, @steps)
    and @remainder == limbs_value(@residue) % remainder.modulus
}

// A composite's residue is cut to its low 64 bits, which is how hunters compare their results.
pub type Verdict = prime | composite(u64)

pub spec fn is_true_verdict(exponent: Exponent, verdict: Verdict) -> Bool {
  last = term(exponent, exponent - 2)
  match verdict {
    :prime => last == 0
    :composite(residue) => last != 0 and residue == last % (1 << 64)
  }
}

pub data FailedCheck {}

pub fn State.start(exponent: Exponent) -> State {
  claim result.exponent == exponent and result.steps == 0 and result.is_true()

  seed: u64 = if exponent == 2 { 0 } else { 4 }
  var residue = List.filled(limb_count(exponent), u64(0))
  residue[0] = seed
  proof big.value_of_zeros(residue[1..])
  State { exponent, steps: 0, steps_left: exponent - 2, residue, remainder: seed }
}

// Returns none if the parts don't fit the exponent. The result may still be damaged.
pub fn State.from_parts(
  exponent: Exponent,
  steps: Size,
  take residue: List<u64>,
  remainder: Remainder,
) -> State? {
  claim (result is not none) == (steps <= exponent - 2 and residue.size == limb_count(exponent))
  claim if result is some(state) {
    identical(state, State {
      exponent,
      steps,
      steps_left: exponent - 2 - steps,
      residue,
      remainder,
    })
  }

  if steps > exponent - 2 or residue.size != limb_count(exponent) { return none }
  State { exponent, steps, steps_left: exponent - 2 - steps, residue, remainder }
}

fn State.counts_agree(self) -> Bool { @steps + @steps_left == @exponent - 2 }

pub fn State.is_intact(self) -> Bool {
  spec value = limbs_value(@residue)
  claim result
    == (@counts_agree() and value < mersenne(@exponent) and value % remainder.modulus == @remainder)

  @counts_agree()
    and reduce.is_reduced(@residue, @exponent)
    and remainder.of_limbs(@residue) == @remainder
}

// A test that lost its place would end on a wrong verdict, so damage to its count has to show.
pub proof fn wrong_count_shows(state: State, steps: Size) {
  require state.is_intact(), steps != state.steps
  claim not State { ..state, steps }.is_intact()
}

// Returns none until the test is complete, and for a state that's damaged.
pub fn State.verdict(self) -> Verdict? {
  claim (result is not none) == (@steps == @exponent - 2 and @is_intact())
  claim if result is some(verdict) {
    (verdict is :prime) == every limb in @residue { limb == 0 }
  }

  claim if @is_true() and result is some(verdict) { is_true_verdict(@exponent, verdict) }

  proof limbs.zero_has_zero_limbs(@residue)
  if @steps_left > 0 or not @is_intact() { return none }
  if @residue.all(limb => limb == 0) { :prime } else { :composite(@residue[0]) }
}

// Takes `count` steps, or as many as are left. `square` sets its second argument to the square of
// its first, and isn't trusted. The steps are taken on a copy, which is kept only if all are right.
pub fn State.advance(edit self, count: Size, square: fn([u64], edit [u64])) {
  claim if fails { identical(self, old self) }
  claim @exponent == old @exponent
  claim if succeeds { @steps == min(old @steps + count, @exponent - 2) }
  claim if succeeds { @is_intact() and (old self).counts_agree() }

  // These are proved for the exact square, which is the only one that the program passes.
  claim if (old self).is_intact() { succeeds }
  claim if (old self).is_true() { @is_true() }

  steps = min(count, @steps_left)
  var residue = copy @residue, expected = @remainder
  var product = List.filled(2 * residue.size, u64(0))
  for taken in 0..steps {
    invariant if @is_true() { limbs_value(residue) == term(@exponent, @steps + taken) }
    invariant if @is_intact() {
      limbs_value(residue) < mersenne(@exponent)
        and expected == limbs_value(residue) % remainder.modulus
    }

    spec before = limbs_value(residue)
    square(residue, edit product)
    quotient = reduce.square_minus_two(product, @exponent, edit residue)
    after = remainder.of_limbs(residue)
    proof if @is_intact() { exact_step_passes(@exponent, before, quotient) }
    if not is_right_step(@exponent, expected, quotient, after) { fail FailedCheck {} }
    expected = after
  }

  if not @counts_agree() { fail FailedCheck {} }
  next = State {
    exponent: @exponent,
    steps: @steps + steps,
    steps_left: @steps_left - steps,
    residue,
    remainder: expected,
  }

  if not next.is_intact() { fail FailedCheck {} }
  self = next
}

// The same, but by the transform, whose squarer is for this exponent. Its squares aren't trusted,
// but its sums are: it takes the remainders of the quotient and the result that it worked out. A
// slip in one of those fails the check too. But one that was derived from the other would pass any
// square, so squarer.tests compares each with exact arithmetic.
//
// To save memory, the new state is built in the spare. A failure of the last checks spoils that.
pub fn State.advance_by(edit self, count: Size, edit squarer: Squarer, edit spare: State) {
  require spare.exponent == @exponent
  claim if fails { identical(self, old self) }
  claim @exponent == old @exponent
  claim if succeeds { @steps == min(old @steps + count, @exponent - 2) }
  claim if succeeds { @is_intact() and identical(spare, self) }
  claim spare.exponent == @exponent
  claim if not (old self).counts_agree() { fails and identical(spare, old spare) }

  // Each step that's counted was taken, starting from this state's residue, and passed its check.
  claim before Squarer.load(_, residue) { residue == old @residue and not Squarer.step called }
  claim before Squarer.step(_) { Squarer.load called }
  claim if succeeds { Squarer.step.calls.size == @steps - old @steps }
  claim if succeeds {
    is_right_step.calls.size == @steps - old @steps and is_right_step never returned false
  }

  // Each check is of the step just taken, and starts from the remainder that the last one ended on.
  claim before is_right_step(exponent, before, quotient, after) {
    exponent == old @exponent
      and Squarer.step.calls.size == is_right_step.calls.size + 1
      and checks_end_on(before, old @remainder)
      and last Squarer.step returned step
      and step.quotient == quotient
      and step.after == after
  }

  // What's kept has the last check's remainder, less the multiple of 2^p - 1 that storing took
  // away.
  claim if succeeds {
    last Squarer.store returned quotient
      and checks_end_on(
        (quotient * remainder.of_mersenne(@exponent) + @remainder) % remainder.modulus,
        old @remainder,
      )
  }

  steps = min(count, @steps_left)

  // A step would catch a damaged residue. Without one, it has to be kept from the spare.
  if steps == 0 and not @is_intact() { fail FailedCheck {} }
  var expected = @remainder
  squarer.load(@residue)
  for taken in 0..steps {
    invariant Squarer.step.calls.size == taken and is_right_step.calls.size == taken
    invariant checks_end_on(expected, @remainder)

    step = squarer.step()
    if not is_right_step(@exponent, expected, step.quotient, step.after) { fail FailedCheck {} }
    expected = step.after
  }

  // If the counts are damaged, the run will need its spare, which storing would overwrite.
  if not @counts_agree() { fail FailedCheck {} }

  // The squarer's number differs from the residue by a small multiple of the modulus.
  quotient = squarer.store(edit spare.residue)
  multiple = remainder.multiply(quotient, remainder.of_mersenne(@exponent))
  after = remainder.of_limbs(spare.residue)
  if remainder.add(multiple, after) != expected { fail FailedCheck {} }
  if not reduce.is_reduced(spare.residue, @exponent) { fail FailedCheck {} }
  (spare.steps, spare.steps_left, spare.remainder) = (@steps + steps, @steps_left - steps, after)
  @copy_from(spare)
}

spec fn checks_end_on(end: Int, start: Int) -> Bool {
  (not is_right_step called and end == start)
    or (last is_right_step(_, _, _, after) returned true and end == after)
}

// Unlike assigning a copy, this needs no more memory.
pub fn State.copy_from(edit self, other: State) {
  require other.exponent == @exponent
  claim identical(self, other)

  @residue.copy_from(other.residue)
  (@steps, @steps_left, @remainder) = (other.steps, other.steps_left, other.remainder)
}

// Says that before^2 = quotient * (2^p - 1) + after + 2, of the remainders of those numbers. That
// covers both the square and its reduction.
spec fn balances(exponent: Exponent, before: Int, quotient: Int, after: Int) -> Bool {
  multiple = quotient * (mersenne(exponent) % remainder.modulus)
  (before * before - multiple - after - 2) % remainder.modulus == 0
}

fn is_right_step(
  exponent: Exponent,
  before: Remainder,
  quotient: Remainder,
  after: Remainder,
) -> Bool {
  claim result == balances(exponent, before, quotient, after)

  multiple = remainder.multiply(quotient, remainder.of_mersenne(exponent))
  remainder.multiply(before, before) == remainder.add(multiple, remainder.add(after, 2))
}
