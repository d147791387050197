// The Lucas-Lehmer test. Start at 4, and replace s with s * s - 2 modulo 2^p - 1, p - 2 times. For
// an odd prime p, the number is prime just when that leaves 0.
import ./mersenne { Exponent }
import ./reduce { limb_count }
import ./remainder { Remainder }
import ./squarer { Squarer }

// The remainder is kept beside the residue, so that damage to either one shows.
pub type State {
  pub readonly exponent: Exponent,
  pub readonly steps: Size,
  pub readonly residue: List<u64>,
  pub readonly remainder: Remainder,
} where steps <= exponent - 2 and residue.size == limb_count(exponent)

// A composite's residue is cut to its low 64 bits, which is how hunters compare their results.
pub type Verdict = prime | composite(u64)

pub data FailedCheck {}

pub fn State.start(exponent: Exponent) -> State {
  claim result.exponent == exponent and result.steps == 0

  // The test doesn't cover the even prime. Its number, 3, is prime, so it starts at 0.
  seed: u64 = if exponent == 2 { 0 } else { 4 }
  var residue = List.filled(limb_count(exponent), u64(0))
  residue[0] = seed
  State { exponent, steps: 0, residue, remainder: seed }
}

// Returns none if the parts don't fit the exponent. The result may still be damaged.
pub fn State.from_parts(
  exponent: Exponent,
  steps: Size,
  take residue: List<u64>,
  remainder: Remainder,
) -> State? {
  if steps > exponent - 2 or residue.size != limb_count(exponent) { return none }
  State { exponent, steps, residue, remainder }
}

pub fn State.steps_left(self) -> Size { @exponent - 2 - @steps }

pub fn State.is_intact(self) -> Bool { remainder.of_limbs(@residue) == @remainder }

// Returns none until the test is complete, and for a residue that's damaged.
pub fn State.verdict(self) -> Verdict? {
  claim (result is not none) == (@steps == @exponent - 2 and @is_intact())
  claim if result is some(verdict) {
    (verdict is :prime) == every limb in @residue { limb == 0 }
  }

  if @steps_left() > 0 or not @is_intact() { return none }
  if @residue.all(limb => limb == 0) { :prime } else { :composite(@residue[0]) }
}

// Takes `count` steps, or as many as are left. `square` sets its second argument to the square of
// its first, and isn't trusted. The steps are taken on a copy, which is kept only if all are right.
pub fn State.advance(edit self, count: Size, square: fn([u64], edit [u64])) {
  claim if fails { identical(self, old self) }
  claim @exponent == old @exponent
  claim if succeeds { @steps == min(old @steps + count, @exponent - 2) }

  steps = min(count, @steps_left())
  var residue = copy @residue, expected = @remainder
  var product = List.filled(2 * residue.size, u64(0))
  for _ in 0..steps {
    square(residue, edit product)
    quotient = reduce.square_minus_two(product, @exponent, edit residue)
    after = remainder.of_limbs(residue)
    if not is_right_step(@exponent, expected, quotient, after) { fail FailedCheck {} }
    expected = after
  }

  self = State { exponent: @exponent, steps: @steps + steps, residue, remainder: expected }
}

// The same, but by the transform. The squarer is for this exponent, and isn't trusted either.
// To save memory, the new state is built in the spare. A failure of the last check spoils that.
pub fn State.advance_by(edit self, count: Size, edit squarer: Squarer, edit spare: State) {
  require spare.exponent == @exponent
  claim if fails { identical(self, old self) }
  claim @exponent == old @exponent
  claim if succeeds { @steps == min(old @steps + count, @exponent - 2) }

  steps = min(count, @steps_left())

  // A step would catch a damaged residue. Without one, it has to be kept from the spare.
  if steps == 0 and not @is_intact() { fail FailedCheck {} }
  var expected = @remainder
  squarer.load(@residue)
  for _ in 0..steps {
    step = squarer.step()
    if not is_right_step(@exponent, expected, step.quotient, step.after) { fail FailedCheck {} }
    expected = step.after
  }

  // The squarer's number differs from the residue by a small multiple of the modulus.
  quotient = squarer.store(edit spare.residue)
  multiple = remainder.multiply(quotient, remainder.of_mersenne(@exponent))
  after = remainder.of_limbs(spare.residue)
  if remainder.add(multiple, after) != expected { fail FailedCheck {} }
  (spare.steps, spare.remainder) = (@steps + steps, after)
  @copy_from(spare)
}

// Unlike assigning a copy, this needs no more memory.
pub fn State.copy_from(edit self, other: State) {
  require other.exponent == @exponent
  claim @exponent == old @exponent and @steps == other.steps

  @residue.copy_from(other.residue)
  (@steps, @remainder) = (other.steps, other.remainder)
}

// Checks that before^2 = quotient * (2^p - 1) + after + 2, on the remainders of those numbers. That
// covers both the square and its reduction.
fn is_right_step(
  exponent: Exponent,
  before: Remainder,
  quotient: Remainder,
  after: Remainder,
) -> Bool {
  claim result
    == ((before * before - quotient * remainder.of_mersenne(exponent) - after - 2)
        % remainder.modulus
      == 0)

  multiple = remainder.multiply(quotient, remainder.of_mersenne(exponent))
  remainder.multiply(before, before) == remainder.add(multiple, remainder.add(after, 2))
}
