// Tries each size of transform on the largest exponent that it's used for, where its error is
// worst. Unlike a test, this runs on all cores.
//
// It stops at 6 million, apart from the largest known prime. slow/longest_numbers.sh gives it an
// argument, which has it go on from there.
import io
import /src/digits
import /src/exact { square_exactly }
import /src/fft { Fft }
import /src/job { Job, testing_from }
import /src/mersenne { Exponent }
import /src/shape { Shape, runs }
import /src/squarer { Squarer }
import ./residues { random_limbs, state_of }

const max_exponent = 0xffff_ffff

// Exact squares for every size above this would take hours, so those steps only pass their checks.
const max_exponent_to_compare = 600_000_000

fn main() {
  if Env.args().is_empty() {
    check_range(300_000, 6_000_000)
    check_range(136_279_841, 136_279_841)
  } else {
    check_range(6_000_000, max_exponent)
  }
}

fn check_range(first: Exponent, last: Exponent) {
  check_third_try(last)
  var next: Int = first
  while next <= last {
    exponent = largest_like(next)
    check_error(exponent)
    check_steps(exponent)
    next = exponent + 1
  }
}

// Returns the largest exponent whose number is cut into the same places and digits.
fn largest_like(exponent: Exponent) -> Exponent {
  shape = Shape.new(exponent)
  var low: Int = exponent, high = max_exponent + 1
  while low + 1 < high {
    middle = Shape.new((low + high) / 2)
    is_alike = middle.places == shape.places and middle.digit_bits == shape.digit_bits
    if is_alike { low = middle.exponent } else { high = middle.exponent }
  }

  low
}

fn check_error(exponent: Exponent) {
  shape = Shape.new(exponent)
  var number = List.filled(shape.places, [F32(0); runs]), fft = Fft.new(shape.places)
  digits.from_limbs(state_of(exponent, random_limbs(exponent)).residue, shape, edit number)
  fft.square(number)

  var total = 0.0, worst = 0.0
  for group in 0..8 {
    for place in 0..shape.places {
      row = fft.coefficients(group, place)[0]
      for k in 0..16 {
        coefficient = (if k < 8 { row.re[k] } else { row.im[k - 8] }) * fft.scales[16 * group + k]
        error = (coefficient - coefficient.round()).abs()
        (total, worst) = (total + error * error, max(worst, error))
      }
    }
  }

  ratio = (total / F64(2 * runs * shape.places)).sqrt() / shape.typical_error()
  io.print_error(
    "M{exponent}: {ratio.to_fixed(2)} times the expected error, and at worst {worst.to_fixed(2)}"
  )
  if not 0.85 < ratio < 1.1 { panic("the error isn't what the shape expects") }
  if not worst < 0.4 { panic("a coefficient came close to being rounded wrongly") }
}

// The second step starts from the digits that the first one left.
fn check_steps(exponent: Exponent) {
  var exact = state_of(exponent, random_limbs(exponent)), fast = copy exact
  var spare = copy fast, squarer = Squarer.new(exponent)
  fast.advance_by(2, edit squarer, edit spare)
  if exponent > max_exponent_to_compare { return }
  exact.advance(2, square_exactly)
  if fast != exact { panic("the transform's residue isn't the exact one") }
}

// Half of these digits are as large as they can be, which is too much for floats. The rest are
// random, so that the next step is an ordinary one.
fn check_third_try(exponent: Exponent) {
  bits = Shape.new(exponent).digit_bits
  var limbs = random_limbs(exponent)
  limbs[..limbs.size / 2].fill(u64.max_value())
  for sign in bits - 1..exponent / 2 by bits { limbs[sign / 64] ^= u64(1) << (sign % 64) }
  var job = Job.at(exponent, testing_from(state_of(exponent, limbs)))
  for (failed_checks, steps) in [(1, 0), (2, 0), (0, 1), (0, 2)] {
    job.advance(1)
    :testing(good, _) = job.stage else panic("the test has only begun")
    io.print_error("M{exponent}: {job.failed_checks} failed checks, at step {good.steps}")
    if job.failed_checks != failed_checks or good.steps != steps {
      panic("the third try should be the first to pass")
    }
  }
}
