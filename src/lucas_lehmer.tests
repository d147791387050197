import big { Nat }
import system { FakeDisk }
import ./model
import ./exact { square_exactly }
import ./job { Job }
import ./saves { Saves }
import ./search { Plan, Search }

fn state_after(exponent: Exponent, steps: Size) -> State {
  var state = State.start(exponent)
  state.advance(steps, square_exactly)
  state
}

test "finds the known primes" {
  primes = List.filled_by(129, i => i + 2).filter(p => state_after(p, p).verdict() == :prime)
  expect primes == [2, 3, 5, 7, 13, 17, 19, 31, 61, 89, 107, 127]
}

test "2^11 - 1 leaves the textbook residue" {
  expect state_after(11, 9).verdict() == :composite(1736)
}

test "the residue is the model's, however the steps are split" (counts: List<u8>) {
  exponent = each(61, 67, 193)
  var state = State.start(exponent)
  for count in counts {
    state.advance(count, square_exactly)
    expect Nat.from_limbs(state.residue) == model.residue_after(exponent, state.steps)
  }
}

test "there's no verdict before the last step" { expect state_after(127, 124).verdict() is none }

test "a residue that was wiped isn't called prime" {
  var state = state_after(67, 65)
  state.residue.fill(0)
  expect state.verdict() is none
}

test "a residue of 2^p - 1, which stands for 0, isn't called composite" {
  exponent = each(3, 61, 127, 521)
  var state = state_after(exponent, exponent)
  state.residue.copy_from(model.mersenne_number(exponent).limbs)
  state.remainder = remainder.of_limbs(state.residue)
  expect state.verdict() is none
}

test "any wrong bit in a square fails the check, and leaves the last good state" {
  exponent = each(61, 89, 131)
  good = state_after(exponent, 20)
  for bit in 0..2 * exponent {
    var state = copy good, squares = 0
    expect state.advance(5, (number, edit square) => {
      square_exactly(number, edit square)
      squares += 1
      if squares == 1 + bit % 5 { square[bit / 64] ^= u64(1) << (bit % 64) }
    }) fails FailedCheck {}

    expect state == good
  }
}

test "a square that's garbage is caught, and doesn't panic" (garbage: u64) {
  var state = state_after(each(89, 127, 131), 20)
  expect state.advance(1, (_, edit square) => square.fill(garbage)) fails FailedCheck {}
}

test "a residue that's damaged between steps fails the next check" {
  var state = state_after(127, 20)
  bit = each(0..128)
  state.residue[bit / 64] ^= u64(1) << (bit % 64)
  expect not state.is_intact()
  expect state.advance(1, square_exactly) fails FailedCheck {}
}

test "the transform's residue is the plain one, however the steps are split" (counts: [u8; 3]) {
  exponent = each(1279, 4099, 4159)
  var plain = State.start(exponent), fast = State.start(exponent), squarer = Squarer.new(exponent)
  var spare = copy fast
  for count in counts {
    plain.advance(count % 16, square_exactly)
    fast.advance_by(count % 16, edit squarer, edit spare)
    expect fast == plain
  }
}

test "the transform finds a prime, and stops at its last step" {
  var state = state_after(1279, 1270), spare = copy state, squarer = Squarer.new(1279)
  state.advance_by(100, edit squarer, edit spare)
  expect state.verdict() == :prime
}

test "a damaged residue fails the transform's check too, and is left as it was" {
  var state = state_after(1279, 20), spare = copy state, squarer = Squarer.new(1279)
  bit = each(0, 15, 16, 640, 1278, 1279)
  state.residue[bit / 64] ^= u64(1) << (bit % 64)
  before = copy state
  expect state.advance_by(each(0, 1, 2), edit squarer, edit spare) fails FailedCheck {}
  expect state == before and spare == state_after(1279, 20)
}

// Returns the line that a job ends on, if it fails no more than one check.
fn line_from(take good: State, take spare: State) -> Text {
  var job = Job.at(spare.exponent, :testing(good, spare)), failures = 0
  loop {
    if job.stage is :done(finding) { return finding.line() }
    job.advance(1_000_000)
    failures += job.failed_checks
    expect failures <= 1
  }
}

test "a prime whose count of steps is damaged isn't called composite" {
  good = state_after(127, 20)
  expect line_from(State { ..good, steps: 21 }, good) == "M127 prime residue 0000000000000000\n"
}

// Returns every state that differs from this one in a bit of its counts or its remainder, or in one
// of its residue's lowest 64.
fn with_one_wrong_bit(state: State) -> List<State> {
  var damaged = List<State>()
  for bit in 0..64 {
    var residue = copy state.residue
    residue[0] ^= u64(1) << bit
    damaged.push(State { ..state, residue })
    if Remainder.of(state.remainder ^ (u64(1) << bit)) is some(wrong) {
      damaged.push(State { ..state, remainder: wrong })
    }
  }

  for bit in 0..56 {
    damaged.push(State { ..state, steps: state.steps ^ (1 << bit) })
    damaged.push(State { ..state, steps_left: state.steps_left ^ (1 << bit) })
  }

  damaged
}

// M5003 is squared by the transform.
test "no wrong bit in a state or its spare changes the job's line" {
  (exponent, steps) = each((127, 0), (127, 20), (127, 125), (5003, 4990), (5003, 5001))
  good = state_after(exponent, steps)
  right = line_from(good, good)
  for damaged in with_one_wrong_bit(good) {
    expect line_from(damaged, good) == right and line_from(good, damaged) == right
  }
}

test "a state with a wrong bit is never saved"
    with Fs, Disk, FileInfo, FileControl = FakeDisk.new() {
  good = state_after(127, 20)
  for damaged in with_one_wrong_bit(good) {
    jobs = [Job.at(127, :testing(damaged, good))]
    search = Search.plain(Plan { first: 127, last: 127 }, jobs)
    var saves = Saves.new("checkpoints")
    expect saves.save(search) fails :damaged_in_memory
  }

  expect Fs.files.is_empty()
}
