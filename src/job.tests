import ./faults

fn finish(edit job: Job) -> Text {
  loop {
    if job.stage is :done(finding) { return finding.line() }
    job.advance(1000)
    expect job.failed_checks == 0
  }
}

fn line(exponent: Exponent, factor_bits: Bits) -> Text {
  var job = Job.new(exponent, factor_bits)
  finish(edit job)
}

test line {
  2, 64   => "M2 prime residue 0000000000000000\n"
  9, 0    => "M9 composite factor 7\n"
  11, 5   => "M11 composite factor 23\n"
  59, 20  => "M59 composite factor 179951\n"
  7, 64   => "M7 prime residue 0000000000000000\n"
  11, 0   => "M11 composite residue 00000000000006C8\n"
  127, 20 => "M127 prime residue 0000000000000000\n"
}

test "a state that's damaged in memory is replaced by its spare" {
  exponent = each(101, 5003)
  var job = Job { exponent, stage: testing_from(State.start(exponent)) }
  job.advance(5000)
  :testing(good, _) = edit job.stage else panic("the test has only begun")
  before = copy good
  good = faults.damaged(good)

  job.advance(1000)
  expect job.failed_checks == 1
  expect job.stage is :testing(restored, _) and restored == before
  expect finish(edit job) == line(exponent, 0)
}

test "a damaged state that has no steps left doesn't spoil its spare" {
  var good = State.start(127)
  good.advance(125, square_exactly)
  var job = Job { exponent: 127, stage: :testing(faults.damaged(good), good) }
  job.advance(1000)
  expect job.failed_checks == 1
  expect finish(edit job) == "M127 prime residue 0000000000000000\n"
}

test "a damaged spare is renewed by the next slice, whether that passes or fails" {
  var job = Job { exponent: 5003, stage: testing_from(State.start(5003)) }
  :testing(_, spare) = edit job.stage else panic("the test has only begun")
  spare = faults.damaged(spare)

  // A squarer for another exponent fails its checks.
  is_faulty = each(false, true)
  if is_faulty { job.squarer = Squarer.new(5009) }
  job.advance(100_000)
  expect job.failed_checks == Int(is_faulty)
  expect job.stage is :testing(good, renewed) and renewed == good and good.is_intact()
}

fn steps_taken(job: Job) -> Size {
  :testing(good, _) = job.stage else panic("the test has only begun")
  good.steps
}

test "after two failed checks, a slice is squared without floats" {
  var job = Job { exponent: 400_009, stage: testing_from(State.start(400_009)), failed_checks: 2 }
  job.advance(100_000)
  expect job.failed_checks == 0 and job.squarer is none and steps_taken(job) == 1
  job.advance(100_000)
  expect job.squarer is not none and steps_taken(job) == 33
}

test "a test ends rightly after slices with floats and without" {
  var state = State.start(9689), spare = copy state, squarer = Squarer.new(9689)
  state.advance_by(9600, edit squarer, edit spare)
  var job = Job { exponent: 9689, stage: testing_from(state), failed_checks: 2 }
  job.advance(1000)
  expect job.failed_checks == 0
  expect finish(edit job) == "M9689 prime residue 0000000000000000\n"
}

test "a test that's damaged while it waits for the search isn't gone on with" {
  earlier = OwnWork { test: :unfinished(faults.damaged(State.start(101))) }
  var job = Job.from_known(101, 16, false, Known {}, earlier)
  job.advance(1000)
  expect job.failed_checks == 1 and job.stage is :factoring(_)
}

test transform_steps {
  20_000_000, 100_391       => 952
  80_000_000, 13_466_917    => 32
  80_000_000, 136_279_841   => 32
  80_000_000, 4_294_967_291 => 2
  1, 4_294_967_291          => 1
}
