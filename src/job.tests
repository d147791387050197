import ./faults

fn finish(edit job: Job) -> Text {
  loop {
    if job.stage is :done(finding) { return finding.line() }
    job.advance(1000)
    expect job.failed_checks == 0
  }
}

fn line(exponent: Exponent, factor_bits: Bits) -> Text {
  var job = Job.new(exponent, factor_bits)
  finish(edit job)
}

test line {
  2, 64   => "M2 prime residue 0000000000000000\n"
  9, 0    => "M9 composite factor 7\n"
  11, 5   => "M11 composite factor 23\n"
  59, 20  => "M59 composite factor 179951\n"
  7, 64   => "M7 prime residue 0000000000000000\n"
  11, 0   => "M11 composite residue 00000000000006C8\n"
  127, 20 => "M127 prime residue 0000000000000000\n"
}

test "a state that's damaged in memory is replaced by its spare" {
  var job = Job { exponent: 101, stage: testing_from(State.start(101)) }
  job.advance(5000)
  :testing(good, _) = edit job.stage else panic("the test has only begun")
  before = copy good
  good = faults.damaged(good)

  job.advance(1000)
  expect job.failed_checks == 1
  expect job.stage is :testing(restored, _) and restored == before
  expect finish(edit job) == line(101, 0)
}

test "after two failed checks, a slice is squared without floats" {
  var expected = State.start(4253)
  expected.advance(4211, square_exactly)
  var job = Job { exponent: 4253, stage: testing_from(expected), failed_checks: 2 }
  job.advance(1000)
  expect job.failed_checks == 0 and job.squarer is none
  job.advance(1000)
  expect job.squarer is not none
  expect finish(edit job) == "M4253 prime residue 0000000000000000\n"
}
