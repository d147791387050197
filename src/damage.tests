// Whole runs whose memory is damaged.
import u128 { U128 }
import server/scenarios { CommandResult, run_command }
import ./factor
import ./faults
import ./finding { Finding }
import ./lucas_lehmer { State }
import ./main { run_search }
import ./mersenne { Exponent }
import ./outcome
import ./scenes { recorded, records_of }
import ./search { at_stage, resume }
import ./survivor { Survivor }

// Tests 2^127 - 1 from these states, as if memory had left them so.
fn run_from(good: State, spare: State) -> u8 { run_search(at_stage(127, :testing(good, spare))) }

const went_back = "mersenne: M127 failed a check, and goes back to its last good state\n"

test "a run recovers from a failed check" with scenarios {
  good = State.start(127)
  scenarios.run(() => run_from(faults.damaged(good), good), autostart: false, () => {
    expect run_command("")
      == CommandResult { stdout: "M127 prime residue 0000000000000000\n", stderr: went_back }
  })
}

test "a run that can't recover gives no verdict" with scenarios {
  bad = faults.damaged(State.start(127))
  scenarios.run(() => run_from(bad, bad), autostart: false, () => {
    not_saved = "mersenne: couldn't save: the state in memory is damaged\n"
    gave_up = "mersenne: M127 keeps failing its checks, so this machine may be faulty\n"
    expect run_command("")
      == CommandResult { exit_code: 1, stderr: went_back.repeat(2) + not_saved + gave_up }
  })
}

// Runs the plan for one exponent, which has only this finding left to print.
fn run_with_finding(exponent: Exponent, finding: Finding, factor_only: Bool) -> u8 {
  run_search(at_stage(exponent, :done(finding), factor_only))
}

fn expect_refused(exponent: Exponent, damaged: Finding, factor_only: Bool = false) {
  scenarios.run(() => run_with_finding(exponent, damaged, factor_only), autostart: false, () => {
    result = run_command("")
    expect result.stdout == "" and result.exit_code == 1
    expect result.stderr.ends_with(
      "mersenne: M{exponent}'s finding was damaged, so this machine may be faulty\n"
    )
  })
}

test "a factor that's damaged while it waits isn't printed" with scenarios {
  found = factor.confirm(11, U128 { low: 23 }) else panic("23 divides 2047")
  expect_refused(11, :factored(factor.with_divisor(found, :number(U128 { low: 19 }))))
}

test "no factor with a wrong bit is printed" with scenarios {
  found = each(factor.confirm(11, U128 { low: 23 }), factor.of_composite_exponent(35))
    else panic("it's a factor")
  for damaged in factor.with_wrong_bit(found, each(0..128)) {
    expect_refused(found.exponent, :factored(damaged))
  }
}

test "no long factor with a wrong bit is printed" with scenarios {
  found = factor.confirm(137, factor.decimal("32032215596496435569")) else panic("it's a factor")
  for damaged in factor.with_wrong_bit(found, each(0..128)) {
    expect_refused(137, :factored(damaged), factor_only: true)
  }
}

test "no verdict with a wrong bit is printed" with scenarios {
  tested = outcome.of_exponent(each(61, 67))
  for damaged in outcome.with_wrong_bit(tested, each(0..64)) {
    expect_refused(tested.exponent, :tested(damaged))
  }
}

test "no survivor with a wrong bit is printed" with scenarios {
  for damaged in survivor.with_wrong_bit(Survivor.new(67, 16), each(0..32)) {
    expect_refused(67, :survived(damaged), factor_only: true)
  }
}

test "a finding that's damaged in memory isn't recorded" with scenarios {
  [damaged, ..] =
    outcome.with_wrong_bit(outcome.of_exponent(67), 3).reversed() else panic("it has some")
  scenarios.run(
    () => {
      search = resume(at_stage(67, :done(:tested(damaged))))
      run_search(search, "results.txt")
    },
    autostart: false,
    () => {
      result = run_command("")
      expect result.exit_code == 1 and result.stderr.contains("couldn't record")
      expect recorded() == records_of(["M67 no factor below 2^16"])
    },
  )
}
