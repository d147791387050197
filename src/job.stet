// The work on one exponent, done a slice at a time.
import ./factor
import ./finding { Finding }
import ./lucas_lehmer { FailedCheck, State }
import ./mersenne { Exponent }
import ./reduce
import ./squarer

// An amount of computing, in units of about a nanosecond. It's estimated and not timed, so that a
// run is repeatable.
pub type Work = Size

pub type Stage =
  // The spare is a second copy of the good state, in case that one is damaged in memory.
  | testing(good: State, spare: State)
  | done(Finding)

pub data Job {
  exponent: Exponent,
  stage: Stage,
  failed_checks: Size = 0,  // since the last slice that passed
}

pub fn Job.new(exponent: Exponent) -> Job {
  if factor.of_composite_exponent(exponent) is some(found) {
    return Job { exponent, stage: :done(:factored(found)) }
  }

  Job { exponent, stage: testing_from(State.start(exponent)) }
}

pub fn testing_from(take state: State) -> Stage { :testing(copy state, state) }

// Does about this much work, and at least one step. If a check fails, none of it is kept.
pub fn Job.advance(edit self, work: Work) {
  @take_steps(work) catch FailedCheck {} {
    @failed_checks += 1
    if edit @stage is :testing(good, spare) and not good.is_intact() { good = copy spare }
    return
  }

  @failed_checks = 0
}

fn Job.take_steps(edit self, work: Work) {
  :testing(good, spare) = edit @stage else return
  good.advance(max(work / step_work(@exponent), 1), squarer.square_exactly)
  if good.steps_left() > 0 {
    spare = copy good
    return
  }

  verdict = good.verdict() else fail FailedCheck {}
  @stage = :done(:tested(good.exponent, verdict))
}

fn step_work(exponent: Exponent) -> Work { 200 + 20 * reduce.limb_count(exponent) }
