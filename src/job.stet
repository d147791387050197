// The work on one exponent, done a slice at a time.
import u128 { U128 }
import ./exact { square_exactly }
import ./factor
import ./finding { Finding }
import ./lucas_lehmer { FailedCheck, State }
import ./mersenne { Exponent }
import ./outcome { Outcome }
import ./own_work { OwnWork }
import ./precedence
import ./records { Known }
import ./reduce
import ./squarer { Squarer, is_shared_among_cores }
import ./survivor { Survivor }
import ./trial { Bits, Span, is_covered }

// An amount of computing, in units of about a nanosecond. It's estimated and not timed, so that a
// run is repeatable.
pub type Work = Size

const candidate_work = 1

// A shorter number is squared sooner term by term.
pub const min_exponent_to_transform = 5000

// Loading a squarer and storing its result cost about as much as a step. So a slice takes this many
// steps, unless that would make it over `max_stretch` times as long.
const min_steps_to_transform = 32
const max_stretch = 50

pub type Stage =
  | factoring(Span)
  // The spare is a second copy of the good state, in case that one is damaged in memory.
  | testing(good: State, spare: State)
  | done(Finding)

pub spec fn Stage.is_for(self, exponent: Int) -> Bool {
  match self {
    :factoring(_) => true
    :testing(good, spare) => good.exponent == exponent and spare.exponent == exponent
    :done(finding) => finding.exponent() == exponent
  }
}

pub spec fn Stage.is_true(self) -> Bool {
  match self {
    :factoring(_) => true
    :testing(good, _) => good.is_true()
    :done(finding) => finding.is_true()
  }
}

// Only a record gives a factor of more than 64 bits.
pub spec fn Stage.has_long_factor(self) -> Bool {
  self is :done(:factored(found)) and found.is_long()
}

// The search for factors, if that's still going on, stops at this value of k.
pub spec fn Stage.searches_to(self, end: Int) -> Bool {
  if self is :factoring(ks) { ks.end == end } else { true }
}

// Getting here from a search of this span passed over no prime factor.
pub spec fn Stage.covers(self, exponent: Exponent, ks: Span) -> Bool {
  match self {
    :factoring(rest) => every k in ks.next..rest.next { is_covered(exponent, k, none) }
    :testing(_, _) => every k in ks.next..ks.end { is_covered(exponent, k, none) }
    :done(:factored(found)) => found.short_number() is some(number)
      and every k in ks.next..ks.end { is_covered(exponent, k, number) }
    :done(_) => every k in ks.next..ks.end { is_covered(exponent, k, none) }
  }
}

pub type Job {
  pub readonly exponent: Exponent,
  pub readonly stage: Stage,
  pub readonly failed_checks: Size = 0,  // since the last slice that passed
  squarer: Squarer? = none,              // kept between slices if it's slow to make
  // If the search finds no factor, this is reported, and no test is run.
  pub readonly fallback: Finding? = none,
  earlier: OwnWork = OwnWork {},           // what the job began with
  pub readonly is_recorded: Bool = false,  // A record gave the whole answer.
}
  claim @stage.is_for(@exponent) and @earlier.is_for(@exponent)
  claim if @fallback is some(finding) {
    finding.exponent() == @exponent and finding is not :factored(_)
  }

// All that the job has, or may go on from, is true.
pub spec fn Job.is_true(self) -> Bool {
  @stage.is_true()
    and (if @fallback is some(finding) { finding.is_true() } else { true })
    and if @earlier.test is :unfinished(state) { state.is_true() } else { true }
}

pub spec fn Job.never_tests(self) -> Bool {
  @stage is :done(_) or (@stage is :factoring(_) and @fallback is not none)
}

pub spec fn Job.ends_in_verdict(self) -> Bool {
  @stage is not :done(:survived(_)) and @fallback is not some(:survived(_))
}

spec fn Job.next_candidate(self, end: Int) -> Int {
  if @stage is :factoring(ks) { ks.next } else { end }
}

pub fn Job.new(exponent: Exponent, factor_bits: Bits) -> Job {
  claim result.exponent == exponent and result.is_true() and not result.stage.has_long_factor()
  claim result.stage is :done(:factored(_))
    or result.stage == :factoring(trial.span(exponent, factor_bits))
  claim result.stage is :done(_) or every smaller in 2..exponent { exponent % smaller != 0 }

  if factor.of_composite_exponent(exponent) is some(found) {
    return Job { exponent, stage: :done(:factored(found)) }
  }

  Job { exponent, stage: :factoring(trial.span(exponent, factor_bits)) }
}

// Begins a prime exponent's job from its records and the run's earlier work on it, if there are
// any. precedence.stet gives their order.
pub fn Job.from_known(
  exponent: Exponent,
  factor_bits: Bits,
  factor_only: Bool,
  known: Known,
  take earlier: OwnWork,
) -> Job {
  proved require known.is_for(exponent) and earlier.is_for(exponent)
  proved require every smaller in 2..exponent { exponent % smaller != 0 }
  claim result.exponent == exponent
    and result.stage.searches_to(trial.span(exponent, factor_bits).end)
  claim if factor_only { result.never_tests() } else { result.ends_in_verdict() }

  // A recorded factor or prime ends the job, and a recorded test isn't repeated.
  claim if known.factor is some(found) { result.stage == :done(:factored(found)) }
  claim if known.factor is none and known.tests is :agree(outcome) {
    if outcome.verdict is :prime {
      result.stage == :done(:tested(outcome))
    } else {
      result.fallback == :tested(outcome) and result.never_tests()
    }
  }

  // A verdict is the one that the records agree on, or else is the run's own.
  claim every outcome: Outcome {
    if result.fallback == :tested(outcome) or result.stage == :done(:tested(outcome)) {
      known.tests == :agree(outcome)
        or (known.tests is not :agree(_) and (old earlier).test == :finished(outcome))
    }
  }

  // The search skips the candidates below the recorded depth, and no others that the run hasn't
  // tried.
  spec recorded_end = trial.span(exponent, known.depth()).end
  spec end = trial.span(exponent, factor_bits).end
  spec tried = (old earlier).tried
  claim if result.stage is :factoring(ks) { ks.next >= min(recorded_end, end) }
  claim if not result.is_recorded and result.stage is not :done(:factored(_)) {
    every k in 1..result.next_candidate(end) { k < recorded_end or tried.next <= k < tried.end }
  }

  all = trial.span(exponent, factor_bits)
  if precedence.before_search(known) is some(finding) {
    return Job { exponent, stage: :done(finding), is_recorded: true }
  }

  searched = Survivor.new(exponent, factor_bits)
  fallback = precedence.after_search(known, searched, factor_only, earlier.test)
  earlier.skip_to(min(trial.span(exponent, known.depth()).end, all.end))
  ks = Span { next: earlier.tried.end, end: all.end }
  var job = Job { exponent, stage: :factoring(ks), fallback, earlier }
  if job.earlier.factor_at_end() is some(found) {
    job.stage = :done(:factored(found))
  } else if ks.next == ks.end {
    job.end_search()
  }

  job
}

// Returns all that's been done so far, or none if the exponent is composite or needed no work.
pub fn Job.own_work(self, factor_bits: Bits) -> OwnWork? {
  claim if result is some(own) { own.is_for(@exponent) }

  // A verdict that the job was given is never taken for its own, and so never saved or recorded.
  claim if result is some(own) and own.test is :finished(outcome) {
    @earlier.test == :finished(outcome)
      or (@stage == :done(:tested(outcome)) and @fallback is none and not @is_recorded)
  }

  if @is_recorded { return none }
  end = trial.span(@exponent, factor_bits).end
  reached = match @stage {
    :factoring(ks) => ks.next
    :done(:factored(found)) => try own_work.position(found)
    else => end
  }

  // A checkpoint's factor is only checked to divide, so it may be one that no search would find.
  if reached < @earlier.tried.next or reached > end { return none }
  var own = copy @earlier
  own.tried.end = reached
  match @stage {
    :testing(good, _) => own.test = :unfinished(good)
    :done(:factored(found)) => own.factor = found
    :done(:tested(outcome)) if @fallback is none => own.test = :finished(outcome)
    else => {}
  }

  own
}

pub fn Job.at(exponent: Exponent, take stage: Stage) -> Job {
  proved require stage.is_for(exponent)

  Job { exponent, stage }
}

pub fn testing_from(take state: State) -> Stage { :testing(copy state, state) }

pub fn Job.is_done(self) -> Bool { @stage is :done(_) }

pub fn Job.drop_squarer(edit self) { @squarer = none }

// Assumes that no factor will be found.
pub fn Job.work_left(self) -> i128 {
  match @stage {
    :factoring(ks) => {
      steps = if @fallback is none { @exponent } else { 0 }
      i128(ks.end - ks.next) * candidate_work + i128(steps) * step_work(@exponent)
    }
    :testing(good, _) => i128(good.steps_left) * step_work(@exponent)
    :done(_) => 0
  }
}

// Returns how much of a slice the job can fill.
pub fn Job.work_in(self, slice: Work) -> Work { Int(min(@work_left(), slice)) }

// Does about this much work on each core that it can use, and at least one step. If a check fails,
// none of it is kept.
pub fn Job.advance(edit self, work: Work, cores: Size = 1) {
  claim @exponent == old @exponent
  claim if @stage is :factoring(ks) { old @stage is :factoring(earlier) and ks.end == earlier.end }

  claim if (old self).squares_exactly() and (old self).is_true() { @is_true() }
  claim if (old self).never_tests() { @never_tests() }
  claim if (old self).ends_in_verdict() { @ends_in_verdict() }

  claim if old @stage is :factoring(ks) { @stage.covers(@exponent, ks) }
  claim @stage.has_long_factor() == (old @stage).has_long_factor()

  // A failed check leaves two copies of the last good state. Going back to the spare, when that
  // state is damaged, is only tested.
  claim if old @stage is :testing(good, _) and good.is_intact() and @failed_checks > 0 {
    @stage == :testing(good, good)
  }

  claim if old @stage is not :testing(_, _) and @failed_checks > 0 { @stage == old @stage }
  claim if old @stage is :done(_) { @stage == old @stage }
  claim if @stage is :testing(good, spare) and @failed_checks == 0 {
    good.is_intact() and spare == good
  }

  @work_on_stage(work, cores) catch FailedCheck {} {
    @failed_checks += 1
    if edit @stage is :testing(good, spare) {
      if good.is_intact() { spare.copy_from(good) } else { good.copy_from(spare) }
    }

    return
  }

  @failed_checks = 0
}

// A rounding error would come back on every try, so the third does without floats.
fn Job.squares_exactly(self) -> Bool {
  @failed_checks >= 2 or @exponent < min_exponent_to_transform
}

fn Job.work_on_stage(edit self, work: Work, cores: Size) {
  claim @exponent == old @exponent
  claim if @stage is :factoring(ks) { old @stage is :factoring(earlier) and ks.end == earlier.end }

  claim if succeeds and @stage is :testing(good, spare) { good.is_intact() and spare == good }
  claim if old @stage is :done(_) or (fails and old @stage is :factoring(_)) {
    @stage == old @stage
  }

  claim if fails and old @stage is :testing(before, _) {
    @stage is :testing(good, _) and good == before
  }

  claim if (old self).squares_exactly() and (old self).is_true() { @is_true() }
  claim if (old self).never_tests() { @never_tests() }
  claim if (old self).ends_in_verdict() { @ends_in_verdict() }

  claim if old @stage is :factoring(ks) { @stage.covers(@exponent, ks) }
  claim @stage.has_long_factor() == (old @stage).has_long_factor()

  // A verdict only ever comes from a state that has finished its test, unless the job began with
  // it.
  claim @fallback == old @fallback
  claim if old @stage is not :done(_) and @stage is :done(:tested(outcome)) {
    @fallback == :tested(outcome)
      or (not (old self).never_tests()
        and last State.verdict returned given
        and given == outcome.verdict)
  }

  is_exact = @squares_exactly()
  match edit @stage {
    :factoring(ks) => if try_factors(@exponent, ks, work * cores) is some(stage) {
      @stage = stage
    } else {
      // An unfinished test has no spare while it waits for the search.
      if @earlier.test is :unfinished(state) and not state.is_intact() { fail FailedCheck {} }
      @end_search()
    }
    :testing(good, spare) => {
      if is_exact {
        good.advance(exact_steps(work, @exponent), square_exactly)
        spare.copy_from(good)
      } else {
        is_shared = is_shared_among_cores(@exponent)
        steps = transform_steps(if is_shared { work * cores } else { work }, @exponent)

        // A failed check drops the squarer, as the fault may be in its tables.
        var squarer = @squarer.take() else Squarer.new(@exponent)
        good.advance_by(steps, edit squarer, edit spare)
        if is_shared and good.steps_left > 0 { @squarer = squarer }
      }

      if good.steps_left == 0 {
        @stage = :done(:tested(Outcome.of_test(good) else fail FailedCheck {}))
      }
    }
    :done(_) => {}
  }
}

// Returns the stage that follows, or none if the search has ended without a factor.
fn try_factors(exponent: Exponent, ks: Span, work: Work) -> Stage? {
  claim if succeeds and result is some(stage) { stage.covers(exponent, ks) }
  claim if succeeds and result is none {
    every k in ks.next..ks.end { is_covered(exponent, k, none) }
  }

  stop = ks.next + min(max(work / candidate_work, 1), ks.end - ks.next)
  if trial.find_factor(exponent, Span { next: ks.next, end: stop }) is some(candidate) {
    found = factor.confirm(exponent, U128 { low: candidate }) else fail FailedCheck {}
    return :done(:factored(found))
  }

  if stop < ks.end { :factoring(Span { next: stop, end: ks.end }) } else { none }
}

fn Job.end_search(edit self) {
  if @fallback is some(finding) {
    @stage = :done(finding)
    return
  }

  @stage = testing_from(match replace(edit @earlier.test, :not_begun) {
    :unfinished(state) => state
    else => State.start(@exponent)
  })
}

fn exact_steps(work: Work, exponent: Exponent) -> Size { max(work / exact_step_work(exponent), 1) }

fn transform_steps(work: Work, exponent: Exponent) -> Size {
  steps = max(work / step_work(exponent), 1)
  max(steps, min(min_steps_to_transform, max_stretch * work / step_work(exponent)))
}

fn step_work(exponent: Exponent) -> Work {
  if exponent < min_exponent_to_transform { return exact_step_work(exponent) }
  1000 + reduce.limb_count(exponent) * exponent.bit_width() * 3 / 4
}

fn exact_step_work(exponent: Exponent) -> Work { 400 + 28 * reduce.limb_count(exponent) }
