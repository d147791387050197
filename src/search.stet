// The work on a range of exponents.
import ./factor { Factor }
import ./finding { Finding }
import ./job { Job, Stage, Work, min_exponent_to_transform }
import ./ledger { Ledger }
import ./mersenne { Exponent }
import ./own_work { OwnWork }
import ./precedence
import ./records { Records }
import ./schedule { Room }
import ./signals
import ./trial { Bits }

pub data Plan {
  first: Exponent,
  last: Exponent,
  factor_bits: Bits? = none,
  factor_only: Bool = false,
} where first <= last

pub fn Plan.size(self) -> Size { @last - @first + 1 }

pub fn Plan.factor_bits_for(self, exponent: Exponent) -> Bits {
  @factor_bits else trial.default_bits(exponent)
}

pub spec fn Plan.is_followed_by(self, job: Job) -> Bool {
  job.stage.searches_to(trial.span(job.exponent, @factor_bits_for(job.exponent)).end)
    and if @factor_only { job.never_tests() } else { job.ends_in_verdict() }
}

// Where a search keeps its own work, which is all that it may save or record. `Search.begin`
// chooses.
//
// A ledger would serve for every run. But more is proved of a plain search: its checkpoint reads
// back as it was, and its short numbers' verdicts are true. It also holds each result only once.
type Bookkeeping =
  // It uses no records, so its findings and jobs are all its own work, and are saved as they stand.
  | plain
  // Its lines may depend on records that a resumed run won't have. So it saves just its own work,
  // from which that run works the lines out again. This has the exponents that aren't in hand.
  | ledger(Ledger)

// The findings are for the plan's first exponents, and the jobs for the ones that follow.
pub type Search {
  pub readonly plan: Plan,
  pub readonly findings: List<Finding> = [],
  pub readonly jobs: List<Job> = [],
  bookkeeping: Bookkeeping,
}
  claim every i, finding in @findings { finding.exponent() == @plan.first + i }
  claim are_in_order(@jobs, @plan.first + @findings.size)
  claim @findings.size + @jobs.size <= @plan.size()
  claim every job in @jobs { @plan.is_followed_by(job) }
  claim every finding in @findings { @plan.factor_only or finding is not :survived(_) }
  claim if @bookkeeping is :plain { not @plan.factor_only }
  // A checkpoint relies on this, and saves a plain search's factors in 64 bits.
  claim if @bookkeeping is :plain {
    (every finding in @findings { not Stage.done(finding).has_long_factor() })
      and every job in @jobs { not job.stage.has_long_factor() }
  }

spec fn are_in_order(jobs: [Job], first: Int) -> Bool {
  every i, job in jobs { job.exponent == first + i }
}

// The stage of each exponent that has been begun.
pub spec fn Search.stages(self) -> [Stage] {
  @findings.map(finding => Stage.done(finding)) + @jobs.map(job => job.stage)
}

// The range is short enough to be squared in integers, and all that's been worked out is true.
pub spec fn Search.is_exact(self) -> Bool {
  @plan.last < min_exponent_to_transform
    and @is_plain()
    and (every finding in @findings { finding.is_true() })
    and every job in @jobs { job.is_true() }
}

// Begins the plan, or goes on from a stopped run's search. It stops short if the task is canceled,
// with all of that run's work still in its ledger.
pub fn Search.begin(
  plan: Plan,
  take stopped: Search?,
  has_results: Bool,
  records: Records,
) -> Search {
  proved require stopped is not some(earlier) or earlier.plan == plan
  claim result.plan == plan
  claim if has_results { not result.is_plain() }
  claim if old stopped is none and plan.last < min_exponent_to_transform {
    has_results or plan.factor_only or result.is_exact()
  }

  // Records need a ledger, and so do survivors, since a plain checkpoint has no entry for one. A
  // stopped run's ledger stays a ledger, since it may have gaps where that run had records.
  is_plain = not has_results and not plan.factor_only and (stopped?.is_plain() else true)
  var search = stopped else {
    return if is_plain { Search.plain(plan, []) } else { Search.with_ledger(plan, Ledger.new()) }
  }

  if not is_plain {
    search = Search.with_ledger(plan, search.own_work())
    search.replay(records)
  }

  search
}

pub fn Search.plain(plan: Plan, take jobs: List<Job>) -> Search {
  proved require not plan.factor_only
  proved require are_in_order(jobs, plan.first) and jobs.size <= plan.size()
  proved require every job in jobs { plan.is_followed_by(job) and not job.stage.has_long_factor() }
  claim result.plan == plan and result.stages() == jobs.map(job => job.stage)

  var search = Search { plan, jobs, bookkeeping: :plain }
  search.collect_findings()
  search
}

pub fn Search.with_ledger(plan: Plan, take ledger: Ledger) -> Search {
  Search { plan, bookkeeping: :ledger(ledger) }
}

// Works out the lines that the ledger and the records already give, up to the first exponent that
// needs more work.
fn Search.replay(edit self, records: Records) {
  proved require @findings.is_empty() and @jobs.is_empty() and not @is_plain()
  claim @plan == old @plan and not @is_plain()

  :ledger(ledger) = @bookkeeping else panic("only a ledger is replayed")
  last = ledger.work.keys().max() else @plan.first
  for exponent in @plan.first..=min(last, @plan.last) {
    // These make the proof much quicker.
    invariant @plan == old @plan and not @is_plain()
    invariant @jobs.is_empty() and exponent == @next_exponent()

    @jobs.push(begin_job(exponent, @plan, records, edit @bookkeeping))
    @collect_findings()
    if not @jobs.is_empty() or signals.is_stopping_at(@findings.size) { return }
  }
}

pub fn Search.is_plain(self) -> Bool { @bookkeeping is :plain }

pub fn Search.has_ledger(self, ledger: Ledger) -> Bool {
  @bookkeeping is :ledger(kept) and kept == ledger
}

pub fn Search.is_done(self) -> Bool { @findings.size == @plan.size() }

pub fn Search.own_work(self) -> Ledger {
  var ledger = Ledger.new()
  match @bookkeeping {
    :plain => for at, finding in @findings {
      keep_work(edit ledger, Job.at(@plan.first + at, :done(finding)), @plan)
    }
    :ledger(kept) => ledger = copy kept
  }

  for job in @jobs { keep_work(edit ledger, job, @plan) }
  ledger
}

fn keep_work(edit ledger: Ledger, job: Job, plan: Plan) {
  if job.own_work(plan.factor_bits_for(job.exponent)) is some(own) { ledger.put(job.exponent, own) }
}

pub fn Search.drop_useless_tests(edit self, records: Records) {
  claim @plan == old @plan and identical(@findings, old @findings)
  claim if (old self).is_exact() { @is_exact() }

  if edit @bookkeeping is :ledger(ledger) { ledger.drop_useless_tests(records) }
}

// Returns the factor that shows this number isn't prime, if the records or the run have one.
pub fn Search.factor_of(self, exponent: Exponent, records: Records) -> Factor? {
  claim if result is some(found) { found.exponent == exponent }
  claim if result is none { not @has_factor_of(exponent, records) }

  precedence.over_prime(records.about(exponent), @own_factor_of(exponent))
}

fn Search.own_factor_of(self, exponent: Exponent) -> Factor? {
  if @bookkeeping is :ledger(ledger) and ledger.work.get(exponent)?.factor is some(found) {
    return found
  }

  job = try @jobs.get(exponent - @plan.first - @findings.size)
  job.own_work(@plan.factor_bits_for(exponent))?.factor
}

// This is for an exponent that has its finding, so its own work is in the ledger.
pub spec fn Search.has_factor_of(self, exponent: Exponent, records: Records) -> Bool {
  records.about(exponent).factor is not none
    or (@bookkeeping is :ledger(ledger)
      and ledger.work.get(exponent) is some(own)
      and own.factor is not none)
}

pub spec fn Search.calls_no_factored_number_prime(self, from: Int, records: Records) -> Bool {
  @is_plain() or every at, finding in @findings {
    at < from or not finding.is_prime() or not @has_factor_of(finding.exponent(), records)
  }
}

// Gives each prime among the findings from here on its factor instead, if one is known by now.
pub fn Search.replace_refuted_primes(edit self, from: Size, records: Records) {
  require from <= @findings.size
  claim @calls_no_factored_number_prime(from, records)
  claim @plan == old @plan and identical(@findings[..from], (old @findings)[..from])
  claim if (old self).is_exact() { @is_exact() }

  if @is_plain() { return }
  for at in from..@findings.size {
    if @findings[at].is_prime() and @factor_of(@plan.first + at, records) is some(found) {
      @findings[at] = :factored(found)
    }
  }
}

pub fn Search.drop_squarers(edit self) {
  for edit job in @jobs { job.drop_squarer() }
}

// Does one or two slices of work on each core. A plain search doesn't use the records.
pub fn Search.advance(edit self, slice: Work, cores: Size, records: Records = Records.new()) {
  claim @plan == old @plan and (old @findings).is_prefix_of(@findings)
  claim if (old self).is_exact() { @is_exact() }

  @start_jobs(slice, cores, records)
  is_ending = @next_exponent() > @plan.last
  schedule.run_round(edit @jobs, slice, cores, is_ending, proof_only(@plan))
  @collect_findings()
}

fn Search.next_exponent(self) -> Int { @plan.first + @findings.size + @jobs.size }

fn Search.start_jobs(edit self, slice: Work, cores: Size, records: Records) {
  claim @plan == old @plan and @findings == old @findings
  claim if (old self).is_exact() { @is_exact() }

  var room = Room.beside(@jobs, min(@next_exponent(), @plan.last), slice, cores)
  for exponent in @next_exponent()..=@plan.last {
    if room.is_full() { return }
    job = begin_job(exponent, @plan, records, edit @bookkeeping)
    room.give_to(job)
    @jobs.push(job)
  }
}

fn begin_job(
  exponent: Exponent,
  plan: Plan,
  records: Records,
  edit bookkeeping: Bookkeeping,
) -> Job {
  proved require bookkeeping is :ledger(_) or not plan.factor_only
  claim (bookkeeping is :plain) == (old bookkeeping is :plain)
  claim result.exponent == exponent and plan.is_followed_by(result)
  claim if bookkeeping is :plain { result.is_true() and not result.stage.has_long_factor() }

  bits = plan.factor_bits_for(exponent)
  fresh = Job.new(exponent, bits)
  if fresh.is_done() { return fresh }

  :ledger(ledger) = edit bookkeeping else return fresh
  earlier = ledger.work.get(exponent) else OwnWork {}
  job = Job.from_known(exponent, bits, plan.factor_only, records.about(exponent), earlier)

  // Work that a record outranks is still kept, since a later run may not have that record.
  if not job.is_recorded { ledger.remove(exponent) }
  job
}

// Moves the finished jobs at the front into the findings.
fn Search.collect_findings(edit self) {
  claim @plan == old @plan and (old @findings).is_prefix_of(@findings)
  claim @stages() == (old self).stages()
  claim @next_exponent() == (old self).next_exponent() and @is_plain() == (old self).is_plain()
  claim if (old self).is_exact() { @is_exact() }

  var finished = 0
  for job in @jobs {
    :done(finding) = job.stage else break
    @findings.push(finding)
    if edit @bookkeeping is :ledger(ledger) { keep_work(edit ledger, job, @plan) }
    finished += 1
  }

  @jobs.remove_range(0, finished)
}
