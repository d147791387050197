// The work on a range of exponents.
import ./finding { Finding }
import ./job { Job, Work }
import ./mersenne { Exponent }
import ./squarer
import ./trial { Bits }

pub data Plan { first: Exponent, last: Exponent, factor_bits: Bits? = none } where first <= last

pub fn Plan.factor_bits_for(self, exponent: Exponent) -> Bits {
  @factor_bits else trial.default_bits(exponent)
}

// The findings are for the plan's first exponents, and the jobs for the ones that follow.
pub data Search { plan: Plan, findings: List<Finding> = [], jobs: List<Job> = [] }

pub fn Search.is_done(self) -> Bool { @plan.first + @findings.size > @plan.last }

// Cores run at different speeds, and a round ends with the slowest. So jobs are dealt in this many
// waves, each with half the work of the one before, and the faster cores take more of them.
const waves = 4

// Does one or two slices of work on each core.
pub fn Search.advance(edit self, slice: Work, cores: Size) {
  @start_jobs(slice, cores)
  cores_each = max(cores / max(@jobs.count(job => not job.is_done()), 1), 1)

  // Jobs are favored in order, until the last has begun. Then they're brought to an end together.
  if @next_exponent() > @plan.last {
    @jobs.sort_by(job => -job.work_left())
  } else {
    @jobs.sort_by(job => job.is_done())
  }

  @jobs.parallel_each((rank, edit job) => {
    job.advance(slice >> min(rank / cores, waves - 1), cores_each)
  })

  @jobs.sort_by(job => job.exponent)
  @collect_findings()
}

fn Search.next_exponent(self) -> Int { @plan.first + @findings.size + @jobs.size }

// A long job fills one slice, while short ones are started many at a time.
fn Search.start_jobs(edit self, slice: Work, cores: Size) {
  // An idle core can help with a step of a long number, so those need only one wave.
  is_shared = squarer.is_shared_among_cores(min(@next_exponent(), @plan.last))
  slices = if cores == 1 or is_shared { cores } else { waves * cores }
  var work = @jobs.sum(job => job.work_in(slice))
  for exponent in @next_exponent()..=@plan.last {
    if work >= slices * slice { return }
    job = Job.new(exponent, @plan.factor_bits_for(exponent))
    work += job.work_in(slice)
    @jobs.push(job)
  }
}

// Moves the finished jobs at the front into the findings.
pub fn Search.collect_findings(edit self) {
  var finished = 0
  for job in @jobs {
    :done(finding) = job.stage else break
    @findings.push(finding)
    finished += 1
  }

  @jobs.remove_range(0, finished)
}
