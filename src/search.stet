// The work on a range of exponents.
import ./finding { Finding }
import ./job { Job, Work }
import ./mersenne { Exponent }
import ./trial { Bits }

pub data Plan { first: Exponent, last: Exponent, factor_bits: Bits? = none } where first <= last

pub fn Plan.factor_bits_for(self, exponent: Exponent) -> Bits {
  @factor_bits else trial.default_bits(exponent)
}

// The findings are for the plan's first exponents, and the jobs for the ones that follow.
pub data Search { plan: Plan, findings: List<Finding> = [], jobs: List<Job> = [] }

pub fn Search.is_done(self) -> Bool { @plan.first + @findings.size > @plan.last }

// Does about one slice of work on each core.
pub fn Search.advance(edit self, slice: Work, cores: Size) {
  @start_jobs(slice, cores)
  cores_each = max(cores / max(@jobs.count(job => job.stage is not :done(_)), 1), 1)
  @jobs.parallel_each((_, edit job) => job.advance(slice, cores_each))
  @collect_findings()
}

// A long job keeps one core busy, while short ones are started many at a time.
fn Search.start_jobs(edit self, slice: Work, cores: Size) {
  var work = @jobs.sum(job => job.work_in(slice))
  for exponent in @plan.first + @findings.size + @jobs.size..=@plan.last {
    if work >= cores * slice { return }
    job = Job.new(exponent, @plan.factor_bits_for(exponent))
    work += job.work_in(slice)
    @jobs.push(job)
  }
}

// Moves the finished jobs at the front into the findings.
pub fn Search.collect_findings(edit self) {
  var finished = 0
  for job in @jobs {
    :done(finding) = job.stage else break
    @findings.push(finding)
    finished += 1
  }

  @jobs.remove_range(0, finished)
}
