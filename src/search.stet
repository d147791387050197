// The work on a range of exponents.
import ./finding { Finding }
import ./job { Job, Work }
import ./mersenne { Exponent }
import ./trial { Bits }

pub data Plan { first: Exponent, last: Exponent, factor_bits: Bits? = none } where first <= last

fn Plan.job(self, exponent: Exponent) -> Job {
  Job.new(exponent, @factor_bits else trial.default_bits(exponent))
}

// The findings are for the plan's first exponents, and the jobs for the ones that follow.
pub data Search { plan: Plan, findings: List<Finding> = [], jobs: List<Job> = [] }

pub fn Search.is_done(self) -> Bool { @plan.first + @findings.size > @plan.last }

// Does about one slice of work.
pub fn Search.advance(edit self, slice: Work) {
  next = @plan.first + @findings.size
  if @jobs.is_empty() and next <= @plan.last { @jobs.push(@plan.job(next)) }
  for edit job in @jobs { job.advance(slice) }
  @collect_findings()
}

fn Search.collect_findings(edit self) {
  var finished = 0
  for job in @jobs {
    :done(finding) = job.stage else break
    @findings.push(finding)
    finished += 1
  }

  @jobs.remove_range(0, finished)
}
