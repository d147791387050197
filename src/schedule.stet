// Shares jobs among the cores, a round at a time.
part proofs/schedule

import ./job { Job, Work, min_exponent_to_transform }
import ./mersenne { Exponent }
import ./search { Plan }
import ./squarer

// Cores run at different speeds, and a round ends with the slowest. So jobs are dealt in this many
// waves, each with half the work of the one before, and the faster cores take more of them.
const waves = 4

// Jobs with no test may take almost no work. This keeps a round from taking on all of a wide range.
const max_jobs_per_core = 1024

// How much more the next round can take on. A long job fills one slice, while short ones are
// started many at a time.
pub type Room { slice: Work, work: Int, jobs: Int }

// Returns the room that these jobs leave for others, from the next exponent on.
pub fn Room.beside(jobs: [Job], next: Exponent, slice: Work, cores: Size) -> Room {
  // An idle core can help with a step of a long number, so those need only one wave.
  slices = if cores == 1 or squarer.is_shared_among_cores(next) { cores } else { waves * cores }
  Room {
    slice,
    work: slices * slice - jobs.sum(job => job.work_in(slice)),
    jobs: max_jobs_per_core * cores - jobs.size,
  }
}

pub fn Room.is_full(self) -> Bool { @work <= 0 or @jobs <= 0 }

pub fn Room.give_to(edit self, job: Job) {
  @work -= job.work_in(@slice)
  @jobs -= 1
}

spec fn is_exact(job: Job) -> Bool { job.exponent < min_exponent_to_transform and job.is_true() }

// Advances every job, and leaves them in their order. `is_ending` says that no more will be
// started.
pub fn run_round(
  edit jobs: [Job],
  slice: Work,
  cores: Size,
  is_ending: Bool,
  plan: ProofOnly<Plan>,
) {
  proved require every i in 1..jobs.size { jobs[i - 1].exponent < jobs[i].exponent }
  claim every i, job in jobs { job.exponent == (old jobs)[i].exponent }
  claim if (old jobs).all(job => plan.is_followed_by(job)) {
    jobs.all(job => plan.is_followed_by(job))
  }

  claim if (old jobs).all(job => is_exact(job)) { jobs.all(job => is_exact(job)) }
  claim if (old jobs).all(job => not job.stage.has_long_factor()) {
    jobs.all(job => not job.stage.has_long_factor())
  }

  cores_each = max(cores / max(jobs.count(job => not job.is_done()), 1), 1)

  // Jobs are favored in order, until the last has begun. Then they're brought to an end together.
  if is_ending { jobs.sort_by(job => -job.work_left()) } else { jobs.sort_by(job => job.is_done()) }

  spec ranked = jobs
  jobs.parallel_each((rank, edit job) => {
    invariant every i in 0..jobs.size {
      if plan.is_followed_by(ranked[i]) { plan.is_followed_by(jobs[i]) }
    }

    job.advance(slice >> min(rank / cores, waves - 1), cores_each)
  })

  spec advanced = jobs
  jobs.sort_by(job => job.exponent)
  proof order_is_restored(old jobs, ranked, advanced, jobs)
}
