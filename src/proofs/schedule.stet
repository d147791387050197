part of schedule

spec fn exponents(jobs: [Job]) -> [Int] { jobs.map(job => Int(job.exponent)) }

// No two jobs have the same exponent, so sorting by it puts each back in its place.
proof fn order_is_restored(start: [Job], ranked: [Job], advanced: [Job], end: [Job]) {
  require every i in 1..start.size { start[i - 1].exponent < start[i].exponent }
  require is_permutation(ranked, start), is_permutation(end, advanced), advanced.size == ranked.size
  require every i in 0..ranked.size { advanced[i].exponent == ranked[i].exponent }
  require every i in 1..end.size { end[i - 1].exponent <= end[i].exponent }
  claim exponents(end) == exponents(start)

  permutation_map(ranked, start, job => Int(job.exponent))
  prove exponents(advanced) == exponents(ranked)
  permutation_sorted(exponents(end), exponents(start), (a, b) => a < b)
}
