import ./search { Search, fresh }

test "a wide range with little to do is taken on a part at a time" {
  var search = fresh(Plan { first: 2, last: 0xffff_ffff, factor_bits: 0, factor_only: true })
  search.advance(20_000_000, 2)
  expect search.findings.size == 2 * max_jobs_per_core
}

fn open_exponents(search: Search) -> List<Exponent> {
  search.jobs.filter(job => not job.is_done()).map(job => job.exponent)
}

test "each core gets one job on a long number" {
  var search = fresh(Plan { first: 400_000, last: 400_200, factor_bits: 0 })
  for _ in 0..2 { search.advance(1000, 3) }
  expect open_exponents(search) == [400_009, 400_031, 400_033]
}

test "each core gets a job on a short number in each wave, and the first jobs get the most work" {
  var search = fresh(Plan { first: 500, last: 600, factor_bits: 0 })
  for _ in 0..5 { search.advance(5000, 2) }
  expect open_exponents(search) == [503, 509, 521, 523, 541, 547, 557, 563]
  steps =
    search.jobs.filter_map(job => if job.stage is :testing(good, _) { good.steps } else { none })
  expect steps == [32, 32, 12, 12, 4, 4, 4, 4]
}

test "the last jobs end together" {
  var search = fresh(Plan { first: 500, last: 541, factor_bits: 0 })
  search.advance(5000, 2)
  while open_exponents(search).size == 5 { search.advance(5000, 2) }
  for _ in 0..2 { search.advance(5000, 2) }
  expect search.is_done()
}
