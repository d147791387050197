import ./model

type Small = Int where 0 <= it <= 10

test "the findings are the model's, for any slice and number of cores" (
  start: u8,
  more: Small,
  factor_bits: Small,
  slice: u16,
  cores: Small,
) {
  plan = Plan { first: 2 + Int(start), last: 2 + Int(start) + more, factor_bits }
  var search = Search { plan }
  while not search.is_done() { search.advance(1 + Int(slice), 1 + cores) }
  expect search.findings.map(finding => finding.line()).join("")
    == model.output(plan.first, plan.last, factor_bits)
  expect search.jobs.is_empty()
}

test "each core gets one long job" {
  var search = Search { plan: Plan { first: 500, last: 600, factor_bits: 0 } }
  for _ in 0..5 { search.advance(1000, 3) }
  expect search.jobs.filter(job => job.stage is not :done(_)).map(job => job.exponent)
    == [503, 509, 521]
}
