import ./model

type Small = Int where 0 <= it <= 10

test "the findings are the model's, for any slice and number of cores" (
  start: u8,
  more: Small,
  factor_bits: Small,
  slice: u16,
  cores: Small,
) {
  plan = Plan { first: 2 + Int(start), last: 2 + Int(start) + more, factor_bits }
  var search = Search { plan }
  while not search.is_done() { search.advance(1 + Int(slice), 1 + cores) }
  expect search.findings.map(finding => finding.line()).join("")
    == model.output(plan.first, plan.last, factor_bits)
  expect search.jobs.is_empty()
}

test "a search that only factors has the model's findings, and begins no test" (
  start: u8,
  more: Small,
  factor_bits: Small,
  slice: Small,
  cores: Small,
) {
  plan = Plan { first: 2 + Int(start), last: 2 + Int(start) + more, factor_bits, factor_only: true }
  var search = Search.new(plan)
  while not search.is_done() {
    search.advance(1 + slice, 1 + cores)
    expect search.jobs.all(job => job.stage is not :testing(_, _))
  }

  expect search.findings.map(finding => finding.line()).join("")
    == model.factor_only_output(plan.first, plan.last, factor_bits)
}
