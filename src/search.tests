import ./model

// Begins the plan as a run with no checkpoint does.
pub fn fresh(plan: Plan, has_results: Bool = false) -> Search {
  Search.begin(plan, none, has_results, Records.new())
}

// Goes on from the stopped search, as a run does whose results file has these records.
pub fn resume(take stopped: Search, records: Records = Records.new()) -> Search {
  plan = stopped.plan
  Search.begin(plan, stopped, true, records)
}

// Returns a search of one exponent that's at this stage, even if that's damaged.
pub fn at_stage(exponent: Exponent, stage: Stage, factor_only: Bool = false) -> Search {
  var search = fresh(Plan { first: exponent, last: exponent, factor_only })
  search.jobs.push(Job.at(exponent, stage))
  search.collect_findings()
  search
}

test "a search is plain only if it tests, and neither it nor a stopped run had results" {
  (factor_only, has_results) = (each(false, true), each(false, true))
  had_results: Bool? = each(none, false, true)
  plan = Plan { first: 11, last: 13, factor_only }
  stopped = had_results.map(had => fresh(plan, had))
  expect Search.begin(plan, stopped, has_results, Records.new()).is_plain()
    == not (factor_only or has_results or had_results == true)
}

type Small = Int where 0 <= it <= 10

test "the findings are the model's, for any slice and number of cores" (
  start: u8,
  more: Small,
  factor_bits: Small,
  slice: u16,
  cores: Small,
) {
  plan = Plan { first: 2 + Int(start), last: 2 + Int(start) + more, factor_bits }
  var search = fresh(plan)
  while not search.is_done() { search.advance(1 + Int(slice), 1 + cores) }
  expect search.findings.map(finding => finding.line()).join("")
    == model.output(plan.first, plan.last, factor_bits)
  expect search.jobs.is_empty()
}

test "a search that only factors has the model's findings, and begins no test" (
  start: u8,
  more: Small,
  factor_bits: Small,
  slice: Small,
  cores: Small,
) {
  plan = Plan { first: 2 + Int(start), last: 2 + Int(start) + more, factor_bits, factor_only: true }
  var search = fresh(plan)
  while not search.is_done() {
    search.advance(1 + slice, 1 + cores)
    expect search.jobs.all(job => job.stage is not :testing(_, _))
  }

  expect search.findings.map(finding => finding.line()).join("")
    == model.factor_only_output(plan.first, plan.last, factor_bits)
}
