import ./checkpoint
import ./job { Stage }
import ./model
import ./record
import ./search { Plan, Search, fresh, resume }

// Returns the records of these lines, which need no CRC.
pub fn of(lines: [Text]) -> Records {
  var records = Records.new()
  for line in lines {
    records.add(record.parse(record.with_crc(line)) else panic("it's good"))
  }

  records
}

// M29 has the factors 233, 1103 and 2089, and M31 is prime. Some of these records are false, so
// that it shows when one is used in place of work.
const samples: List<Text> = [
  "M29 composite factor 233",
  "M29 composite factor 1103",
  "M29 composite factor 2089",
  "M29 no factor below 2^7",
  "M29 no factor below 2^9",
  "M29 no factor below 2^12",
  "M29 composite residue 000000001B57CB0B",
  "M29 composite residue 0000000000000001",
  "M29 prime residue 0000000000000000",
  "M31 no factor below 2^8",
  "M31 no factor below 2^14",
  "M31 composite residue 0000000000000002",
  "M31 prime residue 0000000000000000",
]

type Sample = Int where 0 <= it < 13
type Depth = Int where 0 <= it <= 12

fn lines(chosen: [Sample]) -> List<Text> { chosen.first_items(4).map(at => samples[at]) }

fn expected(stopped: Search, recorded: [Text]) -> Text {
  plan = stopped.plan
  [first, last] = [29, 31].map(
    exponent => model.line_given(
      exponent,
      plan.factor_bits_for(exponent),
      plan.factor_only,
      recorded.filter(line => line.starts_with("M{exponent} ")),
      stopped.own_work().work.get(exponent)?.factor?.text(),
    )
  ) else panic("there are two")

  "{first}M30 composite factor 3\n{last}"
}

fn finish(take search: Search, records: Records) -> Text {
  while not search.is_done() { search.advance(1000, 2, records) }
  search.replace_refuted_primes(0, records)
  finding.lines(search.findings)
}

test "any two records give the model's lines, at every depth" {
  recorded = lines([each(0..13), each(0..13)])
  for factor_bits in [0, 8, 11, 12] {
    for factor_only in [false, true] {
      search = fresh(Plan { first: 29, last: 31, factor_bits, factor_only }, has_results: true)
      expect finish(search, of(recorded)) == expected(search, recorded)
    }
  }
}

// Runs for a few rounds with each set of records in turn, and resumes from a checkpoint each time.
// With none, the first run is a plain one.
test "a resumed search ends as the model does, whatever records the stopped ones had" (
  factor_bits: Depth,
  factor_only: Bool,
  stopped: List<(List<Sample>, Depth)>,
  chosen: List<Sample>,
) {
  plan = Plan { first: 29, last: 31, factor_bits, factor_only }
  var search = fresh(plan)
  for (had, rounds) in stopped.first_items(3) {
    records = of(lines(had))
    search = Search.begin(plan, search, not had.is_empty(), records)
    for _ in 0..rounds * rounds { search.advance(8, 2, records) }
    search = checkpoint.decode(checkpoint.encode(search), plan) else panic("it was just encoded")
  }

  records = of(lines(chosen))
  answer = expected(search, lines(chosen))
  search = resume(search, records)
  expect finish(search, records) == answer
}

test "whatever two runs have recorded, the second prints the model's lines" {
  plan = Plan { first: 29, last: 31, factor_bits: each(7, 11) }
  (had, has) = (of(lines([each(0..13)])), lines([each(0..13)]))
  var search = fresh(plan, has_results: true)
  while not search.is_done() { search.advance(1000, 2, had) }
  answer = expected(search, has)
  search = resume(search, of(has))
  expect finish(search, of(has)) == answer
}

test "pasted factors end a search that was stopped after any round, and aren't saved with it" {
  pasted: List<Text> = [
    "M137 composite factor 32032215596496435569",
    "M139 composite factor 123876132205208335762278423601",
  ]

  answer = "{pasted[0]}\nM138 composite factor 3\n{pasted[1]}\n"
  plan = Plan { first: 137, last: 139, factor_bits: 20, factor_only: each(false, true) }
  var stopped = fresh(plan, has_results: each(false, true))

  unaided = finish(stopped, Records.new())
  cores = each(1, 4)
  while not stopped.is_done() {
    stopped.advance(2000, cores)
    var resumed = checkpoint.decode(checkpoint.encode(stopped), plan) else panic("it's undamaged")
    resumed = resume(resumed, of(pasted))
    resumed.advance(1, 1, of(pasted))
    expect finding.lines(resumed.findings) == answer and resumed.own_work() == stopped.own_work()

    var without = checkpoint.decode(checkpoint.encode(resumed), plan) else panic("it's undamaged")
    without = resume(without)
    expect finish(without, Records.new()) == unaided
  }
}

fn stage_of_first(search: Search) -> Stage { search.jobs[0].stage }

test "a test that's under way is kept while its search is done again" {
  deep = of(["M101 no factor below 2^20"])
  var search = fresh(Plan { first: 101, last: 101, factor_bits: 20 }, has_results: true)
  search.advance(10_000, 1, deep)
  testing = stage_of_first(search)
  expect testing is :testing(good, _) and good.steps == 21

  search = resume(search)
  expect stage_of_first(search) is :factoring(ks) and ks.next == 1
  search = checkpoint.decode(checkpoint.encode(search), search.plan) else panic("it's undamaged")
  search.advance(10_000, 1)
  expect stage_of_first(search) == testing
}

test "exponents whose records are gone are taken in hand a few at a time" {
  primes = [400_009, 400_031, 400_033, 400_051]
  recorded = of(primes.map(exponent => "M{exponent} composite residue 0000000000000001"))
  var search = fresh(Plan { first: 400_009, last: 400_051, factor_bits: 0 }, has_results: true)
  search.advance(1000, 2, recorded)
  expect search.is_done()

  search = resume(search)
  search.advance(1000, 2)
  expect search.jobs.count(job => not job.is_done()) == 2
}
