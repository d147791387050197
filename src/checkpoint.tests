import ./faults
import ./model
import ./search { fresh, resume }

// This has primes, composite exponents, factors, and numbers with no small factor.
const plan = Plan { first: 58, last: 73, factor_bits: 12 }

fn search_after(rounds: Size) -> Search {
  var search = fresh(plan)
  for _ in 0..rounds { search.advance(50, 2) }
  search
}

test "a search that's restored after every round ends as the model does" {
  var search = fresh(plan)
  (slice, cores) = each((50, 1), (50, 4), (5000, 2))
  while not search.is_done() {
    search.advance(slice, cores)
    restored = decode(encode(search), plan) else panic("it was just encoded")
    expect restored.findings == search.findings
    expect restored.jobs.map(job => job.stage) == search.jobs.map(job => job.stage)
    search = restored
  }

  expect search.findings.map(finding => finding.line()).join("") == model.output(58, 73, 12)
}

test "a checkpoint with a wrong bit or a missing end is refused" {
  var encoded = encode(search_after(80))
  for size in 0..encoded.size { expect decode(encoded[..size], plan) is none }
  for bit in 0..8 * encoded.size {
    encoded[bit / 8] ^= u8(1) << (bit % 8)
    expect decode(encoded, plan) is none
    encoded[bit / 8] ^= u8(1) << (bit % 8)
  }

  expect decode(encoded, plan) is not none
}

test "another plan's checkpoint is refused" {
  other =
    each(Plan { ..plan, first: 57 }, Plan { ..plan, last: 74 }, Plan { ..plan, factor_bits: none })
  expect decode(encode(search_after(3)), other) is none
}

fn with_checksum(take body: List<u8>) -> List<u8> {
  body.put_le32(crc.crc32(0, body))
  body
}

fn is_accepted(take entries: List<Entry>) -> Bool {
  only = Plan { first: 11, last: 11 }
  decode(with_checksum(bytes.encode(Checkpoint { plan: only, entries })), only) is not none
}

test "a wrong entry is refused, even under the right checksum" {
  bad = faults.damaged(State.start(11))
  expect is_accepted([:factor(23)]) and is_accepted([:testing(0, [4], 4)])
  expect not is_accepted([:factor(47)])
  expect not is_accepted([:factor(23), :composite_exponent])
  expect not is_accepted([:composite_exponent])
  expect not is_accepted([:factoring(0)]) and not is_accepted([:factoring(1000)])
  expect not is_accepted([:testing(0, bad.residue, bad.remainder)])
  expect not is_accepted([:testing(10, [4], 4)]) and not is_accepted([:testing(0, [], 0)])
}

test "a verdict that isn't the sealed one is refused, even under the right checksum" {
  seal = outcome.of_exponent(11).seal
  expect is_accepted([:tested(:composite(1736), seal)])
  for other in [seal, outcome.of_exponent(13).seal, 0, u64.max_value()] {
    expect not is_accepted([:tested(:prime, other)])
  }

  for bit in 0..64 {
    expect not is_accepted([:tested(:composite(1736 ^ (u64(1) << bit)), seal)])
    expect not is_accepted([:tested(:composite(1736), seal ^ (u64(1) << bit))])
  }
}

// Each of these has every kind of entry that its version wrote. M61 is prime in both.
const unsealed: [u8] = embed "golden/unsealed.save"
const sealed: [u8] = embed "golden/sealed.save"

test "checkpoints that were saved earlier still resume, but an unsealed prime is tested again" {
  (saved, lines_at_once) = each((unsealed, 3), (sealed, 9))
  var search = decode(saved, plan) else panic("it isn't damaged")
  expect search.findings.size == lines_at_once
  expect search.jobs.all(job => job.is_done() or job.exponent is 61 | 67 | 71)
  while not search.is_done() { search.advance(5000, 2) }
  expect finding.lines(search.findings) == model.output(58, 73, 12)
}

// A run that had a results file saved this. It has a factor, finished tests and unfinished ones.
const of_own_work: [u8] = embed "golden/own_work.save"

test "an earlier checkpoint of a run's own work still resumes, and is saved as the same bytes" {
  var search = decode(of_own_work, plan) else panic("it isn't damaged")
  expect encode(search) == of_own_work
  search = resume(search)
  expect search.findings.size == 9
  while not search.is_done() { search.advance(5000, 2) }
  expect finding.lines(search.findings) == model.output(58, 73, 12)
}

test "no entries make the reader panic" (entries: List<Entry>) {
  restored = decode(with_checksum(bytes.encode(Checkpoint { plan, entries })), plan)
  if restored is some(search) {
    expect search.findings.size + search.jobs.size == entries.size
  }
}

test "a search that's replayed from its own work after every round ends as the model does" {
  factor_only = each(false, true)
  (slice, cores) = each((50, 1), (50, 4), (5000, 2))
  var search = fresh(Plan { ..plan, factor_only })
  while not search.is_done() {
    search.advance(slice, cores)
    work = search.own_work()
    search = resume(search)
    search = decode(encode(search), search.plan) else panic("it was just encoded")
    expect search.has_ledger(work)
    search = resume(search)
  }

  expect finding.lines(search.findings)
    == if factor_only { model.factor_only_output(58, 73, 12) } else { model.output(58, 73, 12) }
}

fn is_work_accepted(entry: WorkEntry) -> Bool {
  only = Plan { first: 11, last: 11 }
  decode(pack(Checkpoint { plan: only, entries: [], work: [entry] }), only) is not none
}

test "wrong work is refused, even under the right checksum" {
  good = WorkEntry { exponent: 11, tried: Span { next: 1, end: 3 }, factor: 23, test: none }
  bad = faults.damaged(State.start(11))
  expect is_work_accepted(good)
    and is_work_accepted(WorkEntry { ..good, test: :testing(0, [4], 4) })
  expect not is_work_accepted(
    each(
      WorkEntry { ..good, exponent: 13, factor: none },
      WorkEntry { ..good, tried: Span { next: 1, end: 4 } },
      WorkEntry { ..good, factor: 47 },
      WorkEntry { ..good, test: :testing(0, bad.residue, bad.remainder) },
      WorkEntry { ..good, test: :tested(:prime, outcome.of_exponent(11).seal) },
      WorkEntry { ..good, test: :factor(23) },
    )
  )
}

test "a factor that no search would find isn't taken for the run's own work" {
  (exponent, number) = each((58, 3), (67, 193_707_721))
  only = Plan { first: exponent, last: exponent }
  saved = pack(Checkpoint { plan: only, entries: [:factor(u64(number))] })
  search = decode(saved, only) else panic("it divides")
  expect search.own_work().work.is_empty()
}

test "no work that's accepted makes a replay panic" (entries: List<Entry>, work: List<WorkEntry>?) {
  var search = decode(pack(Checkpoint { plan, entries, work }), plan) else return
  search = resume(search)
  search.advance(5000, 2)
  expect decode(encode(search), plan) is not none
}
