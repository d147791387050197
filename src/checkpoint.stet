// A search as bytes: its plan, an entry for each exponent that it has begun, and then a CRC-32.
// A search that keeps a ledger has that in place of the entries.
part proofs/checkpoint

import bytes { Bytes }
import crc
import u128 { U128 }
import ./factor
import ./finding { Finding }
import ./job { Job, Stage, testing_from }
import ./ledger { Ledger }
import ./lucas_lehmer { State, Verdict }
import ./mersenne { Exponent }
import ./outcome { Outcome }
import ./own_work { OwnWork, Test }
import ./remainder { Remainder }
import ./search { Plan, Search }
import ./trial { Span }

data Checkpoint { plan: Plan, entries: List<Entry>, work: List<WorkEntry>? = none }
Checkpoint is Bytes { is_saved = true }

type Entry =
  | factoring(next: Int)
  | testing(steps: Size, residue: List<u64>, remainder: Remainder)
  | composite_exponent
  | factor(u64)
  | tested(verdict: Verdict, seal: u64)
  // Only earlier versions wrote these verdicts, which have no seal.
  | composite(residue: u64)
  | prime

// The test's entry is `testing` or `tested`.
data WorkEntry { exponent: Exponent, tried: Span, factor: u64?, test: Entry? }

// Unless a state was damaged, every exponent of a plain search is resumed at just the stage that it
// was saved at. A ledger is read back and compared by each save.
pub proof fn reads_back(search: Search) {
  require search.is_plain()
  require every stage in search.stages() { is_intact(stage) }
  claim decode(encode(search), search.plan) is some(restored)
    and restored.plan == search.plan
    and restored.stages() == search.stages().map(stage => with_new_spare(stage))

  stages_fit(search)
}

pub spec fn is_intact(stage: Stage) -> Bool {
  if stage is :testing(good, _) { good.is_intact() } else { true }
}

spec fn with_new_spare(stage: Stage) -> Stage {
  if stage is :testing(good, _) { :testing(good, good) } else { stage }
}

pub fn encode(search: Search) -> List<u8> {
  if search.is_plain() { return pack(checkpoint_of(search)) }
  pack(Checkpoint { plan: search.plan, entries: [], work: search.own_work().work.map(work_entry) })
}

// Returns none unless the bytes read back, which only damage in memory can prevent.
pub fn encode_checked(search: Search) -> List<u8>? {
  claim if result is some(encoded) {
    last decode(checked, _) returned some(_) and checked == encoded
  }

  // The bytes hold this search, which is undamaged. So by `reads_back` it resumes as it was.
  claim if result is some(encoded) {
    encoded == encode(search) and every stage in search.stages() { is_intact(stage) }
  }

  // A ledger is saved only if it reads back as it is.
  claim if result is not none {
    search.is_plain()
      or (last decode returned some(restored)
        and last Search.own_work returned work
        and restored.has_ledger(work))
  }

  encoded = encode(search)
  restored = try decode(encoded, search.plan)
  if not search.is_plain() and not restored.has_ledger(search.own_work()) { return none }

  // A checkpoint has only one of a state's two counts, so reading it back can't compare them.
  if search.jobs.any(job => job.stage is :testing(good, _) and not good.is_intact()) { return none }
  encoded
}

fn pack(saved: Checkpoint) -> List<u8> {
  claim unpack(result) == saved

  var encoded = bytes.encode(saved)
  encoded.put_le32(crc.crc32(0, encoded))
  encoded
}

fn unpack(encoded: [u8]) -> Checkpoint? {
  checksum = try encoded.le32(encoded.size - 4)
  body = encoded[..encoded.size - 4]
  if crc.crc32(0, body) != checksum { return none }
  bytes.try_decode<Checkpoint>(body)
}

fn checkpoint_of(search: Search) -> Checkpoint {
  claim result.plan == search.plan and result.entries.size == search.stages().size
  claim every i, stage in search.stages() { is_entry_of(result.entries[i], stage) }

  entries = search.findings.map(finding_entry) + search.jobs.map(job => stage_entry(job.stage))
  Checkpoint { plan: search.plan, entries }
}

fn stage_entry(stage: Stage) -> Entry {
  claim is_entry_of(result, stage)

  match stage {
    :factoring(ks) => :factoring(ks.next)
    :testing(good, _) => :testing(good.steps, good.residue, good.remainder)
    :done(finding) => finding_entry(finding)
  }
}

fn finding_entry(finding: Finding) -> Entry {
  claim is_entry_of(result, :done(finding))

  match finding {
    // A plain run has no records, so its factors fit in 64 bits.
    :factored(found) => if found.divisor is :number(number) {
      :factor(number.low)
    } else {
      :composite_exponent
    }
    :tested(outcome) => :tested(outcome.verdict, outcome.seal)
    :survived(_) => panic("a plain run has no survivors")
  }
}

fn work_entry(exponent: Exponent, own: OwnWork) -> WorkEntry {
  WorkEntry {
    exponent,
    tried: own.tried,
    factor: own.factor?.short_number(),
    test: match own.test {
      :not_begun => none
      :unfinished(state) => :testing(state.steps, state.residue, state.remainder)
      :finished(outcome) => :tested(outcome.verdict, outcome.seal)
    },
  }
}

// Returns none if the bytes are damaged, or are for another plan. Factors, verdicts and unfinished
// residues are checked again, in case they were damaged in memory before the CRC was taken.
pub fn decode(encoded: [u8], plan: Plan) -> Search? {
  claim if result is some(search) { search.plan == plan }

  saved = try unpack(encoded)
  if saved.plan != plan { return none }
  entries = saved.work else return search_of(saved)

  var ledger = Ledger.new()
  for entry in entries { ledger.put(entry.exponent, try restore_work(entry, plan)) }
  Search.with_ledger(plan, ledger)
}

fn restore_work(entry: WorkEntry, plan: Plan) -> OwnWork? {
  claim if result is some(own) { own.is_for(entry.exponent) }

  exponent = entry.exponent
  if exponent < plan.first or exponent > plan.last { return none }
  if entry.tried.end > trial.span(exponent, plan.factor_bits_for(exponent)).end { return none }

  var own = OwnWork { tried: entry.tried }
  if entry.factor is some(low) { own.factor = try factor.confirm(exponent, U128 { low }) }
  if entry.test is some(test) {
    own.test = match try restore(test, exponent, plan) {
      :testing(state, _) => :unfinished(state)
      :done(:tested(outcome)) => :finished(outcome)
      else => return none
    }
  }

  own
}

fn search_of(saved: Checkpoint) -> Search? {
  claim if result is some(search) { search.plan == saved.plan }
  claim every stages: List<Stage> {
    if holds(saved, stages) {
      result is some(search) and search.stages() == stages.map(stage => with_new_spare(stage))
    }
  }

  plan = saved.plan
  if plan.factor_only or saved.entries.size > plan.size() { return none }

  var jobs = List<Job>()
  for offset, entry in saved.entries {
    exponent = plan.first + offset
    jobs.push(Job.at(exponent, try restore(entry, exponent, plan)))
  }

  Search.plain(plan, jobs)
}

fn restore(entry: Entry, exponent: Exponent, plan: Plan) -> Stage? {
  claim if result is some(stage) { fits(stage, exponent, plan) }
  claim every stage: Stage {
    if is_entry_of(entry, stage) and fits(stage, exponent, plan) { result == with_new_spare(stage) }
  }

  // A prime verdict is only believed if it has its seal.
  claim if result is some(:done(:tested(outcome))) and outcome.verdict is :prime {
    entry == :tested(:prime, outcome.seal)
  }

  match entry {
    :factoring(next) => {
      end = trial.span(exponent, plan.factor_bits_for(exponent)).end
      if 1 <= next <= end { :factoring(Span { next, end }) } else { none }
    }
    :testing(steps, residue, remainder) => {
      state = try State.from_parts(exponent, steps, residue, remainder)
      if state.is_intact() { testing_from(state) } else { none }
    }
    :composite_exponent => :done(:factored(try factor.of_composite_exponent(exponent)))
    :factor(low) => :done(:factored(try factor.confirm(exponent, U128 { low })))
    :tested(verdict, seal) => :done(:tested(try Outcome.from_parts(exponent, verdict, seal)))
    :composite(residue) => :done(:tested(Outcome.of_unsealed_composite(exponent, residue)))
    :prime => testing_from(State.start(exponent))
  }
}
