// A search as bytes: its plan, an entry for each exponent that it has begun, and then a CRC-32.
import bytes { Bytes }
import crc
import ./factor
import ./finding { Finding }
import ./job { Job, Stage, testing_from }
import ./lucas_lehmer { State, Verdict }
import ./mersenne { Exponent }
import ./outcome { Outcome }
import ./remainder { Remainder }
import ./search { Plan, Search }
import ./trial { Span }

data Checkpoint { plan: Plan, entries: List<Entry> }
Checkpoint is Bytes { is_saved = true }

type Entry =
  | factoring(next: Int)
  | testing(steps: Size, residue: List<u64>, remainder: Remainder)
  | composite_exponent
  | factor(u64)
  | tested(verdict: Verdict, seal: u64)
  // Only earlier versions wrote these verdicts, which have no seal.
  | composite(residue: u64)
  | prime

pub fn encode(search: Search) -> List<u8> {
  entries = search.findings.map(finding_entry) + search.jobs.map(job => stage_entry(job.stage))
  var encoded = bytes.encode(Checkpoint { plan: search.plan, entries })
  encoded.put_le32(crc.crc32(0, encoded))
  encoded
}

fn stage_entry(stage: Stage) -> Entry {
  match stage {
    :factoring(ks) => :factoring(ks.next)
    :testing(good, _) => :testing(good.steps, good.residue, good.remainder)
    :done(finding) => finding_entry(finding)
  }
}

fn finding_entry(finding: Finding) -> Entry {
  match finding {
    :factored(found) => if found.divisor is :number(number) {
      :factor(number)
    } else {
      :composite_exponent
    }
    :tested(outcome) => :tested(outcome.verdict, outcome.seal)
  }
}

// Returns none if the bytes are damaged, or are for another plan. Factors, verdicts and unfinished
// residues are checked again, in case they were damaged in memory before the CRC was taken.
pub fn decode(encoded: [u8], plan: Plan) -> Search? {
  claim if result is some(search) { search.plan == plan }

  checksum = try encoded.le32(encoded.size - 4)
  body = encoded[..encoded.size - 4]
  if crc.crc32(0, body) != checksum { return none }
  saved = try bytes.try_decode<Checkpoint>(body)
  if saved.plan != plan or saved.entries.size > plan.size() { return none }

  var jobs = List<Job>()
  for offset, entry in saved.entries {
    exponent = plan.first + offset
    jobs.push(Job.at(exponent, try restore(entry, exponent, plan)))
  }

  Search.with_jobs(plan, jobs)
}

fn restore(entry: Entry, exponent: Exponent, plan: Plan) -> Stage? {
  claim if result is some(stage) { stage.is_for(exponent) }
  claim if result is some(:testing(good, spare)) { good.is_intact() and spare == good }
  claim if result is some(:done(:tested(outcome))) and outcome.verdict is :prime {
    entry == :tested(:prime, outcome.seal)
  }

  match entry {
    :factoring(next) => {
      end = trial.span(exponent, plan.factor_bits_for(exponent)).end
      if 1 <= next <= end { :factoring(Span { next, end }) } else { none }
    }
    :testing(steps, residue, remainder) => {
      state = try State.from_parts(exponent, steps, residue, remainder)
      if state.is_intact() { testing_from(state) } else { none }
    }
    :composite_exponent => :done(:factored(try factor.of_composite_exponent(exponent)))
    :factor(number) => :done(:factored(try factor.confirm(exponent, number)))
    :tested(verdict, seal) => :done(:tested(try Outcome.from_parts(exponent, verdict, seal)))
    :composite(residue) => :done(:tested(Outcome.of_unsealed_composite(exponent, residue)))
    :prime => testing_from(State.start(exponent))
  }
}
