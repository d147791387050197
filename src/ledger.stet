// A run's own work on each prime exponent of a range. It holds nothing that came from a record.
import ./mersenne { Exponent }
import ./own_work { OwnWork }
import ./records { Records }

pub type Ledger { pub readonly work: Map<Exponent, OwnWork> = Map() }
  claim every exponent, own in @work { own.is_for(exponent) }

pub fn Ledger.new() -> Ledger { Ledger {} }

pub fn Ledger.put(edit self, exponent: Exponent, take own: OwnWork) {
  proved require own.is_for(exponent)

  @work[exponent] = own
}

pub fn Ledger.remove(edit self, exponent: Exponent) { @work.swap_remove(exponent) }

// How one run's work stands beside another's of the same plan. If each has some that the other
// lacks, they're apart, and this holds the further of the two on each exponent.
pub type Standing = has_all | behind | apart(Ledger)

pub fn Ledger.beside(take self, other: Ledger) -> Standing {
  // The one that's chosen lacks nothing that either has.
  claim match result {
    :has_all => (old self).has_all_of(other)
    :behind => other.has_all_of(old self)
    :apart(both) => both.has_all_of(old self) and both.has_all_of(other)
  }

  if @has_all_of(other) { return :has_all }
  if other.has_all_of(self) { return :behind }
  :apart(@merged_with(other))
}

fn Ledger.has_all_of(self, other: Ledger) -> Bool {
  other.work.all(
    (exponent, theirs) => @work.get(exponent) is some(ours) and ours.has_all_of(theirs)
  )
}

// Returns the further search and the further test of each exponent.
pub fn Ledger.merged_with(take self, other: Ledger) -> Ledger {
  claim result.has_all_of(old self) and result.has_all_of(other)

  for exponent, theirs in other.work {
    invariant @has_all_of(old self)
    invariant every done, had in other.work {
      _rest.has(done) or (@work.get(done) is some(ours) and ours.has_all_of(had))
    }

    @work.get_or_insert(exponent, theirs).catch_up(theirs)
  }

  self
}

pub data KeptTest { exponent: Exponent, steps: Size }

// Returns the tests that are under way on numbers with no known factor. A run that's done has such
// tests if it took their lines from records.
pub fn Ledger.tests_to_keep(self, records: Records) -> List<KeptTest> {
  claim if result.is_empty() {
    every exponent, own in @work { own.steps_to_keep(records.about(exponent).factor) is none }
  }

  tests = @work.filter_map((exponent, own) => {
    if own.test is not :unfinished(_) { return none }
    KeptTest { exponent, steps: try own.steps_to_keep(records.about(exponent).factor) }
  })

  tests.sorted_by(test => test.exponent)
}

// Forgets every unfinished test but those that `tests_to_keep` returns.
pub fn Ledger.drop_useless_tests(edit self, records: Records) {
  for exponent, edit own in @work {
    if own.test is :unfinished(_) and own.steps_to_keep(records.about(exponent).factor) is none {
      own.test = :not_begun
    }
  }
}
