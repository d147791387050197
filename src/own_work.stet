// What a run has itself done on one prime exponent. Its line may differ, since that also depends on
// the run's options and records. A resumed run can have others, so it works the line out again.
import ./factor { Factor }
import ./finding { Finding }
import ./lucas_lehmer { State }
import ./mersenne { Exponent }
import ./outcome { Outcome }
import ./survivor { Survivor }
import ./trial { Bits, Span }

pub type Test = not_begun | unfinished(State) | finished(Outcome)

pub data OwnWork {
  // These values of k gave no factor. If the search ended on one, that's from the next value.
  tried: Span = Span { next: 1, end: 1 },
  factor: Factor? = none,
  test: Test = :not_begun,
}

pub spec fn OwnWork.is_for(self, exponent: Int) -> Bool {
  (@factor is none or @factor is some(found) and found.exponent == exponent) and match @test {
    :not_begun => true
    :unfinished(state) => state.exponent == exponent
    :finished(outcome) => outcome.exponent == exponent
  }
}

// Has the search go on from this value of k, or from further on if its own work reaches from there.
// Work that began beyond k is dropped, since the record that it relied on is gone.
pub fn OwnWork.skip_to(edit self, k: Int) {
  if not (@tried.next <= k <= @tried.end) { @tried = Span { next: k, end: k } }
}

// Returns the parts that are finished. A search counts only if it began within the recorded depth.
pub fn OwnWork.findings(
  self,
  exponent: Exponent,
  factor_bits: Bits,
  recorded: Bits,
) -> List<Finding> {
  var finished = List<Finding>()
  if @factor is some(found) {
    finished.push(:factored(found))
  } else if @tried.next <= trial.span(exponent, recorded).end
      and @tried.end == trial.span(exponent, factor_bits).end {
    finished.push(:survived(Survivor.new(exponent, factor_bits)))
  }

  if @test is :finished(outcome) { finished.push(:tested(outcome)) }
  finished
}

// Returns the factor that the search stopped at, if it did.
pub fn OwnWork.factor_at_end(self) -> Factor? {
  found = try @factor
  if position(found) == @tried.end { found } else { none }
}

// Returns the factor's value of k, or none if it's a composite exponent's or has more than 64 bits.
pub fn position(found: Factor) -> Int? {
  Int(((try found.short_number()) - 1) / u64(2 * found.exponent))
}

// A factor ends a search, so it's further on than any number of candidates.
fn OwnWork.has_searched_further(self, other: OwnWork) -> Bool {
  if (@factor is none) != (other.factor is none) { return other.factor is none }
  @tried.end - @tried.next > other.tried.end - other.tried.next
}

fn Test.steps(self) -> Int {
  match self {
    :not_begun => 0
    :unfinished(state) => state.steps
    :finished(_) => Int.max_value()
  }
}

// Returns the steps of a test that's under way, unless a factor makes them useless.
pub fn OwnWork.steps_to_keep(self, recorded: Factor?) -> Size? {
  :unfinished(state) = @test else return none
  if state.steps > 0 and @factor is none and recorded is none { state.steps } else { none }
}

pub fn OwnWork.has_all_of(self, other: OwnWork) -> Bool {
  not other.has_searched_further(self) and @test.steps() >= other.test.steps()
}

// Takes the other's search if that's further on, and likewise its test.
pub fn OwnWork.catch_up(edit self, other: OwnWork) {
  claim @has_all_of(old self) and @has_all_of(other)
  claim every exponent: Int {
    if (old self).is_for(exponent) and other.is_for(exponent) { @is_for(exponent) }
  }

  if other.has_searched_further(self) { (@tried, @factor) = (other.tried, other.factor) }
  if other.test.steps() > @test.steps() { @test = other.test }
}
