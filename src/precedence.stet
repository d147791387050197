// What outranks what. A prime exponent's line is the first of these that there is:
//
// 1. The smallest recorded factor.
// 2. A recorded prime, unless the run has a factor by the time that the line is printed.
// 3. A factor from the search, which begins at the deepest recorded depth.
// 4. A recorded composite's residue.
// 5. With --factor-only, the deepest search.
// 6. The run's own test, which a stopped run may have begun or finished.
//
// Recorded tests count only if they all agree. A stopped run's work only saves time, so a resumed
// run prints what a fresh one would. The one exception is a factor of its own under 2.
import ./factor { Factor }
import ./finding { Finding }
import ./own_work { Test }
import ./records { Known }
import ./survivor { Survivor }

// Returns 1 or 2, which need no work at any depth.
pub fn before_search(known: Known) -> Finding? {
  if known.factor is some(found) { return :factored(found) }
  if known.tests is :agree(outcome) and outcome.verdict is :prime { :tested(outcome) } else { none }
}

// Returns the line for a search that finds no factor, or none if the run has a test to do first.
pub fn after_search(known: Known, searched: Survivor, factor_only: Bool, own: Test) -> Finding? {
  if known.tests is :agree(outcome) { return :tested(outcome) }
  if factor_only { return :survived(known.deepest(searched)) }
  if own is :finished(outcome) { :tested(outcome) } else { none }
}

// Returns the factor that's printed in place of a prime. A factor is checked to divide, while a
// prime may only have been recorded. This is asked last, as records can come while a line waits.
pub fn over_prime(known: Known, own: Factor?) -> Factor? { known.factor else own }
