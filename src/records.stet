// What a set of records says about each exponent. precedence.stet says how a run uses that.
import ./factor { Factor }
import ./finding { Finding }
import ./mersenne { Exponent }
import ./outcome { Outcome }
import ./survivor { Survivor }
import ./trial { Bits }

pub type Tests = untested | agree(Outcome) | disagree

pub data Known {
  factor: Factor? = none,    // the smallest
  search: Survivor? = none,  // the deepest
  tests: Tests = :untested,
}

pub spec fn Known.is_for(self, exponent: Int) -> Bool {
  (if @factor is some(found) { found.exponent == exponent } else { true })
    and (if @search is some(survivor) { survivor.exponent == exponent } else { true })
    and if @tests is :agree(outcome) { outcome.exponent == exponent } else { true }
}

pub fn Known.depth(self) -> Bits { @search?.depth else 0 }

pub fn Known.deepest(self, other: Survivor) -> Survivor {
  if @search is some(held) and held.depth > other.depth { held } else { other }
}

pub fn Known.differs_from(self, finding: Finding) -> Bool {
  finding is :tested(outcome) and @tests is :agree(recorded) and recorded != outcome
}

fn Known.with_finding(self, finding: Finding) -> Known {
  // The smallest factor and the deepest search win.
  claim if finding is :factored(found) {
    result.factor is some(kept)
      and (kept == found or kept == @factor)
      and not is_smaller(found, kept)
      and not (@factor is some(held) and is_smaller(held, kept))
  } else {
    result.factor == @factor
  }

  claim result.depth()
    == if finding is :survived(survivor) { max(@depth(), survivor.depth) } else { @depth() }

  // A test is used only while every one that's been read is the same.
  claim if result.tests is :agree(agreed) {
    (@tests is :untested or @tests == :agree(agreed))
      and if finding is :tested(outcome) { outcome == agreed } else { @tests == :agree(agreed) }
  }

  claim if result.tests is :untested { @tests is :untested and finding is not :tested(_) }

  match finding {
    :factored(found) if @factor is some(held) and not is_smaller(found, held) => self
    :factored(found) => Known { ..self, factor: found }
    :survived(survivor) => Known { ..self, search: @deepest(survivor) }
    :tested(outcome) if @tests is :untested => Known { ..self, tests: :agree(outcome) }
    :tested(_) if @differs_from(finding) => Known { ..self, tests: :disagree }
    :tested(_) => self
  }
}

// Records hold no composite exponent's factor.
pub proof fn order_does_not_matter(known: Known, a: Finding, b: Finding) {
  require known.is_for(a.exponent()) and b.exponent() == a.exponent()
  require every finding in [a, b] {
    finding is not :factored(found) or found.number() is not none
  }

  require known.factor is not some(held) or held.number() is not none
  claim known.with_finding(a).with_finding(b) == known.with_finding(b).with_finding(a)
}

fn is_smaller(factor: Factor, other: Factor) -> Bool {
  claim if factor.divisor is :number(a) and other.divisor is :number(b) {
    result == (a.value() < b.value())
  }

  factor.number() is some(a) and other.number() is some(b) and a < b
}

pub type Records {
  known: Map<Exponent, Known> = Map(),
  factors_and_tests: Set<Finding> = Set(),  // even those that aren't used
}
  claim every exponent, known in @known { known.is_for(exponent) }

pub fn Records.new() -> Records { Records {} }

pub fn Records.about(self, exponent: Exponent) -> Known {
  claim result.is_for(exponent)

  @known.get(exponent) else Known {}
}

pub fn Records.add(edit self, finding: Finding) {
  exponent = finding.exponent()
  @known[exponent] = @about(exponent).with_finding(finding)
  if finding is not :survived(_) { @factors_and_tests.add(finding) }
}

// Says whether a record of this would add nothing.
pub fn Records.shows(self, finding: Finding) -> Bool {
  :survived(survivor) = finding else return @factors_and_tests.has(finding)
  survivor.depth <= @about(survivor.exponent).depth()
}
