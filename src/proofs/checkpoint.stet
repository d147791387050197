part of checkpoint

spec fn is_entry_of(entry: Entry, stage: Stage) -> Bool {
  match stage {
    :factoring(ks) => entry == :factoring(ks.next)
    :testing(good, _) => entry == :testing(good.steps, good.residue, good.remainder)
    :done(:factored(found)) => match found.divisor {
      :number(number) => entry == :factor(number.low)
      :mersenne(_) => entry is :composite_exponent
    }
    :done(:tested(outcome)) => entry == :tested(outcome.verdict, outcome.seal)
    :done(:survived(_)) => false
  }
}

spec fn fits(stage: Stage, exponent: Exponent, plan: Plan) -> Bool {
  stage.is_for(exponent)
    and is_intact(stage)
    and stage is not :done(:survived(_))
    and not stage.has_long_factor()
    and stage.searches_to(trial.span(exponent, plan.factor_bits_for(exponent)).end)
}

// The checkpoint has an entry for each of these stages, and a search could be at those.
spec fn holds(saved: Checkpoint, stages: [Stage]) -> Bool {
  not saved.plan.factor_only
    and saved.entries.size == stages.size
    and stages.size <= saved.plan.size()
    and every i, stage in stages {
      is_entry_of(saved.entries[i], stage) and fits(stage, saved.plan.first + i, saved.plan)
    }
}

proof fn stages_fit(search: Search) {
  require search.is_plain()
  require every stage in search.stages() { is_intact(stage) }
  claim search.stages().size <= search.plan.size()
    and every i, stage in search.stages() { fits(stage, search.plan.first + i, search.plan) }
}
