// Carries what is known of a ledger over to the outcomes that are read from it.
import ./calendar { Mass }
import ./fairness { Inputs, is_fair }
import ./ledger { Entry, Ledger, Share, load, use_of }
import ./outcome { Outcome, explains, reports }
import ./request { Family, Terms }
import ./rules { is_popular_in, limits_families, popular_count, shares_by_policy }

pub spec fn are_distinct(masses: [Mass]) -> Bool {
  every i, mass in masses {
    every j, other in masses {
      if i != j { mass.slot != other.slot }
    }
  }
}

// The ledger was made from these inputs, and the outcomes were read from it.
pub spec fn describes(inputs: Inputs, outcomes: [Outcome], ledger: Ledger) -> Bool {
  are_distinct(ledger.masses)
    and inputs.schedule.masses == ledger.masses
    and inputs.schedule.through == ledger.through
    and identical(inputs.policy, ledger.policy)
    and inputs.today == ledger.today
    and outcomes.size == ledger.entries.size
    and inputs.requests.size == ledger.entries.size
    and every i, outcome in outcomes {
      reports(outcome, ledger, i) and inputs.requests[i] == ledger.entries[i].terms
    }
}

pub proof fn limits_carry_over(inputs: Inputs, outcomes: [Outcome], ledger: Ledger) {
  require describes(inputs, outcomes, ledger)

  claim shares_by_policy(ledger.masses, ledger.policy, outcomes)
  claim limits_families(ledger.masses, ledger.policy, inputs.requests, outcomes)

  counts_carry_over(inputs, outcomes, ledger)
}

pub proof fn fairness_carries_over(inputs: Inputs, outcomes: [Outcome], ledger: Ledger) {
  require describes(inputs, outcomes, ledger)
  require every i, terms in inputs.requests { explains(outcomes[i], ledger, terms) }

  claim is_fair(inputs, outcomes)

  prove every i, terms in inputs.requests {
    if terms.promise is none { inputs.has_grounds(outcomes, terms, outcomes[i]) }
  } by {
    room_carries_over(inputs, outcomes, ledger, terms)
  }
}

proof fn room_carries_over(inputs: Inputs, outcomes: [Outcome], ledger: Ledger, terms: Terms) {
  require describes(inputs, outcomes, ledger)

  claim every at, mass in ledger.masses {
    inputs.suits(terms, mass) == ledger.suits(terms, at)
      and inputs.has_room(outcomes, terms, mass) == ledger.could_hold(terms, at)
      and inputs.has_share_left(outcomes, terms, mass) == ledger.has_share_left(terms, at)
  }

  counts_carry_over(inputs, outcomes, ledger)
}

proof fn counts_carry_over(inputs: Inputs, outcomes: [Outcome], ledger: Ledger) {
  require describes(inputs, outcomes, ledger)

  spec masses = ledger.masses
  spec per = ledger.policy.family_limit.per

  // No two Masses have one slot, so counting by slot is the same as counting by position.
  claim every at, mass in masses {
    outcomes.count(outcome => outcome == :placed(mass.slot)) == load(ledger.entries, at)
  } by {
    counts_match(
      outcomes,
      ledger.entries,
      outcome => outcome == :placed(mass.slot),
      entry => entry.is_at(at),
    )
  }

  claim every family: Family {
    every period: Int {
      popular_count(family, period, masses, ledger.policy, inputs.requests, outcomes)
        == use_of(Share { family, period }, ledger.entries, masses, per)
    }
  } by {
    counts_match(
      range_list(0, outcomes.size),
      ledger.entries,
      i => inputs.requests.get(i)?.family == family
        and is_popular_in(period, outcomes.get(i), masses, ledger.policy),
      entry => entry.counts_toward(Share { family, period }, masses, per),
    )
  }
}

proof fn counts_match<A: Exact, B: Exact>(xs: [A], ys: [B], f: fn(A) -> Bool, g: fn(B) -> Bool) {
  require xs.size == ys.size, every i, x in xs { f(x) == g(ys[i]) }

  claim xs.count(f) == ys.count(g)

  if xs.size > 0 { counts_match(xs[..xs.size - 1], ys[..ys.size - 1], f, g) }
}
