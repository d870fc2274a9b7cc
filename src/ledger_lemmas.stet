// Carries what is known of a ledger over to the outcomes that are read from it.
import ./calendar { Mass }
import ./fairness { Inputs, is_fair, puts_anniversaries_first, respects_priority }
import ./ledger { Entry, Ledger, Share, load, use_of }
import ./outcome { Outcome, explains, reports }
import ./promises { is_kept }
import ./request { Family, Terms }
import ./rules { is_allowed, is_popular_in, popular_count }
import ./priority_lemmas { blocks_no_anniversary, had_its_turn, settles_anniversaries, was_turn_of }

pub spec fn are_distinct(masses: [Mass]) -> Bool {
  every i, mass in masses {
    every j, other in masses {
      if i != j { mass.slot.key() != other.slot.key() }
    }
  }
}

// The ledger was made from these inputs, and the outcomes were read from it.
pub spec fn describes(inputs: Inputs, outcomes: [Outcome], ledger: Ledger) -> Bool {
  are_distinct(ledger.masses)
    and inputs.schedule.masses == ledger.masses
    and inputs.schedule.through == ledger.through
    and identical(inputs.policy, ledger.policy)
    and inputs.today == ledger.today
    and outcomes.size == ledger.entries.size
    and inputs.requests.size == ledger.entries.size
    and every i, outcome in outcomes {
      reports(outcome, ledger, i) and inputs.requests[i] == ledger.entries[i].terms
    }
}

pub proof fn rules_carry_over(inputs: Inputs, outcomes: [Outcome], ledger: Ledger) {
  require describes(inputs, outcomes, ledger)
  require every entry in ledger.entries { is_kept(entry) }

  claim is_allowed(inputs.schedule.masses, inputs.policy, inputs.today, inputs.requests, outcomes)

  counts_carry_over(inputs, outcomes, ledger)
}

pub proof fn fairness_carries_over(inputs: Inputs, outcomes: [Outcome], ledger: Ledger) {
  require describes(inputs, outcomes, ledger)
  require every i, terms in inputs.requests { explains(outcomes[i], ledger, terms) }

  claim is_fair(inputs, outcomes)

  prove every i, terms in inputs.requests {
    if terms.promise is none { inputs.has_grounds(outcomes, terms, outcomes[i]) }
  } by {
    room_carries_over(inputs, outcomes, ledger, terms)
  }
}

pub proof fn priority_carries_over(inputs: Inputs, outcomes: [Outcome], ledger: Ledger) {
  require describes(inputs, outcomes, ledger)
  require every request, entry in ledger.entries {
    if entry.terms.promise is none and entry.mass is none { had_its_turn(ledger, request) }
  }

  claim respects_priority(inputs, outcomes)

  prove every request in 0..ledger.entries.size {
    every earlier: Ledger {
      if was_turn_of(earlier, request, ledger) {
        any book: List<Outcome> { inputs.shuts_out(book, request, outcomes) }
      }
    }
  } by {
    turn_carries_over(inputs, outcomes, ledger, request, earlier)
  }
}

pub proof fn anniversaries_carry_over(inputs: Inputs, outcomes: [Outcome], ledger: Ledger) {
  require describes(inputs, outcomes, ledger) and blocks_no_anniversary(ledger)

  claim puts_anniversaries_first(inputs, outcomes)

  prove every cleared: Ledger {
    if settles_anniversaries(cleared, ledger) { puts_anniversaries_first(inputs, outcomes) }
  } by {
    clearing_carries_over(inputs, outcomes, ledger, cleared)
  }
}

proof fn clearing_carries_over(
  inputs: Inputs,
  outcomes: [Outcome],
  ledger: Ledger,
  cleared: Ledger,
) {
  require describes(inputs, outcomes, ledger) and settles_anniversaries(cleared, ledger)

  claim puts_anniversaries_first(inputs, outcomes)

  spec kept = inputs.without_ordinary(outcomes)
  prove every terms in inputs.requests {
    if cleared.has_nothing_for(terms) { inputs.has_nothing_for(kept, terms) }
  } by {
    room_carries_over(inputs, kept, cleared, terms)
  }
}

proof fn turn_carries_over(
  inputs: Inputs,
  outcomes: [Outcome],
  ledger: Ledger,
  request: Int,
  earlier: Ledger,
) {
  require describes(inputs, outcomes, ledger) and was_turn_of(earlier, request, ledger)

  claim any book: List<Outcome> { inputs.shuts_out(book, request, outcomes) }

  spec so_far = earlier.entries.map(entry => outcome_so_far(entry, earlier.masses))
  rules_carry_over(inputs, so_far, earlier)
  room_carries_over(inputs, so_far, earlier, inputs.requests[request])
  prove inputs.shuts_out(so_far, request, outcomes)
}

// The reason doesn't matter here, since no rule in `is_allowed` reads it.
spec fn outcome_so_far(entry: Entry, masses: [Mass]) -> Outcome {
  if entry.mass is some(at) and masses.get(at) is some(mass) { return :placed(mass.slot) }
  if entry.terms.may_forward { :forwarded } else { :waiting(:full) }
}

proof fn room_carries_over(inputs: Inputs, outcomes: [Outcome], ledger: Ledger, terms: Terms) {
  require describes(inputs, outcomes, ledger)

  claim every at, mass in ledger.masses { inputs.suits(terms, mass) == ledger.suits(terms, at) }

  claim every at, mass in ledger.masses {
    if mass.slot.date > ledger.today {
      inputs.has_room(outcomes, terms, mass) == ledger.could_hold(terms, at)
        and inputs.has_share_left(outcomes, terms, mass) == ledger.has_share_left(terms, at)
    }
  }

  counts_carry_over(inputs, outcomes, ledger)
}

proof fn counts_carry_over(inputs: Inputs, outcomes: [Outcome], ledger: Ledger) {
  require describes(inputs, outcomes, ledger)

  spec masses = ledger.masses
  spec per = ledger.policy.family_limit.per

  // No two Masses have one slot, so counting by slot is the same as counting by position.
  claim every at, mass in masses {
    outcomes.count(outcome => outcome == :placed(mass.slot)) == load(ledger.entries, at)
  } by {
    // An outcome names this slot exactly where an entry has this position.
    counts_match(
      outcomes,
      ledger.entries,
      outcome => outcome == :placed(mass.slot),
      entry => entry.is_at(at),
    )
  }

  claim every family: Family {
    every period: Int {
      popular_count(family, period, masses, ledger.policy, inputs.requests, outcomes)
        == use_of(Share { family, period }, ledger.entries, masses, per)
    }
  } by {
    counts_match(
      range_list(0, outcomes.size),
      ledger.entries,
      i => inputs.requests.get(i)?.family == family
        and is_popular_in(period, outcomes.get(i), masses, ledger.policy),
      entry => entry.counts_toward(Share { family, period }, masses, per),
    )
  }
}

proof fn counts_match<A: Exact, B: Exact>(xs: [A], ys: [B], f: fn(A) -> Bool, g: fn(B) -> Bool) {
  require xs.size == ys.size, every i, x in xs { f(x) == g(ys[i]) }

  claim xs.count(f) == ys.count(g)

  if xs.size > 0 { counts_match(xs[..xs.size - 1], ys[..ys.size - 1], f, g) }
}
