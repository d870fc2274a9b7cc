// Carries the ledger's two counting rules over to the outcomes that are read from it.
import ./calendar { Mass }
import ./ledger { Entry, Ledger, Share, load, use_of }
import ./outcome { Outcome, reports }
import ./request { Family, Terms }
import ./rules { is_popular_in, limits_families, shares_by_policy }

pub spec fn are_distinct(masses: [Mass]) -> Bool {
  every i, mass in masses {
    every j, other in masses {
      if i != j { mass.slot != other.slot }
    }
  }
}

pub proof fn counts_carry_over(ledger: Ledger, requests: [Terms], outcomes: [Outcome]) {
  require are_distinct(ledger.masses)
  require outcomes.size == ledger.entries.size and requests.size == ledger.entries.size
  require every i, outcome in outcomes {
    reports(outcome, ledger, i) and requests[i] == ledger.entries[i].terms
  }

  claim shares_by_policy(ledger.masses, ledger.policy, outcomes)
  claim limits_families(ledger.masses, ledger.policy, requests, outcomes)

  spec masses = ledger.masses

  // No two Masses have one slot, so counting by slot is the same as counting by position.
  prove every at, mass in masses {
    outcomes.count(outcome => outcome == :placed(mass.slot)) == load(ledger.entries, at)
  } by {
    counts_match(
      outcomes,
      ledger.entries,
      outcome => outcome == :placed(mass.slot),
      entry => entry.is_at(at),
    )
  }

  spec per = ledger.policy.family_limit.per
  prove every family: Family {
    every period: Int {
      range_list(0, outcomes.size).count(
        i => requests.get(i)?.family == family
          and is_popular_in(period, outcomes.get(i), masses, ledger.policy)
      ) == use_of(Share { family, period }, ledger.entries, masses, per)
    }
  } by {
    counts_match(
      range_list(0, outcomes.size),
      ledger.entries,
      i => requests.get(i)?.family == family
        and is_popular_in(period, outcomes.get(i), masses, ledger.policy),
      entry => entry.counts_toward(Share { family, period }, masses, per),
    )
  }
}

proof fn counts_match<A: Exact, B: Exact>(xs: [A], ys: [B], f: fn(A) -> Bool, g: fn(B) -> Bool) {
  require xs.size == ys.size, every i, x in xs { f(x) == g(ys[i]) }

  claim xs.count(f) == ys.count(g)

  if xs.size > 0 { counts_match(xs[..xs.size - 1], ys[..ys.size - 1], f, g) }
}
