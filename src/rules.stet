// What a book never does, in terms of what the parish supplied and what it gets back. In each rule,
// `outcomes[i]` is what became of `requests[i]`.
import time { Date }
import ./calendar { Mass }
import ./outcome { Outcome }
import ./policy { Policy }
import ./request { Family, Terms }

pub spec fn is_allowed(
  masses: [Mass],
  policy: Policy,
  today: Date,
  requests: [Terms],
  outcomes: [Outcome],
) -> Bool {
  outcomes.size == requests.size
    and every i, terms in requests {
      honors_wishes(terms, outcomes[i], masses, today) and keeps_promise(terms, outcomes[i])
    }
    and shares_by_consent(requests, outcomes)
    and shares_by_policy(masses, policy, today, outcomes)
    and limits_families(masses, policy, today, requests, outcomes)
}

// A request is placed only at a real Mass that its donor accepts, which is still to come unless it
// was promised. It's forwarded only with permission.
pub spec fn honors_wishes(terms: Terms, outcome: Outcome, masses: [Mass], today: Date) -> Bool {
  match outcome {
    :placed(slot) => terms.accepts(slot)
      and (slot.date > today or terms.promise is not none)
      and any mass in masses { mass.slot == slot }
    :forwarded => terms.may_forward
    :waiting(_) => true
  }
}

pub spec fn keeps_promise(terms: Terms, outcome: Outcome) -> Bool {
  promise = terms.promise else return true
  match promise.decision {
    :mass(slot) => outcome == :placed(slot)
    :forwarding => outcome is :forwarded
  }
}

pub spec fn shares_by_consent(requests: [Terms], outcomes: [Outcome]) -> Bool {
  every i, outcome in outcomes {
    every j, other in outcomes {
      if i != j and outcome is :placed(_) and outcome == other {
        requests.get(i)?.may_share == true
      }
    }
  }
}

// The policy has no say over a Mass that has been celebrated, but a reservation does.
pub spec fn shares_by_policy(
  masses: [Mass],
  policy: Policy,
  today: Date,
  outcomes: [Outcome],
) -> Bool {
  every mass in masses {
    outcomes.count(outcome => outcome == :placed(mass.slot)) <= policy.capacity(mass)
      or (mass.slot.date <= today and mass.reserved_for is none)
  }
}

// A family that has a popular Mass after today is within its share for that period, counting the
// Masses that have been celebrated.
pub spec fn limits_families(
  masses: [Mass],
  policy: Policy,
  today: Date,
  requests: [Terms],
  outcomes: [Outcome],
) -> Bool {
  every i, terms in requests {
    if outcomes.get(i) is some(:placed(slot)) and slot.date > today {
      period = policy.family_limit.per.number_of(slot.date)
      not is_popular_in(period, outcomes.get(i), masses, policy)
        or popular_count(terms.family, period, masses, policy, requests, outcomes)
          <= policy.family_limit.share_of(terms.family)
    }
  }
}

// How many intentions a family has at the popular Masses of one period.
pub spec fn popular_count(
  family: Family,
  period: Int,
  masses: [Mass],
  policy: Policy,
  requests: [Terms],
  outcomes: [Outcome],
) -> Int {
  range_list(0, outcomes.size).count(
    i => requests.get(i)?.family == family
      and is_popular_in(period, outcomes.get(i), masses, policy)
  )
}

pub spec fn is_popular_in(period: Int, outcome: Outcome?, masses: [Mass], policy: Policy) -> Bool {
  outcome is some(:placed(slot))
    and policy.family_limit.per.number_of(slot.date) == period
    and any mass in masses { mass.slot == slot and mass.is_popular }
}

// This request was promised a Mass that has been celebrated. It still asks for that Mass, which is
// in the schedule and not reserved, and if anyone else was promised it, they all agreed to share.
pub spec fn stands_under_any_policy(
  request: Int,
  masses: [Mass],
  today: Date,
  requests: [Terms],
) -> Bool {
  terms = requests.get(request) else return false
  some(:mass(slot)) = terms.promise?.decision else return false
  slot.date <= today
    and terms.accepts(slot)
    and any mass in masses { mass.slot == slot }
    and every mass in masses { mass.slot != slot or mass.reserved_for is none }
    and every i, other in requests {
      if i != request and other.promise?.decision == :mass(slot) {
        terms.may_share and other.may_share
      }
    }
}
