// When a request may go without a Mass. The rules in rules.stet alone would allow a book in which
// everyone waits. In each function, `outcomes[i]` is what became of `requests[i]`.
import time { Date }
import ./calendar { Mass, Schedule }
import ./outcome { Outcome }
import ./policy { Policy }
import ./request { Terms }
import ./rules { is_allowed, popular_count }

// All that a book is planned from.
pub spec data Inputs { schedule: Schedule, policy: Policy, today: Date, requests: List<Terms> }

pub spec fn is_fair(inputs: Inputs, outcomes: [Outcome]) -> Bool {
  outcomes.size == inputs.requests.size and every i, terms in inputs.requests {
    if terms.promise is none { inputs.has_grounds(outcomes, terms, outcomes[i]) }
  }
}

// An anniversary goes without only if the promises and the other anniversaries, at the Masses that
// they have in this book, leave none open to it. So no ordinary request is ever in its way.
pub spec fn puts_anniversaries_first(inputs: Inputs, outcomes: [Outcome]) -> Bool {
  every i, terms in inputs.requests {
    if terms.timing is :anniversary
        and terms.promise is none
        and outcomes.get(i) is not some(:placed(_)) {
      inputs.has_nothing_for(inputs.without_ordinary(outcomes), terms)
    }
  }
}

// The outcomes as they'd be if only promises and anniversaries had kept their Masses.
pub spec fn Inputs.without_ordinary(self, outcomes: [Outcome]) -> [Outcome] {
  range_list(0, outcomes.size)
    .map(
      i => if @requests.get(i) is some(terms)
          and (terms.promise is not none or terms.timing is :anniversary) {
        outcomes.get(i) else Outcome.waiting(:full)
      } else {
        Outcome.waiting(:full)
      }
    )
}

// Nobody goes without because of a request with lower priority.
pub spec fn respects_priority(inputs: Inputs, outcomes: [Outcome]) -> Bool {
  every i, terms in inputs.requests {
    if terms.promise is none and outcomes.get(i) is not some(:placed(_)) {
      any earlier: List<Outcome> { inputs.shuts_out(earlier, i, outcomes) }
    }
  }
}

// `earlier` is a book within the rules that already has no Mass for this request, though it places
// only requests that go before it. Those all keep a place in `outcomes`, if not at the same Mass.
pub spec fn Inputs.shuts_out(self, earlier: [Outcome], request: Int, outcomes: [Outcome]) -> Bool {
  terms = @requests.get(request) else return false
  is_allowed(@schedule.masses, @policy, @today, @requests, earlier)
    and @has_nothing_for(earlier, terms)
    and every i, other in @requests {
      if earlier[i] is :placed(_) {
        goes_before(other, i, terms, request) and outcomes.get(i) is some(:placed(_))
      }
    }
}

// Promises come first, then anniversaries, then the date received, and then the place in the list.
pub spec fn goes_before(a: Terms, a_at: Int, b: Terms, b_at: Int) -> Bool {
  if a.promise is not none { return true }
  if (a.timing is :anniversary) != (b.timing is :anniversary) { return a.timing is :anniversary }
  a.received < b.received or (a.received == b.received and a_at < b_at)
}

// A request goes without only if no Mass is open to it, and the reason that it's given is true.
// It's forwarded exactly when its donor agreed and the parish lacks a place.
pub spec fn Inputs.has_grounds(self, outcomes: [Outcome], terms: Terms, outcome: Outcome) -> Bool {
  if outcome is :placed(_) { return terms.date <= @schedule.through }
  if not @has_nothing_for(outcomes, terms) { return false }

  last_day = terms.date.day_number() + match terms.timing {
    :anniversary | :fixed => 0
    :flexible(days) => days
    :whole_weeks(weeks) => 7 * weeks
  }

  if last_day < @today.day_number() { return outcome == :waiting(:date_passed) }
  if last_day == @today.day_number() { return outcome == :waiting(:same_day) }
  if last_day > @schedule.through.day_number() { return outcome == :waiting(:beyond_schedule) }
  if every mass in @schedule.masses { not terms.accepts(mass.slot) } {
    return outcome == :waiting(:no_mass)
  }

  if every mass in @schedule.masses { not @suits(terms, mass) } {
    return outcome == :waiting(:no_mass_left)
  }

  if terms.may_forward { return outcome is :forwarded }
  if any mass in @schedule.masses { @suits(terms, mass) and @has_room(outcomes, terms, mass) } {
    outcome == :waiting(:family_limit)
  } else {
    outcome == :waiting(:full)
  }
}

// Whether no Mass could take one more request with these terms.
pub spec fn Inputs.has_nothing_for(self, outcomes: [Outcome], terms: Terms) -> Bool {
  every mass in @schedule.masses {
    not (@suits(terms, mass)
      and @has_room(outcomes, terms, mass)
      and @has_share_left(outcomes, terms, mass))
  }
}

// The donor accepts this Mass, it's still to come, and the schedule reaches the date asked for.
pub spec fn Inputs.suits(self, terms: Terms, mass: Mass) -> Bool {
  terms.accepts(mass.slot) and mass.slot.date > @today and terms.date <= @schedule.through
}

pub spec fn Inputs.has_room(self, outcomes: [Outcome], terms: Terms, mass: Mass) -> Bool {
  outcomes.count(outcome => outcome == :placed(mass.slot)) < @policy.capacity(mass)
    and every i, outcome in outcomes {
      if outcome == :placed(mass.slot) { terms.may_share and @requests.get(i)?.may_share == true }
    }
}

pub spec fn Inputs.has_share_left(self, outcomes: [Outcome], terms: Terms, mass: Mass) -> Bool {
  period = @policy.family_limit.per.number_of(mass.slot.date)
  not mass.is_popular
    or popular_count(terms.family, period, @schedule.masses, @policy, @requests, outcomes)
      < @policy.family_limit.share_of(terms.family)
}

// Whether there is any way to keep the promises within the rules.
pub spec fn Inputs.allow_a_book(self) -> Bool {
  any outcomes: List<Outcome> {
    is_allowed(@schedule.masses, @policy, @today, @requests, outcomes)
  }
}
