// The library's entry point. `plan` takes a parish's schedule, policies and requests, and returns
// the book, which has one outcome for each request.
import time { Date }
import ./calendar { Schedule, Slot, weekday_of }
import ./fairness { Inputs, is_fair, puts_anniversaries_first, respects_priority }
import ./ledger { Ledger }
import ./ledger_lemmas {
  anniversaries_carry_over, are_distinct, fairness_carries_over, priority_carries_over,
  rules_carry_over,
}
import ./outcome { Outcome, outcome_of }
import ./planner
import ./policy { Policy }
import ./promises { Broken, Conflict }
import ./request { Promise, Request, Terms }
import ./rules { is_allowed, stands_under_any_policy }
import ./wording { long_slot }

pub data Parish { schedule: Schedule, policy: Policy, requests: List<Request> }

pub type Problem =
  | repeated_mass(Slot)
  | repeated_request(id: Text)
  | broken_promise(id: Text, conflict: Conflict)

pub Problem is Shown {
  fn text(self) -> Text {
    match self {
      :repeated_mass(slot) => "the schedule has two Masses on {long_slot(slot)}"
      :repeated_request(id) => "two requests have the id {id}"
      :broken_promise(id, conflict) => "the promise to request {id} can't be kept: {conflict.words}"
    }
  }
}

// `outcomes[i]` is what became of `parish.requests[i]`.
pub type Book {
  pub readonly parish: Parish,
  pub readonly today: Date,
  pub readonly outcomes: List<Outcome>,
}
  claim is_allowed(
    @parish.schedule.masses,
    @parish.policy,
    @today,
    @parish.requests.map(request => request.terms),
    @outcomes,
  )
  claim is_fair(@parish.inputs(@today), @outcomes)
  claim puts_anniversaries_first(@parish.inputs(@today), @outcomes)
  claim respects_priority(@parish.inputs(@today), @outcomes)
  claim are_distinct(@parish.schedule.masses) and have_distinct_ids(@parish.requests)

pub spec fn have_distinct_ids(requests: [Request]) -> Bool {
  every i, request in requests {
    every earlier in requests[..i] { earlier.id != request.id }
  }
}

spec fn Parish.inputs(self, today: Date) -> Inputs {
  Inputs {
    schedule: @schedule,
    policy: @policy,
    today,
    requests: @requests.map(request => request.terms),
  }
}

// Only Masses after `today` are given out.
pub fn plan(take parish: Parish, today: Date) -> Book {
  claim if succeeds {
    identical(result.parish, old parish) and result.today == today
  }

  // A parish is refused only if it lists something twice, or the rules allow no book for it at all.
  spec given = old parish
  claim if are_distinct(given.schedule.masses)
      and have_distinct_ids(given.requests)
      and given.inputs(today).allow_a_book() {
    succeeds
  }

  // No policy gets a celebrated Mass blamed for a refusal, wherever its request is in the list.
  claim if fails Problem.broken_promise(id, _) {
    any at, request in given.requests {
      request.id == id
        and not stands_under_any_policy(
          at,
          given.schedule.masses,
          today,
          given.inputs(today).requests,
        )
    }
  }

  check_ids(parish.requests)
  terms = parish.requests.map(request => request.terms)
  outcomes = decide(parish.schedule, parish.policy, terms, today) catch Broken(broken) {
    fail Problem.broken_promise(parish.requests[broken.request].id, broken.conflict)
  }

  Book { parish, today, outcomes }
}

// The promise to store in this request's terms before its donor is told, or none if it's waiting.
pub fn Book.promise_for(self, request: Size) -> Promise? {
  // It promises just what the book says, so a later book that keeps it says the same.
  claim match @outcomes[request] {
    :placed(slot) => result?.decision == :mass(slot)
    :forwarded => result?.decision == :forwarding
    :waiting(_) => result is none
  }

  claim if result is some(promise) {
    promise.made == (@parish.requests[request].terms.promise?.made else @today)
  }

  if @parish.requests[request].terms.promise is some(earlier) { return earlier }
  match @outcomes[request] {
    :placed(slot) => Promise { decision: :mass(slot), made: @today }
    :forwarded => Promise { decision: :forwarding, made: @today }
    :waiting(_) => none
  }
}

// How many requests are placed or forwarded with no promise yet, and so may still change.
pub fn Book.unrecorded_count(self) -> Int {
  claim result == range_list(0, @outcomes.size).count(
    at => @parish.requests.get(at)?.terms.promise is none
      and @outcomes.get(at) is not some(:waiting(_))
  )

  var count = 0
  for at, request in @parish.requests {
    if request.terms.promise is none and @outcomes[at] is not :waiting(_) { count += 1 }
  }

  count
}

fn check_ids(requests: [Request]) {
  claim succeeds == have_distinct_ids(requests)

  var ids = Set<Text>()
  for request in requests {
    if not ids.add(request.id) { fail Problem.repeated_request(request.id) }
  }
}

// A Mass that was listed twice could be given to two donors who both asked to have it alone.
fn check_masses(schedule: Schedule) {
  claim succeeds == are_distinct(schedule.masses)

  var slots = Set<Slot>()
  for at, mass in schedule.masses {
    invariant every key: Slot {
      slots.has(key) == any earlier in schedule.masses[..at] { earlier.slot.key() == key }
    }

    if not slots.add(mass.slot.key()) { fail Problem.repeated_mass(mass.slot) }
  }
}

// This is given the requests' terms alone, so that it can't see an offering.
fn decide(schedule: Schedule, policy: Policy, requests: [Terms], today: Date) -> List<Outcome> {
  spec inputs = Inputs { schedule, policy, today, requests }
  claim if succeeds { is_allowed(schedule.masses, policy, today, requests, result) }
  claim if succeeds {
    is_fair(inputs, result) and respects_priority(inputs, result)
  }

  claim if succeeds { puts_anniversaries_first(inputs, result) }
  claim if are_distinct(schedule.masses) and inputs.allow_a_book() { succeeds }
  claim if fails Broken { request, .. } {
    not stands_under_any_policy(request, schedule.masses, today, requests)
  }

  check_masses(schedule)
  var ledger = Ledger(schedule, policy, today, requests)
  promises.keep_all(edit ledger)
  planner.place_all(edit ledger)
  outcomes = List<Outcome>.filled_by(requests.size, request => outcome_of(ledger, request))
  proof rules_carry_over(inputs, outcomes, ledger)
  proof fairness_carries_over(inputs, outcomes, ledger)
  proof anniversaries_carry_over(inputs, outcomes, ledger)
  proof priority_carries_over(inputs, outcomes, ledger)
  outcomes
}

// Two parishes whose requests have the same terms get the same outcomes, whatever is offered and
// whoever offers it.
pub proof fn offerings_are_ignored(a: Parish, b: Parish, today: Date) {
  require identical(a.schedule, b.schedule) and identical(a.policy, b.policy)
  require a.requests.map(request => request.terms) == b.requests.map(request => request.terms)

  claim if plan(a, today) returns first and plan(b, today) returns second {
    first.outcomes == second.outcomes
  }
}

// In any book, a donor who allows only whole weeks has a Mass on the day of the week that they
// asked for, and within those weeks, even if it was promised.
pub proof fn whole_weeks_keep_their_day(book: Book, request: Size) {
  require request < book.outcomes.size

  spec terms = book.parish.requests[request].terms
  claim if terms.timing is :whole_weeks(weeks) and book.outcomes[request] is :placed(slot) {
    weekday_of(slot.date) == weekday_of(terms.date)
      and (slot.date.day_number() - terms.date.day_number()).abs() <= 7 * weeks
  }
}
