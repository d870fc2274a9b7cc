// Plans small, crowded parishes at random, and tests what the proofs leave open: who gets a Mass.
// The model here is written from the spec, and uses none of the library's rules.
import random { Rng }
import ./book { Book, Parish, plan }
import ./calendar { Mass, Slot }
import ./policy { FamilyLimit, Policy }
import ./request { Offering, Terms, Timing }
import ./samples { asks, march, mass, oclock, parish_of, sharing }

fn random_terms(edit rng: Rng) -> Terms {
  timings: List<Timing> = [:anniversary, :fixed, :flexible(1), :flexible(1), :flexible(3)]
  Terms {
    ..asks("family {rng.below(3)}", 5 + rng.below(5), timings[rng.below(5)]),
    received: march(1 + rng.below(3)),
    time: if rng.below(3) == 0 { oclock(8 + rng.below(2)) } else { none },
    may_share: rng.below(2) == 0,
    may_forward: rng.below(2) == 0,
  }
}

fn random_parish(seed: u32) -> Parish {
  var rng = random.new(seed), masses = List<Mass>(), requests = List<Terms>()
  for day in 4..=10 {
    for hour in 8..=9 {
      if rng.below(3) == 0 { continue }
      reserved_for: Text? = if rng.below(10) == 0 { "The parish" } else { none }
      masses.push(Mass { ..mass(day, hour), is_popular: rng.below(2) == 0, reserved_for })
    }
  }

  for _ in 0..rng.below(16) { requests.push(random_terms(edit rng)) }
  family_limit = FamilyLimit { popular_masses: rng.below(3), per: :month }
  parish_of(masses, requests, Policy { ..sharing(1 + rng.below(3)), family_limit })
}

fn planned(parish: Parish) -> Book { plan(parish, march(3)) }

fn suits(terms: Terms, mass: Mass) -> Bool {
  if mass.reserved_for is not none { return false }
  if terms.timing is :flexible(days) { return (mass.slot.date.day - terms.date.day).abs() <= days }
  mass.slot.date == terms.date and (terms.time else mass.slot.time) == mass.slot.time
}

fn terms_at(book: Book, slot: Slot) -> List<Terms> {
  var found = List<Terms>()
  for i, request in book.parish.requests {
    if book.outcomes[i] == :placed(slot) { found.push(request.terms) }
  }

  found
}

fn could_take(book: Book, terms: Terms, mass: Mass) -> Bool {
  group = terms_at(book, mass.slot) + [terms]
  popular_used = book.parish.schedule.masses
    .filter(each => each.is_popular)
    .sum(each => terms_at(book, each.slot).count(other => other.family == terms.family))
  suits(terms, mass)
    and group.size <= (book.parish.policy.sharing?.max_intentions else 1)
    and (group.size == 1 or group.all(each => each.may_share))
    and (not mass.is_popular or popular_used < book.parish.policy.family_limit.popular_masses)
}

fn placed_ids(book: Book) -> List<Text> {
  var ids = List<Text>()
  for i, request in book.parish.requests {
    if book.outcomes[i] is :placed(_) { ids.push(request.id) }
  }

  ids
}

test "nobody goes without while a Mass could take them" (seed: u32) {
  book = planned(random_parish(seed))
  for i, request in book.parish.requests {
    if book.outcomes[i] is :placed(_) { continue }
    expect not book.parish.schedule.masses.any(mass => could_take(book, request.terms, mass))
  }
}

test "nobody goes without because of a request with lower priority" (seed: u32) {
  parish = random_parish(seed)
  placed = placed_ids(planned(parish))
  queue =
    parish.requests.sorted_by(each => (each.terms.timing != :anniversary, each.terms.received))
  for size in 0..=queue.size {
    for id in placed_ids(planned(Parish { ..parish, requests: copy queue[..size] })) {
      expect placed.has(id)
    }
  }
}

// Whether these requests can each have a Mass of their own, by trying every way.
fn all_fit(requests: [Terms], masses: [Mass]) -> Bool {
  first = requests.first() else return true
  masses.any(
    mass => suits(first, mass) and all_fit(requests[1..], masses.filter(each => each != mass))
  )
}

test "with no sharing or family limit, a request is placed whenever any arrangement has room" (
  seed: u32,
) {
  var parish = random_parish(seed)
  parish.policy = Policy { family_limit: FamilyLimit { popular_masses: 99, per: :year } }
  parish.requests.truncate(9)
  var admitted = List<Terms>(), expected = List<Text>()
  for request in parish.requests.sorted_by(
    each => (each.terms.timing != :anniversary, each.terms.received)
  ) {
    if all_fit([request.terms] + admitted, parish.schedule.masses) {
      admitted.push(request.terms)
      expected.push(request.id)
    }
  }

  expect placed_ids(planned(parish)).sorted() == expected.sorted()
}

test "offerings change nothing" (seed: u32) {
  var parish = random_parish(seed), rng = random.new(seed)
  before = planned(parish).outcomes
  for edit request in parish.requests { request.offering = Offering.units(rng.below(1_000_000)) }
  expect planned(parish).outcomes == before
}

test "a book that is planned again with its promises is the same" (seed: u32) {
  first = planned(random_parish(seed))
  var parish = copy first.parish
  for i in 0..parish.requests.size { parish.requests[i].terms.promise = first.promise_for(i) }
  expect planned(parish).outcomes == first.outcomes
}
