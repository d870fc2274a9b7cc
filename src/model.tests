// A slow, plain account of a book, written from SPEC.md and NOTES.md. It calls none of the
// library's rules, so that a slip in one of them can't change both.
import time { Date }
import ./book { Book, Parish }
import ./calendar { Mass, Slot }
import ./outcome { Outcome, Reason }
import ./policy { Period, Policy }
import ./promises { Conflict }
import ./request { Request, Terms }
import ./series { Series }

pub data Seat { terms: Terms, mass: Mass }

pub fn seats_of(book: Book) -> List<Seat> {
  var seats = List<Seat>()
  for i, request in book.parish.requests {
    :placed(slot) = book.outcomes[i] else continue
    mass = book.parish.schedule.masses.first_where(mass => mass.slot == slot)
      else panic("the Mass is in the schedule")
    seats.push(Seat { terms: request.terms, mass })
  }

  seats
}

// Promises, then anniversaries, then the date received, and then the order of the list.
pub fn queue_of(requests: [Request]) -> List<Request> {
  requests.sorted_by(
    each => (each.terms.promise is none, each.terms.timing != :anniversary, each.terms.received)
  )
}

fn leeway(terms: Terms) -> Int {
  if terms.timing is :whole_weeks(weeks) { return weeks * 7 }
  if terms.timing is :flexible(days) { days } else { 0 }
}

fn distance(a: Date, b: Date) -> Int { (a.day_number() - b.day_number()).abs() }

fn wants(terms: Terms, mass: Mass) -> Bool {
  distance(mass.slot.date, terms.date) <= leeway(terms) and match terms.timing {
    :anniversary | :fixed => (terms.time else mass.slot.time) == mass.slot.time
    :flexible(_) => true
    :whole_weeks(_) => mass.slot.date.weekday() == terms.date.weekday()
  }
}

// Whether the donor wants this Mass, and it may still be given out.
pub fn suits(book: Book, terms: Terms, mass: Mass) -> Bool {
  wants(terms, mass) and mass.slot.date > book.today and terms.date <= book.parish.schedule.through
}

fn first_month(per: Period, date: Date) -> (Int, Int) {
  match per {
    :month => (date.year, date.month)
    :quarter => (date.year, [1, 1, 1, 4, 4, 4, 7, 7, 7, 10, 10, 10][date.month - 1])
    :year => (date.year, 1)
  }
}

fn has_room(policy: Policy, seats: [Seat], terms: Terms, mass: Mass) -> Bool {
  if mass.reserved_for is not none { return false }
  others = seats.filter(seat => seat.mass == mass)
  if others.is_empty() { return true }
  sharing = policy.sharing else return false
  sharing.days.any(day => Int(day) + 1 == mass.slot.date.weekday())
    and others.size < sharing.max_intentions
    and terms.may_share
    and others.all(seat => seat.terms.may_share)
}

fn has_share_left(policy: Policy, seats: [Seat], terms: Terms, mass: Mass) -> Bool {
  limit = policy.family_limit
  used = seats.count(
    seat => seat.terms.family == terms.family
      and seat.mass.is_popular
      and first_month(limit.per, seat.mass.slot.date) == first_month(limit.per, mass.slot.date)
  )
  not mass.is_popular or used < (limit.exceptions.get(terms.family) else limit.popular_masses)
}

// Whether a request could be added at this Mass, under the book's policy, with these seats taken.
pub fn is_open(book: Book, seats: [Seat], terms: Terms, mass: Mass) -> Bool {
  suits(book, terms, mass)
    and has_room(book.parish.policy, seats, terms, mass)
    and has_share_left(book.parish.policy, seats, terms, mass)
}

// What is wrong with a seat, given all the others. A Mass that has been celebrated only has to be
// unreserved, and shared by consent.
fn seat_conflicts(policy: Policy, today: Date, others: [Seat], seat: Seat) -> List<Conflict> {
  var conflicts = List<Conflict>()
  if seat.mass.slot.date > today {
    if not has_room(policy, others, seat.terms, seat.mass) { conflicts.push(:no_room) }
    if not has_share_left(policy, others, seat.terms, seat.mass) { conflicts.push(:family_limit) }
  } else if seat.mass.reserved_for is not none
      or others.any(
        other => other.mass == seat.mass and not (other.terms.may_share and seat.terms.may_share)
      ) {
    conflicts.push(:no_room)
  }

  conflicts
}

pub fn keeps_the_policy(book: Book) -> Bool {
  seats = seats_of(book)
  for at, seat in seats {
    others = seats[..at] + seats[at + 1..]
    if not seat_conflicts(book.parish.policy, book.today, others, seat).is_empty() { return false }
  }

  true
}

fn promised_seat(parish: Parish, terms: Terms) -> Seat? {
  :mass(slot) = try terms.promise?.decision else return none
  Seat { terms, mass: try parish.schedule.masses.first_where(mass => mass.slot == slot) }
}

// Every reason why one request's promise can't be kept beside all the others.
pub fn promise_conflicts(parish: Parish, today: Date, request: Request) -> List<Conflict> {
  terms = request.terms
  promise = terms.promise else return []
  if promise.decision is :forwarding {
    return if terms.may_forward { [] } else { [:not_permitted] }
  }

  seat = promised_seat(parish, terms) else return [:no_such_mass]
  others = parish.requests
    .filter(other => other.id != request.id)
    .filter_map(other => promised_seat(parish, other.terms))
  var conflicts = seat_conflicts(parish.policy, today, others, seat)
  if not wants(terms, seat.mass) { conflicts.push(:not_wanted) }
  conflicts
}

pub fn open_masses(book: Book, seats: [Seat], terms: Terms) -> List<Mass> {
  book.parish.schedule.masses.filter(mass => is_open(book, seats, terms, mass))
}

// Keeps the Masses that pass the test, unless none does.
fn preferring(masses: [Mass], is_better: fn(Mass) -> Bool) -> List<Mass> {
  better = masses.filter(is_better)
  if better.is_empty() { copy masses } else { better }
}

// The Mass that a request should get with these seats taken, if any is open.
pub fn best_slot(book: Book, seats: [Seat], terms: Terms) -> Slot? {
  var left = open_masses(book, seats, terms)
  left = preferring(left, mass => not seats.any(seat => seat.mass == mass))
  nearest = try left.map(mass => distance(mass.slot.date, terms.date)).min()
  left = preferring(left, mass => distance(mass.slot.date, terms.date) == nearest)
  left = preferring(left, mass => terms.time == mass.slot.time)
  left = preferring(left, mass => not mass.is_popular)
  left.min_by(mass => (mass.slot.date.at(mass.slot.time), mass.slot.place[..]))?.slot
}

// What should become of a request that has no promise and no Mass.
pub fn outcome_without_mass(book: Book, terms: Terms) -> Outcome {
  last_day = terms.date.day_number() + leeway(terms)
  if last_day < book.today.day_number() { return :waiting(:date_passed) }
  if last_day == book.today.day_number() { return :waiting(:same_day) }
  if last_day > book.parish.schedule.through.day_number() { return :waiting(:beyond_schedule) }
  wanted = book.parish.schedule.masses.filter(mass => suits(book, terms, mass))
  if wanted.is_empty() {
    had_one =
      book.parish.schedule.masses.any(mass => wants(terms, mass) and mass.slot.date <= book.today)
    return :waiting(if had_one { :no_mass_left } else { :no_mass })
  }

  if terms.may_forward { return :forwarded }
  seats = seats_of(book)
  :waiting(
    if wanted.any(mass => has_room(book.parish.policy, seats, terms, mass)) {
      :family_limit
    } else {
      :full
    }
  )
}

// Whether this request could have the Mass of one that has no promise and somewhere else to go.
pub fn one_could_step_aside(book: Book, terms: Terms) -> Bool {
  seats = seats_of(book)
  for at, seat in seats {
    others = seats[..at] + seats[at + 1..]
    if seat.terms.promise is not none or not is_open(book, others, terms, seat.mass) { continue }
    if not open_masses(book, others + [Seat { terms, mass: seat.mass }], seat.terms).is_empty() {
      return true
    }
  }

  false
}

// The terms of the rows that a family would have to write in place of a series.
pub fn written_out(series: Series, first: Terms) -> List<Terms> {
  var rows: List<Terms> = [first], year = Int(first.date.year), month = Int(first.date.month)
  while rows.size < series.masses {
    var next = Terms { ..first, promise: none }
    if series.repeats is :weekly {
      next.date = Date.from_day_number(rows[rows.size - 1].date.day_number() + 7)
    } else {
      if series.repeats is :yearly or month == 12 { year += 1 }
      if series.repeats is :monthly { month = month % 12 + 1 }
      next.date = [0, 1, 2, 3].filter_map(back => Date.of(year, month, first.date.day - back))[0]
      next.time = none
    }

    rows.push(next)
  }

  rows
}
