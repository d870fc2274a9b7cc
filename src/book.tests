import random { Rng }
import ./calendar { Mass }
import ./model { keeps_the_policy, promise_conflicts }
import ./random_parishes { random_scenes, shifted }
import ./request { Decision, Family }
import ./samples { asks, date, march, mass, oclock, parish_of, popular, sharer, sharing, slot }

fn outcomes(masses: [Mass], requests: [Terms], today: Date = date("2027-02-01")) -> List<Outcome> {
  plan(parish_of(masses, requests), today).outcomes
}

fn or_elsewhere(terms: Terms) -> Terms { Terms { ..terms, may_forward: true } }

test "a request with no room is forwarded only with permission" {
  expect outcomes(
    [mass(7)],
    [or_elsewhere(asks("Ng", 7)), asks("Roy", 7), or_elsewhere(asks("Diaz", 7))],
  ) == [:placed(slot(7)), :waiting(:full), :forwarded]
}

test "a request over the family's share is forwarded only with permission" {
  requests = [asks("Ng", 7), asks("Ng", 14), or_elsewhere(asks("Ng", 14))]
  expect outcomes([popular(7), popular(14)], requests)
    == [:placed(slot(7, 10)), :waiting(:family_limit), :forwarded]
}

test "a reserved Mass has no room" {
  expect outcomes([Mass { ..mass(7), reserved_for: "The parish" }], [asks("Ng", 7)])
    == [:waiting(:full)]
}

test "a request that may yet be met, or may be mistyped, waits even if it could be forwarded" {
  requests = [
    asks("Ng", 31),
    asks("Roy", 31, :flexible(1)),
    Terms { ..asks("Roy", 31), date: date("9999-12-31") },
    asks("Roy", 6),
    asks("Roy", 5, :flexible(1)),
    asks("Roy", 7),
    asks("Roy", 6, :flexible(1)),
    Terms { ..asks("Roy", 31), time: oclock(9) },
    asks("Roy", 8),
  ]
  expect outcomes([mass(7), mass(31)], requests.map(or_elsewhere), march(7)) == [
    :placed(slot(31)),
    :waiting(:beyond_schedule),
    :waiting(:beyond_schedule),
    :waiting(:date_passed),
    :waiting(:date_passed),
    :waiting(:same_day),
    :waiting(:same_day),
    :waiting(:no_mass),
    :waiting(:no_mass),
  ]
}

test "a request that accepts only Masses of today or earlier is told that none remains" {
  missed = each(mass(5), mass(7), Mass { ..mass(7), reserved_for: "The parish" })
  requests = [asks("Ng", 7, :flexible(2)), asks("Roy", 9, :flexible(1))]
  expect outcomes([missed, mass(11)], requests.map(or_elsewhere), march(7))
    == [:waiting(:no_mass_left), :waiting(:no_mass)]
}

test "a request for whole weeks waits or is forwarded by its last date" {
  requests = [6, 7, 8, 9, 10, 24, 25].map(day => or_elsewhere(asks("Ng", day, :whole_weeks(1))))
  taken = [17, 18].map(day => Mass { ..mass(day), reserved_for: "The parish" })
  expect outcomes(taken + [mass(8), mass(19)], requests, march(14)) == [
    :waiting(:date_passed),
    :waiting(:same_day),
    :waiting(:no_mass_left),
    :waiting(:no_mass),
    :forwarded,
    :forwarded,
    :waiting(:beyond_schedule),
  ]
}

test "a request for a date beyond the schedule waits for it, and isn't moved to an earlier Mass" {
  in_april = Terms { ..asks("Ng", 31, :flexible(7)), date: date("2027-04-01") }
  expect outcomes([mass(31)], [in_april]) == [:waiting(:beyond_schedule)]
}

test "an anniversary counts toward its family's share, but not while it is beyond the schedule" {
  requests = [asks("Ng", 7), asks("Ng", 21, :anniversary), asks("Ng", 28, :anniversary)]
  expect outcomes([popular(7), popular(21), popular(28)], requests)
    == [:waiting(:family_limit), :placed(slot(21, 10)), :waiting(:family_limit)]

  var parish = parish_of([popular(7)], requests)
  parish.schedule.through = march(14)
  expect plan(parish, march(1)).outcomes
    == [:placed(slot(7, 10)), :waiting(:beyond_schedule), :waiting(:beyond_schedule)]
}

test "an empty schedule or an empty list of requests is planned" {
  expect outcomes([], [asks("Ng", 7)]) == [:waiting(:no_mass)]
  expect outcomes([mass(7)], []).is_empty()
}

test "a Mass or a request that is listed twice is refused" {
  expect outcomes([mass(7), mass(8), mass(7)], []) fails Problem.repeated_mass(slot(7))

  var parish = parish_of([mass(7)], [asks("Ng", 7), asks("Roy", 7)])
  parish.requests[1].id = "1"
  expect plan(parish, march(1)) fails Problem.repeated_request("1")
}

test "a Mass is listed twice even if its place was typed in two ways" {
  first = Mass { slot: Slot { ..slot(7), place: "St. Mary's" } }
  again = Mass { slot: Slot { ..slot(7), place: "st. Mary\u{2019}s" } }
  expect outcomes([first, again], []) fails Problem.repeated_mass(again.slot)
}

fn promised(terms: Terms, decision: Decision) -> Terms {
  Terms { ..terms, promise: Promise { decision, made: date("2027-01-15") } }
}

test "a promised Mass isn't taken by an anniversary, even if its donor could move" {
  requests = [asks("Roy", 7, :anniversary), promised(asks("Ng", 7, :flexible(1)), :mass(slot(7)))]
  expect outcomes([mass(7), mass(8)], requests) == [:waiting(:full), :placed(slot(7))]
}

test "a promised Mass stays in the book once it is past, and counts toward the family's share" {
  requests = [promised(asks("Ng", 7), :mass(slot(7, 10))), asks("Ng", 14)]
  expect outcomes([popular(7), popular(14)], requests, march(10))
    == [:placed(slot(7, 10)), :waiting(:family_limit)]
}

test "a request that was forwarded isn't also placed when a Mass opens" {
  expect outcomes([mass(7)], [promised(or_elsewhere(asks("Ng", 7)), :forwarding)]) == [:forwarded]
}

test "a promise that can't be kept is reported" {
  on_the_7th = promised(asks("Ng", 7, :flexible(7)), :mass(slot(7, 10)))
  on_the_14th = promised(asks("Ng", 14), :mass(slot(14, 10)))
  masses = [popular(7), popular(14)]
  expect outcomes([mass(7)], [on_the_7th]) fails Problem.broken_promise("1", :no_such_mass)
  expect outcomes(masses, [Terms { ..on_the_14th, date: march(7) }]) fails Problem.broken_promise(
    "1",
    :not_wanted,
  )
  expect outcomes(masses, [on_the_7th, on_the_7th]) fails Problem.broken_promise("2", :no_room)
  expect outcomes(masses, [on_the_7th, on_the_14th]) fails Problem.broken_promise(
    "2",
    :family_limit,
  )
  expect outcomes(masses, [promised(asks("Ng", 7), :forwarding)]) fails Problem.broken_promise(
    "1",
    :not_permitted,
  )
}

// A request for the Mass at ten on this day, which it was promised.
fn held(family: Str, day: Int) -> Terms { promised(asks(family, day), :mass(slot(day, 10))) }

test "celebrated Masses stand under any share, and use up only their own family's for that period" {
  in_april = Mass { ..popular(7), slot: Slot { ..slot(7), date: date("2027-04-04") } }
  var parish = parish_of(
    [popular(7), popular(14), popular(21), mass(22), popular(28), in_april],
    [
      held("Ng", 7),
      held("Ng", 14),
      asks("Ng", 28, :anniversary),
      asks("Roy", 21),
      asks("Ng", 22),
      Terms { ..asks("Ng", 7), date: in_april.slot.date },
    ],
  )
  parish.schedule.through = date("2027-04-30")
  expect plan(parish, march(14)).outcomes == [
    :placed(slot(7, 10)),
    :placed(slot(14, 10)),
    :waiting(:family_limit),
    :placed(slot(21, 10)),
    :placed(slot(22)),
    :placed(in_april.slot),
  ]

  parish.policy.family_limit.exceptions[Family("Ng")] = 0
  expect plan(parish, march(14)).outcomes[..2] == [:placed(slot(7, 10)), :placed(slot(14, 10))]
}

test "the promise that is over the share is the one still to come, in any order of the rows" {
  at = each(0..=2)
  var requests: List<Terms> = [held("Ng", 14), held("Ng", 7)]
  requests.insert(at, held("Ng", 15))
  expect outcomes(
    [popular(7), popular(14), popular(15)],
    requests,
    march(14),
  ) fails Problem.broken_promise("{at + 1}", :family_limit)
}

test "a shared Mass must fit the policy until its day" {
  requests = [sharer(held("Ng", 7)), sharer(held("Roy", 7))]
  expect outcomes([popular(7)], requests, march(6)) fails Problem.broken_promise("2", :no_room)
  expect outcomes([popular(7)], requests, march(7)) == [:placed(slot(7, 10)), :placed(slot(7, 10))]
}

test "every other conflict is refused, celebrated or not, and the first row's is reported" {
  today = march(each(6, 7, 14))
  reserved = Mass { ..popular(7), reserved_for: "The parish" }
  expect outcomes([reserved], [held("Ng", 7)], today) fails Problem.broken_promise("1", :no_room)
  expect outcomes(
    [popular(7)],
    [Terms { ..held("Ng", 7), date: march(8) }],
    today,
  ) fails Problem.broken_promise("1", :not_wanted)

  pair = each([sharer(held("Ng", 7)), held("Roy", 7)], [held("Ng", 7), sharer(held("Roy", 7))])
  expect plan(parish_of([popular(7)], pair, sharing(2)), today) fails Problem.broken_promise(
    "2",
    :no_room,
  )

  gone = each([held("Ng", 7), held("Roy", 14)], [held("Roy", 14), held("Ng", 7)])
  expect outcomes([], gone, today) fails Problem.broken_promise("1", :no_such_mass)
}

// Changes something other than the policy, which may break a promise.
fn disturb(edit parish: Parish, edit rng: Rng) {
  if parish.requests.is_empty() or parish.schedule.masses.is_empty() { return }
  edit terms = parish.requests[rng.below(parish.requests.size)].terms
  at = rng.below(parish.schedule.masses.size)
  match rng.below(5) {
    0 => _ = parish.schedule.masses.remove(at)
    1 => parish.schedule.masses[at].reserved_for = "The parish"
    2 => terms.date = shifted(terms.date, 2)
    3 => terms.may_share = false
    else => terms.may_forward = false
  }
}

test "after any changes, a book is refused exactly when a promise is broken, and names one" (
  seed: u32,
) {
  var rng = random.new(Int(seed) + 1)
  for first in random_scenes(seed, 10) {
    var scene = first.with_new_policy(edit rng)
    for _ in 0..rng.below(3) { disturb(edit scene.parish, edit rng) }
    requests = scene.parish.requests
    book = scene.book() catch Problem.broken_promise(id, conflict) {
      named = requests.first_where(each => each.id == id) else panic("a refusal names a request")
      expect promise_conflicts(scene.parish, scene.today, named).has(conflict)
      continue
    }

    expect requests.all(request => promise_conflicts(scene.parish, scene.today, request).is_empty())
    expect keeps_the_policy(book)
  }
}

test "a new decision is promised today, and an old promise keeps its date" {
  earlier = promised(asks("Ng", 7), :mass(slot(7)))
  requests = [earlier, asks("Roy", 8), or_elsewhere(asks("Roy", 7)), asks("Roy", 7)]
  book = plan(parish_of([mass(7), mass(8)], requests), march(1))
  expect book.promise_for(0) == earlier.promise
  expect book.promise_for(1) == Promise { decision: :mass(slot(8)), made: march(1) }
  expect book.promise_for(2) == Promise { decision: :forwarding, made: march(1) }
  expect book.promise_for(3) is none
}
