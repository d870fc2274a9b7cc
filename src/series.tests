import random
import ./book { plan }
import ./model { written_out }
import ./promises_file { Record }
import ./random_parishes { random_scenes, shifted }
import ./request { Promise, Timing, Weeks }
import ./samples { asks, date, march, mass, oclock, parish_of, popular, slot }

fn asked_on(first: Str, timing: Timing = :fixed) -> Request {
  terms = Terms { ..asks("Ng", 1, timing), date: date(first), time: oclock(10) }
  Request { id: "R1", donor: "Ann Ng", intention: "Tom Ng", terms }
}

fn dates(first: Str, repeats: Repeats, masses: MassCount) -> Text {
  Series { repeats, masses }.requests_for(asked_on(first))
    .map(each => "{each.terms.date}")
    .join(" ")
}

test "every date is counted from the first, and a month that lacks the day uses its last" {
  expect dates("2027-12-22", :weekly, 3) == "2027-12-22 2027-12-29 2028-01-05"
  expect dates("2027-01-31", :monthly, 4) == "2027-01-31 2027-02-28 2027-03-31 2027-04-30"
  expect dates("2028-02-29", :yearly, 5) == "2028-02-29 2029-02-28 2030-02-28 2031-02-28 2032-02-29"
}

test "only a weekly series asks for its time after the first Mass" {
  repeats = each(Repeats.all)
  requests = Series { repeats, masses: 3 }.requests_for(asked_on("2027-03-07"))
  expect requests.map(request => request.terms.time == oclock(10))
    == [true, repeats is :weekly, repeats is :weekly]
}

test "the Masses are named in order, and the earliest get the odd cents" {
  asked = Request { ..asked_on("2027-03-07"), offering: 40.02 }
  expect Series { repeats: :weekly, masses: 4 }.requests_for(asked)
      .map(request => "{request.id} {request.offering}")
    == ["R1 10.01", "R1/2 10.01", "R1/3 10.00", "R1/4 10.00"]
}

test "the parts add up to the offering, however large" (series: Series, offering: Offering) {
  requests = series.requests_for(Request { ..asked_on("2027-03-07"), offering })
  expect requests.sum(request => request.offering.units) == offering.units
}

test "a Mass can't be free to move as far as the day of another" {
  (repeats, days) = each((Repeats.weekly, 3), (Repeats.monthly, 13), (Repeats.yearly, 182))
  series = Series { repeats, masses: 120 }
  first = each("2027-01-28", "2027-01-31", "2028-02-29")
  requests = series.requests_for(asked_on(first, :flexible(days)))
  for at in 1..requests.size {
    expect time.days_between(requests[at - 1].terms.date, requests[at].terms.date) > 2 * days
  }

  expect series.requests_for(asked_on(first, :flexible(days + 1))) fails Problem.moves_too_far(
    "R1",
    repeats,
  )
}

test "a Mass may move no further by weeks than by days" {
  (repeats, most) = each((Repeats.weekly, 0), (Repeats.monthly, 1), (Repeats.yearly, 26))
  series = Series { repeats, masses: 3 }
  weeks = Weeks(each(1..=52))
  asked = asked_on("2027-01-31", :whole_weeks(weeks))
  if weeks <= most {
    expect series.requests_for(asked).all(request => request.terms.timing == :whole_weeks(weeks))
  } else {
    expect series.requests_for(asked) fails Problem.moves_too_many_weeks("R1", repeats)
  }
}

test "each Mass of a series that moves by weeks keeps the day of the week of its own date" {
  // The first is for a Monday, and the second for Tuesday, March 23.
  asked = asked_on("2026-03-23", :whole_weeks(1))
  var parish = parish_of([mass(22), mass(29), mass(30)], [])
  parish.requests = Series { repeats: :yearly, masses: 2 }.requests_for(asked)
  expect plan(parish, march(1)).outcomes == [:waiting(:date_passed), :placed(slot(30))]
}

test "a series may reach the end of the calendar, but not pass it" {
  expect dates("9999-12-24", :weekly, 2) == "9999-12-24 9999-12-31"
  expect dates("9999-12-25", each(Repeats.all), 2) fails Problem.past_the_calendar("R1")
}

test "a promised request that becomes a series keeps its Mass, and the rest take their turns" {
  promise = Promise { decision: :mass(slot(8)), made: march(1) }
  var parish = parish_of(
    [mass(7), mass(8), popular(14), popular(21), mass(28)],
    [Terms { ..asks("Ng", 7, :flexible(1)), promise }],
  )
  parish.requests = Series { repeats: :weekly, masses: 5 }.requests_for(parish.requests[0])
  expect plan(parish, march(2)).outcomes == [
    :placed(slot(8)),
    :placed(slot(14, 10)),
    :waiting(:family_limit),
    :placed(slot(28)),
    :waiting(:beyond_schedule),
  ]
}

test "a series asks for just what its rows would, written out by hand" (series: Series, day: u16) {
  asked = asked_on("{shifted(date("1999-01-01"), day)}", :anniversary)
  expect series.requests_for(asked).map(request => request.terms)
    == written_out(series, asked.terms)
}

test "no two Masses of a series are on one day, and its offering changes nothing" (seed: u32) {
  var rng = random.new(Int(seed) + 1)
  for scene in random_scenes(seed) {
    var rows = scene.random_rows(edit rng), days = Set<(Text, Date)>()
    book = scene.with_rows(rows).book()
    expect book.outcomes.size == rows.sum(row => row.series?.masses else 1)
    for at, request in book.parish.requests {
      if book.outcomes[at] is :placed(slot) { expect days.add((request.donor, slot.date)) }
    }

    for edit row in rows { row.asked.offering = Offering.units(rng.below(1_000_000)) }
    expect scene.with_rows(rows).book().outcomes == book.outcomes
  }
}

test "lengthening a series, or making one of a request, takes away nobody's promise" (seed: u32) {
  var rng = random.new(Int(seed) + 1)
  for scene in random_scenes(seed) {
    rows = scene.random_rows(edit rng)
    var shorter = copy rows
    for edit row in shorter {
      series = row.series else continue
      row.series =
        MassCount.of(series.masses - rng.below(4)).map(masses => Series { ..series, masses })
    }

    before = scene.with_rows(shorter).book()
    var later = scene.with_rows(rows)
    later.today = shifted(scene.today, rng.below(10))
    Record.of(before).attach_to(edit later.parish.requests)
    after = later.book()
    for at, request in before.parish.requests {
      if before.outcomes[at] is :waiting(_) { continue }
      now = after.parish.requests.find_where(each => each.id == request.id)
        else panic("it's listed")
      expect after.outcomes[now] == before.outcomes[at]
    }
  }
}
