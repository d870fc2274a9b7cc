import ./calendar { Mass }
import ./samples { asks, date, march, mass, oclock, parish_of, popular, slot }

fn outcomes(masses: [Mass], requests: [Terms], today: Date = date("2027-02-01")) -> List<Outcome> {
  plan(parish_of(masses, requests), today).outcomes
}

fn or_elsewhere(terms: Terms) -> Terms { Terms { ..terms, may_forward: true } }

test "a request with no room is forwarded only with permission" {
  expect outcomes(
    [mass(7)],
    [or_elsewhere(asks("Ng", 7)), asks("Roy", 7), or_elsewhere(asks("Diaz", 7))],
  ) == [:placed(slot(7)), :waiting(:full), :forwarded]
}

test "a request over the family's share is forwarded only with permission" {
  requests = [asks("Ng", 7), asks("Ng", 14), or_elsewhere(asks("Ng", 14))]
  expect outcomes([popular(7), popular(14)], requests)
    == [:placed(slot(7, 10)), :waiting(:family_limit), :forwarded]
}

test "a reserved Mass has no room" {
  expect outcomes([Mass { ..mass(7), reserved_for: "The parish" }], [asks("Ng", 7)])
    == [:waiting(:full)]
}

test "a request that may yet be met, or may be mistyped, waits even if it could be forwarded" {
  requests = [
    asks("Ng", 31),
    asks("Roy", 31, :flexible(1)),
    Terms { ..asks("Roy", 31), date: date("9999-12-31") },
    asks("Roy", 7),
    asks("Roy", 6, :flexible(1)),
    Terms { ..asks("Roy", 31), time: oclock(9) },
    asks("Roy", 8),
  ]
  expect outcomes([mass(7), mass(31)], requests.map(or_elsewhere), march(7)) == [
    :placed(slot(31)),
    :waiting(:beyond_schedule),
    :waiting(:beyond_schedule),
    :waiting(:date_passed),
    :waiting(:date_passed),
    :waiting(:no_mass),
    :waiting(:no_mass),
  ]
}

test "an empty schedule or an empty list of requests is planned" {
  expect outcomes([], [asks("Ng", 7)]) == [:waiting(:no_mass)]
  expect outcomes([mass(7)], []).is_empty()
}

test "a Mass or a request that is listed twice is refused" {
  expect outcomes([mass(7), mass(8), mass(7)], []) fails Problem.repeated_mass(slot(7))

  var parish = parish_of([mass(7)], [asks("Ng", 7), asks("Roy", 7)])
  parish.requests[1].id = "1"
  expect plan(parish, march(1)) fails Problem.repeated_request("1")
}
