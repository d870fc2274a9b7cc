import ./calendar { Mass, Slot }
import ./policy { Policy }
import ./request { Family, Terms }
import ./samples { asks, date, in_march, mass, oclock, popular, sharer, sharing, slot, strict }

// Where the planner puts each request.
pub fn seats(masses: [Mass], requests: [Terms], policy: Policy = strict()) -> List<Slot?> {
  var ledger = Ledger(in_march(masses), policy, date("2027-02-01"), requests)
  place_all(edit ledger)
  ledger.entries.map(entry => entry.mass.map(at => masses[at].slot))
}

pub fn later(terms: Terms) -> Terms { Terms { ..terms, received: date("2027-01-20") } }

test "an anniversary goes ahead of a request that came earlier" {
  expect seats([mass(7)], [asks("Ng", 7), later(asks("Roy", 7, :anniversary))]) == [none, slot(7)]
}

test "otherwise the first received wins, and then the first listed" {
  expect seats([mass(7)], [later(asks("Ng", 7)), asks("Roy", 7)]) == [none, slot(7)]
  expect seats([mass(7)], [asks("Roy", 7), asks("Ng", 7)]) == [slot(7), none]
}

test "an anniversary has the first use of its family's share" {
  expect seats([popular(7), popular(14)], [asks("Ng", 7), later(asks("Ng", 14, :anniversary))])
    == [none, slot(14, 10)]
}

test "a share that a move frees goes to the request that was turned away first" {
  requests = [asks("Ng", 7, :flexible(1)), asks("Ng", 14), asks("Roy", 7), asks("Diaz", 14)]
  expect seats([popular(7), mass(8), popular(14)], requests)
    == [slot(8), slot(14, 10), slot(7, 10), none]
}

test "a later request keeps its Mass when a move frees the share of one that was turned away" {
  requests = [asks("Ng", 7, :flexible(1)), asks("Ng", 14), asks("Diaz", 14), asks("Roy", 7)]
  expect seats([popular(7), mass(8), popular(14)], requests)
    == [slot(8), none, slot(14, 10), slot(7, 10)]
}

test "an anniversary doesn't lose to an ordinary request because another was turned away" {
  at_eight = Terms { ..asks("Ng", 7, :anniversary), time: oclock(8) }
  requests = [
    asks("Ng", 7, :anniversary),
    at_eight,
    Terms { ..at_eight, family: Family("Roy") },
    asks("Diaz", 7),
  ]
  expect seats([popular(7, 8), popular(7, 10)], requests) == [slot(7, 10), none, slot(7, 8), none]
}

test "of two who were turned away, the first gets the share that a move frees" {
  requests = [asks("Ng", 7, :flexible(1)), asks("Ng", 21), asks("Ng", 14), asks("Roy", 7)]
  expect seats([popular(7), mass(8), popular(14), popular(21)], requests)
    == [slot(8), slot(21, 10), none, slot(7, 10)]
}

// Ng's first anniversary has the family's share, so the second waits unless the first is moved.
fn seats_after_anniversaries(ordinary: [Terms]) -> List<Slot?> {
  anniversaries = [
    sharer(asks("Roy", 7, :anniversary)),
    sharer(asks("Ng", 7, :anniversary)),
    asks("Ng", 14, :anniversary),
  ]
  seats([mass(7, 8), popular(7, 10), popular(14)], anniversaries + ordinary, sharing(2))
}

test "an anniversary doesn't change its hour just to free its family's share" {
  expect seats_after_anniversaries([]) == [slot(7, 8), slot(7, 10), none]
}

test "a share that an anniversary gives up goes to a waiting one, before an ordinary request" {
  expect seats_after_anniversaries([asks("Ng", 7)]) == [slot(7, 8), slot(7, 8), slot(14, 10), none]
}

test "an ordinary request doesn't keep a Mass that a waiting anniversary could now have" {
  expect seats_after_anniversaries([asks("Diaz", 14), asks("Kim", 7)])
    == [slot(7, 8), slot(7, 8), slot(14, 10), none, slot(7, 10)]
}
