import ./calendar { Mass, Slot }
import ./policy { Policy }
import ./request { Family, Terms }
import ./samples { asks, date, in_march, mass, oclock, popular, sharer, sharing, slot, strict }

fn seats(masses: [Mass], requests: [Terms], policy: Policy = strict()) -> List<Slot?> {
  var ledger = Ledger(in_march(masses), policy, date("2027-02-01"), requests)
  place_all(edit ledger)
  ledger.entries.map(entry => entry.mass.map(at => masses[at].slot))
}

fn later(terms: Terms) -> Terms { Terms { ..terms, received: date("2027-01-20") } }

test "an anniversary goes ahead of a request that came earlier" {
  expect seats([mass(7)], [asks("Ng", 7), later(asks("Roy", 7, :anniversary))]) == [none, slot(7)]
}

test "otherwise the first received wins, and then the first listed" {
  expect seats([mass(7)], [later(asks("Ng", 7)), asks("Roy", 7)]) == [none, slot(7)]
  expect seats([mass(7)], [asks("Roy", 7), asks("Ng", 7)]) == [slot(7), none]
}

test "an anniversary has the first use of its family's share" {
  expect seats([popular(7), popular(14)], [asks("Ng", 7), later(asks("Ng", 14, :anniversary))])
    == [none, slot(14, 10)]
}

test "flexible requests move to the nearest date, and to the earlier of two" {
  masses = [mass(10), mass(9), mass(8), mass(7), mass(6)]
  expect seats(masses, List.filled(5, asks("Ng", 7, :flexible(2))))
    == [slot(7), slot(6), slot(8), slot(9), none]
}

test "requests for whole weeks move to the nearest Sunday, and never to a vigil or a Monday" {
  masses = [mass(28), mass(21), mass(15), mass(14), mass(13, 17), mass(7)]
  expect seats(masses, List.filled(4, asks("Ng", 14, :whole_weeks(1))))
    == [slot(14), slot(7), slot(21), none]
}

test "a request for whole weeks steps aside to another of its dates, and to no other day" {
  requests = [asks("Ng", 10, :whole_weeks(2)), later(asks("Roy", 10))]
  expect seats([mass(10), mass(11), mass(24)], requests) == [slot(24), slot(10)]
  expect seats([mass(10), mass(11), mass(31)], requests) == [slot(10), none]
}

test "the time that was asked for comes first, and then a Mass that isn't popular" {
  masses = [popular(7, 10), mass(7, 17)]
  expect seats(masses, [asks("Ng", 7)]) == [slot(7, 17)]
  expect seats(masses, [Terms { ..asks("Ng", 7, :flexible(1)), time: oclock(10) }]) == [slot(7, 10)]
}

test "a family that has had its share moves to a weekday" {
  expect seats([popular(7), popular(14), mass(15)], [asks("Ng", 7), asks("Ng", 14, :flexible(1))])
    == [slot(7, 10), slot(15)]
}

test "a Mass is shared only when no acceptable one is empty" {
  requests = List.filled(3, sharer(asks("Ng", 7, :flexible(1))))
  expect seats([mass(7), mass(8)], requests, sharing(3)) == [slot(7), slot(8), slot(7)]
}

test "a flexible request steps aside for a later one that has no other choice" {
  expect seats([mass(7), mass(8)], [asks("Ng", 7, :flexible(1)), later(asks("Roy", 7))])
    == [slot(8), slot(7)]
}

test "nobody steps aside without another Mass to go to" {
  expect seats([mass(7), mass(9)], [asks("Ng", 7, :flexible(1)), later(asks("Roy", 7))])
    == [slot(7), none]
}

test "several requests move in a chain" {
  requests = [asks("Ng", 7, :flexible(1)), asks("Roy", 8, :flexible(1)), asks("Diaz", 7)]
  expect seats([mass(7), mass(8), mass(9)], requests) == [slot(8), slot(9), slot(7)]
}

test "of two who could step aside, the later one does" {
  requests = [
    asks("Ng", 7, :flexible(3)),
    asks("Roy", 7, :flexible(3)),
    asks("Diaz", 7, :flexible(1)),
  ]
  expect seats([mass(7), mass(8), mass(10)], requests) == [slot(7), slot(10), slot(8)]
}

test "an anniversary changes its hour for another anniversary, but never its date" {
  at_eight = Terms { ..asks("Roy", 7, :anniversary), time: oclock(8) }
  expect seats(
    [mass(7, 8), mass(7, 17), mass(8)],
    [asks("Ng", 7, :anniversary), at_eight, asks("Diaz", 7)],
  ) == [slot(7, 17), slot(7, 8), none]
}

test "a share that a move frees goes to the request that was turned away first" {
  requests = [asks("Ng", 7, :flexible(1)), asks("Ng", 14), asks("Roy", 7), asks("Diaz", 14)]
  expect seats([popular(7), mass(8), popular(14)], requests)
    == [slot(8), slot(14, 10), slot(7, 10), none]
}

test "a later request keeps its Mass when a move frees the share of one that was turned away" {
  requests = [asks("Ng", 7, :flexible(1)), asks("Ng", 14), asks("Diaz", 14), asks("Roy", 7)]
  expect seats([popular(7), mass(8), popular(14)], requests)
    == [slot(8), none, slot(14, 10), slot(7, 10)]
}

test "a request that couldn't step aside for its own family is still asked for another" {
  requests = [asks("Ng", 7, :flexible(1)), asks("Ng", 7), asks("Roy", 7)]
  expect seats([popular(7), popular(8)], requests) == [slot(8, 10), none, slot(7, 10)]
}

test "an anniversary doesn't lose to an ordinary request because another was turned away" {
  at_eight = Terms { ..asks("Ng", 7, :anniversary), time: oclock(8) }
  requests = [
    asks("Ng", 7, :anniversary),
    at_eight,
    Terms { ..at_eight, family: Family("Roy") },
    asks("Diaz", 7),
  ]
  expect seats([popular(7, 8), popular(7, 10)], requests) == [slot(7, 10), none, slot(7, 8), none]
}

test "of two who were turned away, the first gets the share that a move frees" {
  requests = [asks("Ng", 7, :flexible(1)), asks("Ng", 21), asks("Ng", 14), asks("Roy", 7)]
  expect seats([popular(7), mass(8), popular(14), popular(21)], requests)
    == [slot(8), slot(21, 10), none, slot(7, 10)]
}

// In the next two, Ng can't move for Diaz until Kim's request has freed Ng's share.
test "a request that couldn't step aside is asked again once someone has moved" {
  requests = [
    asks("Ng", 20, :flexible(1)),
    asks("Roy", 9, :flexible(1)),
    asks("Ng", 7, :flexible(1)),
    asks("Diaz", 7),
    asks("Kim", 20),
    asks("Ito", 8, :flexible(1)),
  ]
  expect seats([popular(6), mass(7), mass(9), mass(10), popular(20), mass(21)], requests)
    == [slot(21), slot(9), slot(6, 10), none, slot(20, 10), slot(7)]
}

test "a chain that failed is tried again once someone has moved" {
  requests = [
    asks("Ng", 20, :flexible(1)),
    asks("Ng", 8, :flexible(1)),
    asks("Roy", 7, :flexible(1)),
    asks("Diaz", 8),
    asks("Kim", 20),
    asks("Ito", 7),
  ]
  expect seats([mass(7), mass(8), popular(9), popular(20), mass(21)], requests)
    == [slot(21), slot(9, 10), slot(8), none, slot(20, 10), slot(7)]
}

// Ng's first anniversary has the family's share, so the second waits unless the first is moved.
fn seats_after_anniversaries(ordinary: [Terms]) -> List<Slot?> {
  anniversaries = [
    sharer(asks("Roy", 7, :anniversary)),
    sharer(asks("Ng", 7, :anniversary)),
    asks("Ng", 14, :anniversary),
  ]
  seats([mass(7, 8), popular(7, 10), popular(14)], anniversaries + ordinary, sharing(2))
}

test "an anniversary doesn't change its hour just to free its family's share" {
  expect seats_after_anniversaries([]) == [slot(7, 8), slot(7, 10), none]
}

test "nobody changes hour just to empty a shared Mass, even for an anniversary" {
  any_hour = sharer(asks("Ng", 7, :anniversary))
  at_five = Terms { ..any_hour, time: oclock(17) }
  alone_at_eight = Terms { ..asks("Roy", 7, :anniversary), time: oclock(8) }
  expect seats([mass(7, 8), mass(7, 17)], [any_hour, at_five, any_hour, alone_at_eight], sharing(3))
    == [slot(7, 8), slot(7, 17), slot(7, 8), none]
}

test "a share that an anniversary gives up goes to a waiting one, before an ordinary request" {
  expect seats_after_anniversaries([asks("Ng", 7)]) == [slot(7, 8), slot(7, 8), slot(14, 10), none]
}

test "an ordinary request doesn't keep a Mass that a waiting anniversary could now have" {
  expect seats_after_anniversaries([asks("Diaz", 14), asks("Kim", 7)])
    == [slot(7, 8), slot(7, 8), slot(14, 10), none, slot(7, 10)]
}
