import ./planner { later, seats }
import ./request { Terms }
import ./samples { asks, mass, oclock, popular, sharer, sharing, slot }

test "a flexible request steps aside for a later one that has no other choice" {
  expect seats([mass(7), mass(8)], [asks("Ng", 7, :flexible(1)), later(asks("Roy", 7))])
    == [slot(8), slot(7)]
}

test "nobody steps aside without another Mass to go to" {
  expect seats([mass(7), mass(9)], [asks("Ng", 7, :flexible(1)), later(asks("Roy", 7))])
    == [slot(7), none]
}

test "a request for whole weeks steps aside to another of its dates, and to no other day" {
  requests = [asks("Ng", 10, :whole_weeks(2)), later(asks("Roy", 10))]
  expect seats([mass(10), mass(11), mass(24)], requests) == [slot(24), slot(10)]
  expect seats([mass(10), mass(11), mass(31)], requests) == [slot(10), none]
}

test "several requests move in a chain" {
  requests = [asks("Ng", 7, :flexible(1)), asks("Roy", 8, :flexible(1)), asks("Diaz", 7)]
  expect seats([mass(7), mass(8), mass(9)], requests) == [slot(8), slot(9), slot(7)]
}

test "of two who could step aside, the later one does" {
  requests = [
    asks("Ng", 7, :flexible(3)),
    asks("Roy", 7, :flexible(3)),
    asks("Diaz", 7, :flexible(1)),
  ]
  expect seats([mass(7), mass(8), mass(10)], requests) == [slot(7), slot(10), slot(8)]
}

test "an anniversary changes its hour for another anniversary, but never its date" {
  at_eight = Terms { ..asks("Roy", 7, :anniversary), time: oclock(8) }
  expect seats(
    [mass(7, 8), mass(7, 17), mass(8)],
    [asks("Ng", 7, :anniversary), at_eight, asks("Diaz", 7)],
  ) == [slot(7, 17), slot(7, 8), none]
}

test "a request that couldn't step aside for its own family is still asked for another" {
  requests = [asks("Ng", 7, :flexible(1)), asks("Ng", 7), asks("Roy", 7)]
  expect seats([popular(7), popular(8)], requests) == [slot(8, 10), none, slot(7, 10)]
}

// In the next two, Ng can't move for Diaz until Kim's request has freed Ng's share.
test "a request that couldn't step aside is asked again once someone has moved" {
  requests = [
    asks("Ng", 20, :flexible(1)),
    asks("Roy", 9, :flexible(1)),
    asks("Ng", 7, :flexible(1)),
    asks("Diaz", 7),
    asks("Kim", 20),
    asks("Ito", 8, :flexible(1)),
  ]
  expect seats([popular(6), mass(7), mass(9), mass(10), popular(20), mass(21)], requests)
    == [slot(21), slot(9), slot(6, 10), none, slot(20, 10), slot(7)]
}

test "a chain that failed is tried again once someone has moved" {
  requests = [
    asks("Ng", 20, :flexible(1)),
    asks("Ng", 8, :flexible(1)),
    asks("Roy", 7, :flexible(1)),
    asks("Diaz", 8),
    asks("Kim", 20),
    asks("Ito", 7),
  ]
  expect seats([mass(7), mass(8), popular(9), popular(20), mass(21)], requests)
    == [slot(21), slot(9, 10), slot(8), none, slot(20, 10), slot(7)]
}

test "nobody changes hour just to empty a shared Mass, even for an anniversary" {
  any_hour = sharer(asks("Ng", 7, :anniversary))
  at_five = Terms { ..any_hour, time: oclock(17) }
  alone_at_eight = Terms { ..asks("Roy", 7, :anniversary), time: oclock(8) }
  expect seats([mass(7, 8), mass(7, 17)], [any_hour, at_five, any_hour, alone_at_eight], sharing(3))
    == [slot(7, 8), slot(7, 17), slot(7, 8), none]
}
