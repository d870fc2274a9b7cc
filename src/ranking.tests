import ./planner { seats }
import ./samples { asks, mass, oclock, popular, sharer, sharing, slot }

test "flexible requests move to the nearest date, and to the earlier of two" {
  masses = [mass(10), mass(9), mass(8), mass(7), mass(6)]
  expect seats(masses, List.filled(5, asks("Ng", 7, :flexible(2))))
    == [slot(7), slot(6), slot(8), slot(9), none]
}

test "requests for whole weeks move to the nearest Sunday, and never to a vigil or a Monday" {
  masses = [mass(28), mass(21), mass(15), mass(14), mass(13, 17), mass(7)]
  expect seats(masses, List.filled(4, asks("Ng", 14, :whole_weeks(1))))
    == [slot(14), slot(7), slot(21), none]
}

test "the time that was asked for comes first, and then a Mass that isn't popular" {
  masses = [popular(7, 10), mass(7, 17)]
  expect seats(masses, [asks("Ng", 7)]) == [slot(7, 17)]
  expect seats(masses, [Terms { ..asks("Ng", 7, :flexible(1)), time: oclock(10) }]) == [slot(7, 10)]
}

test "a family that has had its share moves to a weekday" {
  expect seats([popular(7), popular(14), mass(15)], [asks("Ng", 7), asks("Ng", 14, :flexible(1))])
    == [slot(7, 10), slot(15)]
}

test "a Mass is shared only when no acceptable one is empty" {
  requests = List.filled(3, sharer(asks("Ng", 7, :flexible(1))))
  expect seats([mass(7), mass(8)], requests, sharing(3)) == [slot(7), slot(8), slot(7)]
}
