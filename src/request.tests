import ./samples { asks, oclock, slot }

test "a fixed request or an anniversary accepts only its date, and its time if it names one" {
  any_time = asks("Ng", 7, each(Timing.fixed, Timing.anniversary))
  expect any_time.accepts(slot(7, 8)) and any_time.accepts(slot(7, 10))
  expect not any_time.accepts(slot(6)) and not any_time.accepts(slot(8))

  at_ten = Terms { ..any_time, time: oclock(10) }
  expect at_ten.accepts(slot(7, 10)) and not at_ten.accepts(slot(7, 8))
}

test "a flexible request accepts any time within its days, either way" {
  terms = Terms { ..asks("Ng", 7, :flexible(2)), time: oclock(10) }
  day = each(1..=12)
  expect terms.accepts(slot(day)) == (5 <= day <= 9)
}

test "a request for whole weeks accepts any time on its day of the week, and no day in between" {
  terms = Terms { ..asks("Ng", 16, :whole_weeks(each(1, 2))), time: oclock(10) }
  days: List<Int> = if terms.timing == :whole_weeks(1) { [9, 16, 23] } else { [2, 9, 16, 23, 30] }
  day = each(1..=31)
  expect terms.accepts(slot(day, each(8, 10))) == days.has(day)
}
