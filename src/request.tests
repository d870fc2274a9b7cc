import ./samples { asks, oclock, slot }

test "a fixed request or an anniversary accepts only its date, and its time if it names one" {
  any_time = asks("Ng", 7, each(Timing.fixed, Timing.anniversary))
  expect any_time.accepts(slot(7, 8)) and any_time.accepts(slot(7, 10))
  expect not any_time.accepts(slot(6)) and not any_time.accepts(slot(8))

  at_ten = Terms { ..any_time, time: oclock(10) }
  expect at_ten.accepts(slot(7, 10)) and not at_ten.accepts(slot(7, 8))
}

test "a flexible request accepts any time within its days, either way" {
  terms = Terms { ..asks("Ng", 7, :flexible(2)), time: oclock(10) }
  day = each(1..=12)
  expect terms.accepts(slot(day)) == (5 <= day <= 9)
}

test "case and spacing don't make a new family" {
  expect Family("  de la  CRUZ ") == Family("De la Cruz")
  expect Family("NÚÑEZ") == Family("núñez")
  expect Family("Cruz") != Family("De la Cruz")
}

test "no kind of space makes a new family, since a web form may hold any of them" {
  space = each("\t", "\n", "\u{a0}", "\u{2009}", "\u{202f}", "\u{3000}", " \u{a0} ")
  expect Family("{space}De{space}la Cruz{space}") == Family("De la Cruz")
}

test "a name is one family however it was typed" {
  (plain, typed) = each(
    ("O'Brien", "O\u{2019}Brien"),
    ("McDonald", "Mc Donald"),
    ("Ng", "Ng\u{200b}"),
    ("Smith-Jones", "Smith \u{2013} Jones"),
  )
  expect Family(typed) == Family(plain)
}
