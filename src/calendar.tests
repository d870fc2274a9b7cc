import ./samples { slot }

test "a blank place names none, but is printed unless it has only direction marks" {
  (place, names_a_place, is_printed) = each(
    ("", false, false),
    ("\u{200e}", false, false),
    (" ", false, true),
    ("\u{200b}", false, true),
    ("\u{200e}Chapel", true, true),
  )
  at = Slot { ..slot(7), place }
  expect at.names_a_place() == names_a_place
  expect (at.printed_place() is not none) == is_printed
}
