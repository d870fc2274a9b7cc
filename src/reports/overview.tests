import ../book { plan }
import ../samples { asks, march, parish_of }
import ../series { Series }

test "the overview shows every request once" {
  expect overview(sample_book()) == """
    Waiting: 1
      5: Intention 5, from Donor 5
        Waiting for Sunday, March 7, 2027: no Mass that was asked for has room

    Forwarded: 2
      1: Intention 1, from Donor 1
        To be sent elsewhere
      4: Intention 4, from Donor 4
        To be sent elsewhere

    Placed: 2
      2: Intention 2, from Donor 2
        Sunday, March 7, 2027 at 8:00 AM
      3: Intention 3, from Donor 3
        Monday, March 8, 2027 at 8:00 AM, moved from Sunday, March 7, 2027

    """
}

// A weekly series that begins on March 24, in a parish with no Mass and a schedule to this day.
fn unplaced_series(through: Int) -> Book {
  var parish = parish_of([], [asks("Ng", 24)])
  parish.requests = Series { repeats: :weekly, masses: 3 }.requests_for(parish.requests[0])
  parish.schedule.through = march(through)
  plan(parish, march(2))
}

test "a Mass is Later only if it isn't the first, and waits just for the schedule" {
  (through, waiting, later) = each((23, 1, 2), (24, 1, 2), (31, 2, 1))
  text = overview(unplaced_series(through))
  expect text.starts_with("Waiting: {waiting}\n  1: ") and text.contains("\nLater: {later}\n")
}

test "a single request isn't Later, even if its id looks like a series'" {
  var parish = parish_of([], [asks("Ng", 24)])
  parish.requests[0].id = "1/2"
  parish.schedule.through = march(23)
  expect not overview(plan(parish, march(2))).contains("Later")
}

test "the overview has each request once, under its outcome" (seed: u32) {
  for book in books_of(seed) {
    sections = overview(book).split_text("\n\n").list()
    expect sections.sum(part => part.count("from Donor")) == book.outcomes.size
    for at, request in book.parish.requests {
      (part, words) = match book.outcomes[at] {
        :waiting(_) => (0, "Waiting for")
        :forwarded => (1, "To be sent elsewhere")
        :placed(slot) => (2, long_slot(slot))
      }

      expect sections[part].contains("\n  {heading_of(request)}\n    {words}")
    }
  }
}

test "the overview has each Mass of a series once, and the Later ones last" (seed: u32) {
  for book in books_with_series(seed) {
    sections = overview(book).split_text("\n\n").list()
    expect sections.sum(part => part.count("from Donor")) == book.outcomes.size
    var later = 0
    for at, request in book.parish.requests {
      part = match book.outcomes[at] {
        :waiting(_) => if needs_no_attention(book, at) { 3 } else { 0 }
        :forwarded => 1
        :placed(_) => 2
      }

      expect sections[part].contains("\n  {heading_of(request)}\n")
      later += Int(part == 3)
    }

    expect if later == 0 { sections.size == 3 } else { sections[3].starts_with("Later: {later}\n") }
  }
}
