import random
import ./book { plan }
import ./random_parishes { random_scenes, scenes_with_and_without_promises, shifted }
import ./request { Promise }
import ./samples { asks, march, mass, parish_of, sharer, sharing }
import ./series { Series }

// The first request was forwarded in an earlier plan, and the rest are decided on March 2.
fn sample_book() -> Book {
  sent_before = Promise { decision: :forwarding, made: march(1) }
  var parish = parish_of(
    [mass(7), mass(8)],
    [
      Terms { ..asks("Ito", 7), may_share: true, may_forward: true, promise: sent_before },
      asks("Ng", 7, :anniversary),
      sharer(asks("Roy", 7, :flexible(1))),
      Terms { ..asks("Diaz", 7, :anniversary), may_forward: true },
      asks("Kim", 7),
    ],
    sharing(2),
  )
  parish.requests[3].offering = 12.5
  plan(parish, march(2))
}

test "each donor is told what became of the request" {
  expect confirmations(sample_book(), since: march(2)) == """
    Dear Donor 2,
    Thank you for your Mass request (2): Intention 2
    The Mass will be on Sunday, March 7, 2027 at 8:00 AM.

    ---

    Dear Donor 3,
    Thank you for your Mass request (3): Intention 3
    The Mass will be on Monday, March 8, 2027 at 8:00 AM.
    You asked for Sunday, March 7, 2027, and agreed that it could be moved.
    As you agreed, it may be offered for other intentions too.

    ---

    Dear Donor 4,
    Thank you for your Mass request (4): Intention 4
    We couldn't offer it here on Sunday, March 7, 2027.
    As you agreed, we are sending it to be offered elsewhere.
    We have noted your offering of 12.50.

    ---

    Dear Donor 5,
    Thank you for your Mass request (5): Intention 5
    You asked for Sunday, March 7, 2027.
    It is on our waiting list, because no Mass that was asked for has room.

    """
}

test "the forwarding list passes on the offering and the donor's wishes" {
  expect forwarding_list(sample_book()) == """
    2 requests to send elsewhere

    1: Intention 1, from Donor 1
      Asked for Sunday, March 7, 2027
      Decided on 2027-03-01
      Offering: 0.00

    4: Intention 4, from Donor 4
      Asked for Sunday, March 7, 2027, an anniversary
      Decided on 2027-03-02
      Offering: 12.50
      The donor hasn't agreed to a shared Mass.

    """
}

test "a date leaves out what was decided before it, but not what is waiting" {
  expect forwarded(sample_book(), march(2)).map(request => request.id) == ["4"]
  expect forwarded(sample_book(), march(3)).is_empty()
  expect confirmations(sample_book(), march(3)) == confirmation(sample_book(), 4)
}

test "the overview shows every request once" {
  expect overview(sample_book()) == """
    Waiting: 1
      5: Intention 5, from Donor 5
        Waiting for Sunday, March 7, 2027: no Mass that was asked for has room

    Forwarded: 2
      1: Intention 1, from Donor 1
        To be sent elsewhere
      4: Intention 4, from Donor 4
        To be sent elsewhere

    Placed: 2
      2: Intention 2, from Donor 2
        Sunday, March 7, 2027 at 8:00 AM
      3: Intention 3, from Donor 3
        Monday, March 8, 2027 at 8:00 AM, moved from Sunday, March 7, 2027

    """
}

// A weekly series that begins on March 24, in a parish with no Mass and a schedule to this day.
fn unplaced_series(through: Int) -> Book {
  var parish = parish_of([], [asks("Ng", 24)])
  parish.requests = Series { repeats: :weekly, masses: 3 }.requests_for(parish.requests[0])
  parish.schedule.through = march(through)
  plan(parish, march(2))
}

test "a Mass is Later only if it isn't the first, and waits just for the schedule" {
  (through, waiting, later) = each((23, 1, 2), (24, 1, 2), (31, 2, 1))
  text = overview(unplaced_series(through))
  expect text.starts_with("Waiting: {waiting}\n  1: ") and text.contains("\nLater: {later}\n")
}

test "a single request isn't Later, even if its id looks like a series'" {
  var parish = parish_of([], [asks("Ng", 24)])
  parish.requests[0].id = "1/2"
  parish.schedule.through = march(23)
  expect not overview(plan(parish, march(2))).contains("Later")
}

test "the letter for any Mass of a series is about them all, with the whole offering" {
  terms = Terms { ..asks("Ng", 7, :flexible(1)), may_share: true, may_forward: true }
  var parish =
    parish_of([mass(8), Mass { ..mass(14), reserved_for: "The parish" }], [terms], sharing(2))
  parish.requests[0].offering = 0.01
  parish.requests = Series { repeats: :weekly, masses: 3 }.requests_for(parish.requests[0])
  book = plan(parish, march(2))
  expect confirmation(book, each(0..3)) == confirmations(book)
  expect confirmations(book) == """
    Dear Donor 1,
    Thank you for your request for 3 Masses (1): Intention 1
    1. The Mass will be on Monday, March 8, 2027 at 8:00 AM. You asked for Sunday, March 7, 2027, and agreed that it could be moved. As you agreed, it may be offered for other intentions too.
    2. We couldn't offer it here on Sunday, March 14, 2027. As you agreed, we are sending it to be offered elsewhere.
    3. You asked for Sunday, March 21, 2027. It is on our waiting list, because there is no Mass at that date and time.
    We have noted your offering of 0.01.

    """
}

fn books_of(seed: u32) -> List<Book> {
  scenes_with_and_without_promises(seed).map(scene => scene.book())
}

// No date, and the last few on which a random parish may have decided something, and the next.
fn dates_to_try(book: Book) -> List<Date?> {
  var dates: List<Date?> = [none]
  for days in -3..=1 { dates.push(shifted(book.today, days)) }
  dates
}

fn is_older(book: Book, request: Request, since: Date?) -> Bool {
  since is some(date) and (request.terms.promise?.made else book.today) < date
}

test "each donor gets one letter, which gives the outcome and names nobody else" (seed: u32) {
  for book in books_of(seed) {
    for since in dates_to_try(book) {
      var letters = confirmations(book, since).split_text("Dear ").list()
      _ = letters.remove(0)
      for at, request in book.parish.requests {
        outcome = book.outcomes[at]
        if outcome is not :waiting(_) and is_older(book, request, since) { continue }
        letter = letters.remove(0)
        expect letter.starts_with("{request.donor},\n") and letter.count("Donor") == 1
        expect letter.contains(": {request.intention}\n") and letter.count("Intention") == 1
        expect ["will be on", "elsewhere", "waiting list"].sum(words => letter.count(words)) == 1
        expect letter.contains(match outcome {
          :placed(slot) => "The Mass will be on {long_slot(slot)}.\n"
          :forwarded => "we are sending it to be offered elsewhere"
          :waiting(reason) => "waiting list, because {reason.words}"
        })

        // Nobody finds out from the bulletin that their Mass was moved, or is shared.
        :placed(slot) = outcome else continue
        is_as_asked =
          slot.date == request.terms.date and (request.terms.time else slot.time) == slot.time
        expect letter.contains("could be moved") != is_as_asked
        expect book.outcomes.count(other => other == outcome) == 1
          or letter.contains("other intentions too")
        expect request.terms.may_share or not letter.contains("other intentions too")
      }

      expect letters.is_empty()
    }
  }
}

fn heading_of(request: Request) -> Text {
  "{request.id}: {request.intention}, from {request.donor}"
}

test "the printed forwarding list has each forwarded request once" (seed: u32) {
  for book in books_of(seed) {
    for since in dates_to_try(book) {
      var entries = forwarding_list(book, since).split_text("\n\n").list()
      title = entries.remove(0)
      expect title.starts_with("{entries.size} request")
      for at, request in book.parish.requests {
        if book.outcomes[at] is not :forwarded or is_older(book, request, since) { continue }
        entry = entries.remove(0)
        expect entry.starts_with("{heading_of(request)}\n")
        expect entry.contains("hasn't agreed to a shared Mass") != request.terms.may_share
      }

      expect entries.is_empty()
    }
  }
}

test "the overview has each request once, under its outcome" (seed: u32) {
  for book in books_of(seed) {
    sections = overview(book).split_text("\n\n").list()
    expect sections.sum(part => part.count("from Donor")) == book.outcomes.size
    for at, request in book.parish.requests {
      (part, words) = match book.outcomes[at] {
        :waiting(_) => (0, "Waiting for")
        :forwarded => (1, "To be sent elsewhere")
        :placed(slot) => (2, long_slot(slot))
      }

      expect sections[part].contains("\n  {heading_of(request)}\n    {words}")
    }
  }
}

// Parishes with series, a few days after most of their decisions were recorded.
fn books_with_series(seed: u32) -> List<Book> {
  var rng = random.new(Int(seed) + 1), books = List<Book>()
  for plain in random_scenes(seed) {
    var scene = plain.with_rows(plain.random_rows(edit rng))
    first = scene.book()
    for at, edit request in scene.parish.requests {
      if rng.below(4) > 0 { request.terms.promise = first.promise_for(at) }
    }

    scene.today = shifted(scene.today, rng.below(3))
    books.push(scene.book())
  }

  books
}

// A random parish has a slash in an id only after the first Mass of a series.
fn needs_no_attention(book: Book, at: Size) -> Bool {
  book.parish.requests[at].id.contains("/") and book.outcomes[at] == :waiting(:beyond_schedule)
}

test "the overview has each Mass of a series once, and the Later ones last" (seed: u32) {
  for book in books_with_series(seed) {
    sections = overview(book).split_text("\n\n").list()
    expect sections.sum(part => part.count("from Donor")) == book.outcomes.size
    var later = 0
    for at, request in book.parish.requests {
      part = match book.outcomes[at] {
        :waiting(_) => if needs_no_attention(book, at) { 3 } else { 0 }
        :forwarded => 1
        :placed(_) => 2
      }

      expect sections[part].contains("\n  {heading_of(request)}\n")
      later += Int(part == 3)
    }

    expect if later == 0 { sections.size == 3 } else { sections[3].starts_with("Later: {later}\n") }
  }
}

test "a series' letter has just its current Masses, and isn't written for Later ones alone" (
  seed: u32,
) {
  for book in books_with_series(seed) {
    requests = book.parish.requests
    rows = List<Size>.filled_by(requests.size, at => at).chunks_by(at => requests[at].donor[..])
    for since in dates_to_try(book) {
      var letters = confirmations(book, since).split_text("Dear ").list()
      _ = letters.remove(0)
      for row in rows {
        current = row.filter(
          at => book.outcomes[at] is :waiting(_) or not is_older(book, requests[at], since)
        )
        if current.all(at => needs_no_attention(book, at)) { continue }
        text = letters.remove(0)
        expect text.starts_with("{requests[row[0]].donor},\n") and text.count("Intention") == 1
        whole = row.sum(at => requests[at].offering)
        expect text.contains("your offering of {whole}.\n") == (whole > 0)
        if row.size == 1 { continue }
        expect text.contains("for {row.size} Masses ({requests[row[0]].id}): ")
        expect text.lines().filter(line => line.get(1) == '.').join("\n")
          == current.map(at => "{at - row[0] + 1}. {sentences(book, at).join(" ")}").join("\n")
      }

      expect letters.is_empty()
    }
  }
}
