// The books that the tests in reports/ read, and a test of what the reports have in common.
import random
import ./book { plan }
import ./random_parishes { random_scenes, scenes_with_and_without_promises, shifted }
import ./request { Promise }
import ./samples { asks, march, mass, parish_of, sharer, sharing }

// The first request was forwarded in an earlier plan, and the rest are decided on March 2.
fn sample_book() -> Book {
  sent_before = Promise { decision: :forwarding, made: march(1) }
  var parish = parish_of(
    [mass(7), mass(8)],
    [
      Terms { ..asks("Ito", 7), may_share: true, may_forward: true, promise: sent_before },
      asks("Ng", 7, :anniversary),
      sharer(asks("Roy", 7, :flexible(1))),
      Terms { ..asks("Diaz", 7, :anniversary), may_forward: true },
      asks("Kim", 7),
    ],
    sharing(2),
  )
  parish.requests[3].offering = 12.5
  plan(parish, march(2))
}

test "a date leaves out what was decided before it, but not what is waiting" {
  expect forwarded(sample_book(), march(2)).map(request => request.id) == ["4"]
  expect forwarded(sample_book(), march(3)).is_empty()
  expect confirmations(sample_book(), march(3)) == confirmation(sample_book(), 4)
}

fn books_of(seed: u32) -> List<Book> {
  scenes_with_and_without_promises(seed).map(scene => scene.book())
}

// No date, and the last few on which a random parish may have decided something, and the next.
fn dates_to_try(book: Book) -> List<Date?> {
  var dates: List<Date?> = [none]
  for days in -3..=1 { dates.push(shifted(book.today, days)) }
  dates
}

fn is_older(book: Book, request: Request, since: Date?) -> Bool {
  since is some(date) and (request.terms.promise?.made else book.today) < date
}

fn heading_of(request: Request) -> Text {
  "{request.id}: {request.intention}, from {request.donor}"
}

// Parishes with series, a few days after most of their decisions were recorded.
fn books_with_series(seed: u32) -> List<Book> {
  var rng = random.new(Int(seed) + 1), books = List<Book>()
  for plain in random_scenes(seed) {
    var scene = plain.with_rows(plain.random_rows(edit rng))
    first = scene.book()
    for at, edit request in scene.parish.requests {
      if rng.below(4) > 0 { request.terms.promise = first.promise_for(at) }
    }

    scene.today = shifted(scene.today, rng.below(3))
    books.push(scene.book())
  }

  books
}

// A random parish has a slash in an id only after the first Mass of a series.
fn needs_no_attention(book: Book, at: Size) -> Bool {
  book.parish.requests[at].id.contains("/") and book.outcomes[at] == :waiting(:beyond_schedule)
}
