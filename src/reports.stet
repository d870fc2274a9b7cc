// What the donors and the parish office are told about each request. Each report has a part, and
// this file has the terms that they share.
part reports/letters, reports/forwarding, reports/overview

import time { Date }
import ./book { Book }
import ./calendar { Mass, Slot }
import ./outcome { Outcome }
import ./printed { heading, one_line }
import ./request { Request, Terms }
import ./wording { long_slot, wish }

fn is_moved(terms: Terms, slot: Slot) -> Bool {
  slot.date != terms.date or not terms.is_preferred_time(slot.time)
}

// A Mass after the first of a series needs no attention while it waits for the schedule to reach
// it.
fn is_later(book: Book, at: Size) -> Bool {
  book.parish.requests[at].in_series is some(series)
    and series.number > 1
    and book.outcomes[at] is :waiting(:beyond_schedule)
}

// The claims' own account of `is_later`, kept apart so that one slip can't change both.
pub spec fn counts_as_later(book: Book, at: Int) -> Bool {
  (book.parish.requests.get(at)?.in_series?.number else 1) > 1
    and book.outcomes.get(at) is some(:waiting(:beyond_schedule))
}

// Whether a request was decided on or after this date. One that is waiting is always current.
fn is_current(book: Book, request: Size, since: Date?) -> Bool {
  require request < book.outcomes.size

  claim result == counts_as_current(book, request, since)

  promise = book.promise_for(request) else return true
  promise.made >= (since else return true)
}

// The claims' own account of `is_current`. A request is left out of a report only if `since` is
// later than the day that it was decided.
pub spec fn counts_as_current(book: Book, at: Int, since: Date?) -> Bool {
  first = since else return true
  decided = book.parish.requests.get(at)?.terms.promise?.made else book.today
  book.outcomes.get(at) is some(:waiting(_)) or decided >= first
}
