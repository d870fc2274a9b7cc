// What the donors and the parish office are told about each request.
import time { Date }
import ./book { Book }
import ./calendar { Mass, Slot }
import ./outcome { Outcome }
import ./printed { heading, one_line }
import ./request { Request, Terms }
import ./wording { long_slot, wish }

fn is_moved(terms: Terms, slot: Slot) -> Bool {
  slot.date != terms.date or not terms.is_preferred_time(slot.time)
}

// A Mass after the first of a series needs no attention while it waits for the schedule to reach
// it.
fn is_later(book: Book, at: Size) -> Bool {
  book.parish.requests[at].in_series is some(series)
    and series.number > 1
    and book.outcomes[at] is :waiting(:beyond_schedule)
}

// The claims' own account of `is_later`, kept apart so that one slip can't change both.
pub spec fn counts_as_later(book: Book, at: Int) -> Bool {
  (book.parish.requests.get(at)?.in_series?.number else 1) > 1
    and book.outcomes.get(at) is some(:waiting(:beyond_schedule))
}

// Whether a request was decided on or after this date. One that is waiting is always current.
fn is_current(book: Book, request: Size, since: Date?) -> Bool {
  require request < book.outcomes.size

  claim result == counts_as_current(book, request, since)

  promise = book.promise_for(request) else return true
  promise.made >= (since else return true)
}

// The claims' own account of `is_current`. A request is left out of a report only if `since` is
// later than the day that it was decided.
pub spec fn counts_as_current(book: Book, at: Int, since: Date?) -> Bool {
  first = since else return true
  decided = book.parish.requests.get(at)?.terms.promise?.made else book.today
  book.outcomes.get(at) is some(:waiting(_)) or decided >= first
}

// The positions of one row's Masses that its letter lists, among the first `count` requests.
pub spec fn current_in_row(id: Str, book: Book, since: Date?, count: Int) -> [Int] {
  range_list(0, count).filter(
    at => book.parish.requests.get(at) is some(request)
      and request.row_id() == id
      and counts_as_current(book, at, since)
  )
}

// The row of a Mass that is current, and isn't a Later one.
pub spec fn row_to_write_to(book: Book, at: Int, since: Date?) -> Str? {
  request = try book.parish.requests.get(at)
  if counts_as_current(book, at, since) and not counts_as_later(book, at) {
    request.row_id()
  } else {
    none
  }
}

// For each row that gets a letter, in order, the position of its first Mass that calls for one.
pub spec fn letter_starts(book: Book, since: Date?) -> [Int] {
  range_list(0, book.outcomes.size).filter(
    at => row_to_write_to(book, at, since) is some(id)
      and every earlier in 0..at { row_to_write_to(book, earlier, since) != id }
  )
}

// A later request may join a Mass that isn't shared yet, and a celebrated one may have been shared
// under an earlier policy.
fn may_be_shared(book: Book, slot: Slot) -> Bool {
  book.parish.policy.capacity(Mass { slot }) > 1
    or (slot.is_celebrated(book.today) and book.outcomes.count(each => each == :placed(slot)) > 1)
}

fn placement_lines(book: Book, terms: Terms, slot: Slot) -> List<Text> {
  var lines: List<Text> = ["The Mass will be on {long_slot(slot)}."]
  if is_moved(terms, slot) {
    lines.push("You asked for {wish(terms)}, and agreed that it could be moved.")
  }

  if terms.may_share and may_be_shared(book, slot) {
    lines.push("As you agreed, it may be offered for other intentions too.")
  }

  lines
}

// What a donor is told about one Mass.
fn sentences(book: Book, at: Size) -> List<Text> {
  terms = book.parish.requests[at].terms
  match book.outcomes[at] {
    :placed(slot) => placement_lines(book, terms, slot)
    :forwarded => [
      "We couldn't offer it here on {wish(terms)}.",
      "As you agreed, we are sending it to be offered elsewhere.",
    ]
    :waiting(reason) => [
      "You asked for {wish(terms)}.",
      "It is on our waiting list, because {reason.words}.",
    ]
  }
}

// The letter about these Masses, which are all of one row.
fn letter(book: Book, listed: [Size]) -> Text {
  request = book.parish.requests[listed[0]]
  subject =
    request.in_series.map(series => "request for {series.masses} Masses") else "Mass request"
  var lines: List<Text> = [
    "Dear {one_line(request.donor)},",
    "Thank you for your {subject} ({one_line(request.row_id())}): {one_line(request.intention)}",
  ]
  for at in listed {
    if book.parish.requests[at].in_series is some(series) {
      lines.push("{series.number}. {sentences(book, at).join(" ")}")
    } else {
      lines.append(sentences(book, at))
    }
  }

  offering = request.in_series?.offering else request.offering
  if offering > 0 { lines.push("We have noted your offering of {offering}.") }
  "{lines.join("\n")}\n"
}

// The letter to one request's donor, which for any Mass of a series is about them all. It says
// nothing of anyone else's request.
pub fn confirmation(book: Book, at: Size) -> Text {
  request = book.parish.requests[at]
  if request.in_series is none { return letter(book, [at]) }
  rows = group_by_row(book, each => book.parish.requests[each].row_id() == request.row_id())
  letter(book, rows.get(request.row_id()) else panic("a Mass is in its own row"))
}

// The positions of the Masses that pass a test, by their row's id.
fn group_by_row(book: Book, is_wanted: fn(Size) -> Bool) -> Map<Text, List<Size>> {
  claim every id: Text {
    (result.get(id) else []) == range_list(0, book.outcomes.size)
      .filter(at => book.parish.requests[at].row_id() == id and is_wanted(at))
  }

  var rows = Map<Text, List<Size>>()
  for at, request in book.parish.requests {
    invariant every id: Text {
      (rows.get(id) else []) == range_list(0, at)
        .filter(each => book.parish.requests[each].row_id() == id and is_wanted(each))
    }

    if is_wanted(at) { rows.get_or_insert(request.row_id(), []).push(at) }
  }

  rows
}

// The positions of the Masses that are waiting, or were decided on or after `since`, by their row.
fn current_by_row(book: Book, since: Date?) -> Map<Text, List<Size>> {
  claim every id: Text {
    (result.get(id) else []) == current_in_row(id, book, since, book.outcomes.size)
  }

  group_by_row(book, at => is_current(book, at, since))
}

// A letter for each row that has a current Mass, unless its current Masses are all Later ones.
fn letters_since(book: Book, since: Date?) -> List<Text> {
  // Each of those rows gets one letter, which is about its own current Masses.
  claim result.size == letter_starts(book, since).size
  claim every i, at in letter_starts(book, since) {
    current_by_row(book, since).get(book.parish.requests[at].row_id()) is some(listed)
      and result[i] == letter(book, listed)
  }

  rows = current_by_row(book, since)
  var letters = List<Text>(), written = Set<Text>()
  for at, request in book.parish.requests {
    invariant every id: Text {
      written.has(id) == any earlier in 0..at { row_to_write_to(book, earlier, since) == id }
    }

    if is_current(book, at, since) and not is_later(book, at) and written.add(request.row_id()) {
      letters.push(letter(book, rows.get(request.row_id()) else panic("this Mass is current")))
    }
  }

  letters
}

pub fn confirmations(book: Book, since: Date? = none) -> Text {
  letters = letters_since(book, since)
  if letters.is_empty() { "There are no letters.\n" } else { letters.join("\n---\n\n") }
}

// The requests to send elsewhere that were decided on or after `since`.
pub fn forwarded(book: Book, since: Date? = none) -> List<Request> {
  claim every request in result { request.terms.may_forward }

  // Each forwarded request is listed once, and no other is.
  spec listed = range_list(0, book.outcomes.size)
    .filter(at => book.outcomes.get(at) is some(:forwarded) and counts_as_current(book, at, since))
  claim result.size == listed.size
    and every i, at in listed { result[i] == book.parish.requests[at] }

  var requests = List<Request>()
  for at, request in book.parish.requests {
    if book.outcomes[at] is :forwarded and is_current(book, at, since) { requests.push(request) }
  }

  requests
}

pub fn forwarding_list(book: Book, since: Date? = none) -> Text {
  requests = forwarded(book, since)
  var text = "{requests.size.with_noun("request", "requests")} to send elsewhere\n"
  for request in requests {
    text.add("\n{heading(request)}\n")
    text.add("  Asked for {wish(request.terms)}{occasion(request.terms)}\n")
    text.add("  Decided on {request.terms.promise?.made else book.today}\n")
    text.add("  Offering: {request.offering}\n")
    if not request.terms.may_share { text.add("  The donor hasn't agreed to a shared Mass.\n") }
  }

  text
}

fn occasion(terms: Terms) -> Str {
  if terms.timing is :anniversary { ", an anniversary" } else { "" }
}

fn status(terms: Terms, outcome: Outcome) -> Text {
  match outcome {
    :placed(slot) if is_moved(terms, slot) => "{long_slot(slot)}, moved from {wish(terms)}"
    :placed(slot) => long_slot(slot)
    :forwarded => "To be sent elsewhere"
    :waiting(reason) => "Waiting for {wish(terms)}: {reason.words}"
  }
}

// Every request and its outcome, for the office. Those that are waiting come first, and a series'
// Later Masses last.
pub fn overview(book: Book) -> Text {
  var waiting = List<Text>(), placed = List<Text>(), sent = List<Text>(), later = List<Text>()
  for at, request in book.parish.requests {
    entry = "  {heading(request)}\n    {status(request.terms, book.outcomes[at])}\n"
    match book.outcomes[at] {
      :waiting(_) if is_later(book, at) => later.push(entry)
      :waiting(_) => waiting.push(entry)
      :forwarded => sent.push(entry)
      :placed(_) => placed.push(entry)
    }
  }

  var sections: List<Text> = [
    section("Waiting", waiting),
    section("Forwarded", sent),
    section("Placed", placed),
  ]
  if not later.is_empty() { sections.push(section("Later", later)) }
  sections.join("\n")
}

fn section(title: Str, entries: [Text]) -> Text { "{title}: {entries.size}\n{entries.join("")}" }
