// What the donors and the parish office are told about each request.
import time { Date }
import ./book { Book }
import ./calendar { Mass, Slot }
import ./outcome { Outcome }
import ./request { Request, Terms }
import ./wording { long_slot, one_line, wish }

fn is_moved(terms: Terms, slot: Slot) -> Bool {
  slot.date != terms.date or not terms.is_preferred_time(slot.time)
}

// A Mass after the first of a series needs no attention while it waits for the schedule to reach
// it.
fn is_later(book: Book, at: Size) -> Bool {
  book.parish.requests[at].in_series is some(series)
    and series.number > 1
    and book.outcomes[at] is :waiting(:beyond_schedule)
}

// Whether a request was decided on or after this date. One that is waiting is always current.
fn is_current(book: Book, request: Size, since: Date?) -> Bool {
  require request < book.outcomes.size

  claim result == is_due(book, request, since)

  promise = book.promise_for(request) else return true
  promise.made >= (since else return true)
}

// A request is left out of a report only if `since` is later than the day that it was decided.
pub spec fn is_due(book: Book, at: Int, since: Date?) -> Bool {
  first = since else return true
  decided = book.parish.requests.get(at)?.terms.promise?.made else book.today
  book.outcomes.get(at) is some(:waiting(_)) or decided >= first
}

// The positions of the requests that are due a letter, in order.
pub spec fn due_a_letter(book: Book, since: Date?) -> [Int] {
  range_list(0, book.outcomes.size).filter(at => is_due(book, at, since))
}

// A later request may join a Mass that isn't shared yet, and a celebrated one may have been shared
// under an earlier policy.
fn may_be_shared(book: Book, slot: Slot) -> Bool {
  book.parish.policy.capacity(Mass { slot }) > 1
    or (slot.is_celebrated(book.today) and book.outcomes.count(each => each == :placed(slot)) > 1)
}

fn placement_lines(book: Book, terms: Terms, slot: Slot) -> List<Text> {
  var lines: List<Text> = ["The Mass will be on {long_slot(slot)}."]
  if is_moved(terms, slot) {
    lines.push("You asked for {wish(terms)}, and agreed that it could be moved.")
  }

  if terms.may_share and may_be_shared(book, slot) {
    lines.push("As you agreed, it may be offered for other intentions too.")
  }

  lines
}

// The letter to one request's donor. It says nothing of anyone else's request.
pub fn confirmation(book: Book, at: Size) -> Text {
  request = book.parish.requests[at]
  var lines: List<Text> = [
    "Dear {one_line(request.donor)},",
    "Thank you for your Mass request ({one_line(request.id)}): {one_line(request.intention)}",
  ]
  lines.append(match book.outcomes[at] {
    :placed(slot) => placement_lines(book, request.terms, slot)
    :forwarded => [
      "We couldn't offer it here on {wish(request.terms)}.",
      "As you agreed, we are sending it to be offered elsewhere.",
    ]
    :waiting(reason) => [
      "You asked for {wish(request.terms)}.",
      "It is on our waiting list, because {reason.words}.",
    ]
  })

  if request.offering > 0 {
    lines.push("We have noted your offering of {request.offering}.")
  }

  "{lines.join("\n")}\n"
}

// The letters for requests that are waiting, or that were decided on or after `since`.
fn letters_since(book: Book, since: Date?) -> List<Text> {
  // Each of those requests gets one letter, which is its own.
  claim result.size == due_a_letter(book, since).size
  claim every i, at in due_a_letter(book, since) { result[i] == confirmation(book, at) }

  var letters = List<Text>()
  for at in 0..book.outcomes.size {
    if is_current(book, at, since) { letters.push(confirmation(book, at)) }
  }

  letters
}

pub fn confirmations(book: Book, since: Date? = none) -> Text {
  letters = letters_since(book, since)
  if letters.is_empty() { "There are no letters.\n" } else { letters.join("\n---\n\n") }
}

// The requests to send elsewhere that were decided on or after `since`.
pub fn forwarded(book: Book, since: Date? = none) -> List<Request> {
  claim every request in result { request.terms.may_forward }

  // Each forwarded request is listed once, and no other is.
  spec listed = range_list(0, book.outcomes.size)
    .filter(at => book.outcomes.get(at) is some(:forwarded) and is_due(book, at, since))
  claim result.size == listed.size
    and every i, at in listed { result[i] == book.parish.requests[at] }

  var requests = List<Request>()
  for at, request in book.parish.requests {
    if book.outcomes[at] is :forwarded and is_current(book, at, since) { requests.push(request) }
  }

  requests
}

pub fn forwarding_list(book: Book, since: Date? = none) -> Text {
  requests = forwarded(book, since)
  var text = "{requests.size.with_noun("request", "requests")} to send elsewhere\n"
  for request in requests {
    text.add("\n{heading(request)}\n")
    text.add("  Asked for {wish(request.terms)}{occasion(request.terms)}\n")
    text.add("  Decided on {request.terms.promise?.made else book.today}\n")
    text.add("  Offering: {request.offering}\n")
    if not request.terms.may_share { text.add("  The donor hasn't agreed to a shared Mass.\n") }
  }

  text
}

fn heading(request: Request) -> Text {
  one_line("{request.id}: {request.intention}, from {request.donor}")
}

fn occasion(terms: Terms) -> Str {
  if terms.timing is :anniversary { ", an anniversary" } else { "" }
}

fn status(terms: Terms, outcome: Outcome) -> Text {
  match outcome {
    :placed(slot) if is_moved(terms, slot) => "{long_slot(slot)}, moved from {wish(terms)}"
    :placed(slot) => long_slot(slot)
    :forwarded => "To be sent elsewhere"
    :waiting(reason) => "Waiting for {wish(terms)}: {reason.words}"
  }
}

// Every request and its outcome, for the office. Those that are waiting come first, and a series'
// Later Masses last.
pub fn overview(book: Book) -> Text {
  var waiting = List<Text>(), placed = List<Text>(), sent = List<Text>(), later = List<Text>()
  for at, request in book.parish.requests {
    entry = "  {heading(request)}\n    {status(request.terms, book.outcomes[at])}\n"
    match book.outcomes[at] {
      :waiting(_) if is_later(book, at) => later.push(entry)
      :waiting(_) => waiting.push(entry)
      :forwarded => sent.push(entry)
      :placed(_) => placed.push(entry)
    }
  }

  var sections: List<Text> = [
    section("Waiting", waiting),
    section("Forwarded", sent),
    section("Placed", placed),
  ]
  if not later.is_empty() { sections.push(section("Later", later)) }
  sections.join("\n")
}

fn section(title: Str, entries: [Text]) -> Text { "{title}: {entries.size}\n{entries.join("")}" }
