// The list of the requests to send elsewhere.
part of reports

// The requests to send elsewhere that were decided on or after `since`.
pub fn forwarded(book: Book, since: Date? = none) -> List<Request> {
  claim every request in result { request.terms.may_forward }

  // Each forwarded request is listed once, and no other is.
  spec listed = range_list(0, book.outcomes.size)
    .filter(at => book.outcomes.get(at) is some(:forwarded) and counts_as_current(book, at, since))
  claim result.size == listed.size
    and every i, at in listed { result[i] == book.parish.requests[at] }

  var requests = List<Request>()
  for at, request in book.parish.requests {
    if book.outcomes[at] is :forwarded and is_current(book, at, since) { requests.push(request) }
  }

  requests
}

pub fn forwarding_list(book: Book, since: Date? = none) -> Text {
  requests = forwarded(book, since)
  var text = "{requests.size.with_noun("request", "requests")} to send elsewhere\n"
  for request in requests {
    text.add("\n{heading(request)}\n")
    text.add("  Asked for {wish(request.terms)}{occasion(request.terms)}\n")
    text.add("  Decided on {request.terms.promise?.made else book.today}\n")
    text.add("  Offering: {request.offering}\n")
    if not request.terms.may_share { text.add("  The donor hasn't agreed to a shared Mass.\n") }
  }

  text
}

fn occasion(terms: Terms) -> Str {
  if terms.timing is :anniversary { ", an anniversary" } else { "" }
}
