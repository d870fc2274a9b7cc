// The letters to the donors, one for each row of the list.
part of reports

pub fn confirmations(book: Book, since: Date? = none) -> Text {
  letters = letters_since(book, since)
  if letters.is_empty() { "There are no letters.\n" } else { letters.join("\n---\n\n") }
}

// The letter to one request's donor, which for any Mass of a series is about them all. It says
// nothing of anyone else's request.
pub fn confirmation(book: Book, at: Size) -> Text {
  request = book.parish.requests[at]
  if request.in_series is none { return letter(book, [at]) }
  rows = group_by_row(book, each => book.parish.requests[each].row_id() == request.row_id())
  letter(book, rows.get(request.row_id()) else panic("a Mass is in its own row"))
}

// A letter for each row that has a current Mass, unless its current Masses are all Later ones.
fn letters_since(book: Book, since: Date?) -> List<Text> {
  // Each of those rows gets one letter, which is about its own current Masses.
  claim result.size == letter_starts(book, since).size
  claim every i, at in letter_starts(book, since) {
    current_by_row(book, since).get(book.parish.requests[at].row_id()) is some(listed)
      and result[i] == letter(book, listed)
  }

  rows = current_by_row(book, since)
  var letters = List<Text>(), written = Set<Text>()
  for at, request in book.parish.requests {
    invariant every id: Text {
      written.has(id) == any earlier in 0..at { row_to_write_to(book, earlier, since) == id }
    }

    if is_current(book, at, since) and not is_later(book, at) and written.add(request.row_id()) {
      letters.push(letter(book, rows.get(request.row_id()) else panic("this Mass is current")))
    }
  }

  letters
}

// The positions of the Masses that are waiting, or were decided on or after `since`, by their row.
fn current_by_row(book: Book, since: Date?) -> Map<Text, List<Size>> {
  claim every id: Text {
    (result.get(id) else []) == current_in_row(id, book, since, book.outcomes.size)
  }

  group_by_row(book, at => is_current(book, at, since))
}

// The positions of the Masses that pass a test, by their row's id.
fn group_by_row(book: Book, is_wanted: fn(Size) -> Bool) -> Map<Text, List<Size>> {
  claim every id: Text {
    (result.get(id) else []) == range_list(0, book.outcomes.size)
      .filter(at => book.parish.requests[at].row_id() == id and is_wanted(at))
  }

  var rows = Map<Text, List<Size>>()
  for at, request in book.parish.requests {
    invariant every id: Text {
      (rows.get(id) else []) == range_list(0, at)
        .filter(each => book.parish.requests[each].row_id() == id and is_wanted(each))
    }

    if is_wanted(at) { rows.get_or_insert(request.row_id(), []).push(at) }
  }

  rows
}

// The letter about these Masses, which are all of one row.
fn letter(book: Book, listed: [Size]) -> Text {
  request = book.parish.requests[listed[0]]
  subject =
    request.in_series.map(series => "request for {series.masses} Masses") else "Mass request"
  var lines: List<Text> = [
    "Dear {one_line(request.donor)},",
    "Thank you for your {subject} ({one_line(request.row_id())}): {one_line(request.intention)}",
  ]
  for at in listed {
    if book.parish.requests[at].in_series is some(series) {
      lines.push("{series.number}. {sentences(book, at).join(" ")}")
    } else {
      lines.append(sentences(book, at))
    }
  }

  offering = request.in_series?.offering else request.offering
  if offering > 0 { lines.push("We have noted your offering of {offering}.") }
  "{lines.join("\n")}\n"
}

// What a donor is told about one Mass.
fn sentences(book: Book, at: Size) -> List<Text> {
  terms = book.parish.requests[at].terms
  match book.outcomes[at] {
    :placed(slot) => placement_lines(book, terms, slot)
    :forwarded => [
      "We couldn't offer it here on {wish(terms)}.",
      "As you agreed, we are sending it to be offered elsewhere.",
    ]
    :waiting(reason) => [
      "You asked for {wish(terms)}.",
      "It is on our waiting list, because {reason.words}.",
    ]
  }
}

fn placement_lines(book: Book, terms: Terms, slot: Slot) -> List<Text> {
  var lines: List<Text> = ["The Mass will be on {long_slot(slot)}."]
  if is_moved(terms, slot) {
    lines.push("You asked for {wish(terms)}, and agreed that it could be moved.")
  }

  if terms.may_share and may_be_shared(book, slot) {
    lines.push("As you agreed, it may be offered for other intentions too.")
  }

  lines
}

// A later request may join a Mass that isn't shared yet, and a celebrated one may have been shared
// under an earlier policy.
fn may_be_shared(book: Book, slot: Slot) -> Bool {
  book.parish.policy.capacity(Mass { slot }) > 1
    or (slot.is_celebrated(book.today) and book.outcomes.count(each => each == :placed(slot)) > 1)
}

// The positions of one row's Masses that its letter lists, among the first `count` requests.
pub spec fn current_in_row(id: Str, book: Book, since: Date?, count: Int) -> [Int] {
  range_list(0, count).filter(
    at => book.parish.requests.get(at) is some(request)
      and request.row_id() == id
      and counts_as_current(book, at, since)
  )
}

// The row of a Mass that is current, and isn't a Later one.
pub spec fn row_to_write_to(book: Book, at: Int, since: Date?) -> Str? {
  request = try book.parish.requests.get(at)
  if counts_as_current(book, at, since) and not counts_as_later(book, at) {
    request.row_id()
  } else {
    none
  }
}

// For each row that gets a letter, in order, the position of its first Mass that calls for one.
pub spec fn letter_starts(book: Book, since: Date?) -> [Int] {
  range_list(0, book.outcomes.size).filter(
    at => row_to_write_to(book, at, since) is some(id)
      and every earlier in 0..at { row_to_write_to(book, earlier, since) != id }
  )
}
