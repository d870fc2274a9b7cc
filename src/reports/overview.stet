// The office's overview of the whole book, which `plan` prints.
part of reports

// Every request and its outcome, for the office. Those that are waiting come first, and a series'
// Later Masses last.
pub fn overview(book: Book) -> Text {
  var waiting = List<Text>(), placed = List<Text>(), sent = List<Text>(), later = List<Text>()
  for at, request in book.parish.requests {
    entry = "  {heading(request)}\n    {status(request.terms, book.outcomes[at])}\n"
    match book.outcomes[at] {
      :waiting(_) if is_later(book, at) => later.push(entry)
      :waiting(_) => waiting.push(entry)
      :forwarded => sent.push(entry)
      :placed(_) => placed.push(entry)
    }
  }

  var sections: List<Text> = [
    section("Waiting", waiting),
    section("Forwarded", sent),
    section("Placed", placed),
  ]
  if not later.is_empty() { sections.push(section("Later", later)) }
  sections.join("\n")
}

fn section(title: Str, entries: [Text]) -> Text { "{title}: {entries.size}\n{entries.join("")}" }

fn status(terms: Terms, outcome: Outcome) -> Text {
  match outcome {
    :placed(slot) if is_moved(terms, slot) => "{long_slot(slot)}, moved from {wish(terms)}"
    :placed(slot) => long_slot(slot)
    :forwarded => "To be sent elsewhere"
    :waiting(reason) => "Waiting for {wish(terms)}: {reason.words}"
  }
}
