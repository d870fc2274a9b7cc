// Chooses a Mass for each request. The ledger enforces the rules, and this decides who goes first
// and which of the allowed Masses is best.
import ./calendar { Mass }
import ./ledger { Ledger }
import ./request { Terms }

// Anniversaries come first, and then the requests that were received earliest. The sort is stable,
// so requests of the same day stay in the order they were listed.
fn priority_order(ledger: Ledger) -> List<Size> {
  List<Size>.filled_by(ledger.entries.size, at => at).sorted_by(request => {
    terms = ledger.entries[request].terms
    (terms.timing is not :anniversary, terms.received)
  })
}

// The Masses that a donor would accept, best first: the nearest date, then the time that was asked
// for, then one that isn't popular, which spares the family's share, and then the earliest.
fn choices_for(terms: Terms, masses: [Mass]) -> List<Size> {
  var choices = List<Size>()
  for at, mass in masses {
    if terms.accepts(mass.slot) { choices.push(at) }
  }

  choices.sorted_by(at => {
    slot = masses[at].slot
    (
      terms.days_from_wish(slot.date),
      not terms.is_preferred_time(slot.time),
      masses[at].is_popular,
      (slot.date, slot.time, slot.place[..]),
    )
  })
}

// The best of the choices that the request can have. A Mass of its own comes before a shared one.
fn best_open(ledger: Ledger, request: Size, choices: [Size]) -> Size? {
  var shared: Size? = none
  for mass in choices {
    if ledger.refusal(request, mass) is not none { continue }
    if ledger.requests_at[mass].is_empty() { return mass }
    if shared is none { shared = mass }
  }

  shared
}

// Returns false if none of the choices is open.
fn place_directly(edit ledger: Ledger, request: Size, choices: [Size]) -> Bool {
  mass = best_open(ledger, request, choices) else return false
  if ledger.place(request, mass) is not none { panic("the ledger said that this Mass was open") }
  true
}

pub fn place_all(edit ledger: Ledger) {
  for request in priority_order(ledger) {
    _ = place_directly(
      edit ledger,
      request,
      choices_for(ledger.entries[request].terms, ledger.masses),
    )
  }
}
