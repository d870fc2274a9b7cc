// Ranks the Masses that each donor would accept, and finds the best that is open. Nobody is moved.
import ./calendar { Mass }
import ./ledger { Ledger, load }
import ./request { Terms }

// For each request in a ledger, the Masses that its donor would accept, best first.
pub type Choices = List<List<Size>>

pub fn rank_masses(ledger: Ledger) -> Choices {
  claim are_ranked(result, ledger)

  // Direction marks mustn't decide between two churches at one hour.
  masses = ledger.masses.map(mass => Mass { ..mass, slot: mass.slot.unmarked() })
  ledger.entries.map(entry => choices_for(entry.terms, masses))
}

pub spec fn are_ranked(choices: Choices, ledger: Ledger) -> Bool {
  choices.size == ledger.entries.size
    and every i, entry in ledger.entries { are_choices(choices[i], entry.terms, ledger.masses) }
}

// The Masses that a donor would accept, best first: the nearest date, then the time that was asked
// for, then one that isn't popular, which spares the family's share, and then the earliest.
fn choices_for(terms: Terms, masses: [Mass]) -> List<Size> {
  claim are_choices(result, terms, masses)

  var choices = List<Size>()
  for at, mass in masses {
    if terms.accepts(mass.slot) { choices.push(at) }
  }

  choices.sorted_by(at => {
    slot = masses[at].slot
    (
      terms.days_from_wish(slot.date),
      not terms.is_preferred_time(slot.time),
      masses[at].is_popular,
      (slot.date, slot.time, slot.place[..]),
    )
  })
}

pub spec fn are_choices(choices: [Size], terms: Terms, masses: [Mass]) -> Bool {
  opaque
  every at, mass in masses {
    if terms.accepts(mass.slot) { choices.has(at) }
  }
    and every at in choices { at < masses.size }
    and every rank, at in choices {
      every better in choices[..rank] { not is_nearer(masses[at], masses[better], terms) }
    }
}

// Whether `a` meets a donor's wish better than `b`, by the order in NOTES.md.
pub spec fn is_nearer(a: Mass, b: Mass, terms: Terms) -> Bool {
  a_days = (a.slot.date.day_number() - terms.date.day_number()).abs()
  b_days = (b.slot.date.day_number() - terms.date.day_number()).abs()
  if a_days != b_days { return a_days < b_days }
  if (terms.time == a.slot.time) != (terms.time == b.slot.time) { return terms.time == a.slot.time }
  if a.is_popular != b.is_popular { return b.is_popular }
  a.slot.date < b.slot.date or (a.slot.date == b.slot.date and a.slot.time < b.slot.time)
}

// This Mass is open and no other open one is better. A Mass alone is better than any shared one.
pub spec fn is_best(ledger: Ledger, terms: Terms, mass: Int) -> Bool {
  is_empty = load(ledger.entries, mass) == 0
  ledger.is_open(terms, mass) and every at, other in ledger.masses {
    if ledger.is_open(terms, at) {
      if (load(ledger.entries, at) == 0) == is_empty {
        not is_nearer(other, ledger.masses[mass], terms)
      } else {
        is_empty
      }
    }
  }
}

// The best of the choices that the request can have. A Mass of its own comes before a shared one.
pub fn best_open(ledger: Ledger, request: Size, choices: [Size]) -> Size? {
  require request < ledger.entries.size

  spec asked = ledger.entries[request].terms
  claim if asked.promise is none and are_choices(choices, asked, ledger.masses) {
    if result is some(mass) { is_best(ledger, asked, mass) } else { ledger.has_nothing_for(asked) }
  }

  var shared: Size? = none
  for rank, mass in choices {
    invariant if asked.promise is none {
      choices[..rank].first_where(each => ledger.is_open(asked, each)) == shared
        and every each in choices[..rank] {
          not ledger.is_open(asked, each) or load(ledger.entries, each) > 0
        }
    }

    if ledger.refusal(request, mass) is not none { continue }
    if ledger.requests_at[mass].is_empty() { return mass }
    if shared is none { shared = mass }
  }

  shared
}

// Returns false if none of the choices is open.
pub fn place_directly(edit ledger: Ledger, request: Size, choices: [Size]) -> Bool {
  require not ledger.is_placed(request)

  spec asked = (old ledger).entries[request].terms
  claim ledger.adds(request, result, old ledger)
  claim if not result { identical(ledger, old ledger) }
  claim if asked.promise is none and are_choices(choices, asked, ledger.masses) {
    if ledger.entries[request].mass is some(mass) {
      is_best(old ledger, asked, mass)
    } else {
      ledger.has_nothing_for(asked)
    }
  }

  claim every terms: Terms {
    if (old ledger).has_nothing_for(terms) { ledger.has_nothing_for(terms) }
  }

  mass = best_open(ledger, request, choices) else return false
  if ledger.place(request, mass) is not none { panic("the ledger said that this Mass was open") }
  true
}
