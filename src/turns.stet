// What the planner proves about priority, in terms of the ledger.
import ./fairness { goes_before }
import ./ledger { Ledger }
import ./promises { is_kept }

pub spec fn is_ahead(ledger: Ledger, a: Int, b: Int) -> Bool {
  ledger.entries.get(a) is some(first)
    and ledger.entries.get(b) is some(second)
    and goes_before(first.terms, a, second.terms, b)
}

pub spec fn had_its_turn(ledger: Ledger, request: Int) -> Bool {
  any earlier: Ledger { was_turn_of(earlier, request, ledger) }
}

// `earlier` had nothing for this request, and had placed only those ahead of it, who all still have
// a Mass in `ledger`.
pub spec fn was_turn_of(earlier: Ledger, request: Int, ledger: Ledger) -> Bool {
  ledger.keeps_places_of(earlier)
    and earlier.entries.get(request) is some(waiting)
    and earlier.has_nothing_for(waiting.terms)
    and every i, entry in earlier.entries {
      is_kept(entry) and (entry.mass is none or is_ahead(earlier, i, request))
    }
}

// Later moves can't undo a turn, as long as nobody loses a place.
pub proof fn turns_stand(before: Ledger, after: Ledger) {
  require after.keeps_places_of(before)

  claim every request in 0..before.entries.size {
    if had_its_turn(before, request) { had_its_turn(after, request) }
  }

  prove every request in 0..before.entries.size {
    every earlier: Ledger {
      if was_turn_of(earlier, request, before) { was_turn_of(earlier, request, after) }
    }
  }
}
