// What the planner proves about priority, in terms of the ledger. A turn is a request's chance to
// be placed, and planner.stet gives them out.
import ./fairness { goes_before }
import ./ledger { Ledger }
import ./promises { is_kept }

pub spec fn is_ahead(ledger: Ledger, a: Int, b: Int) -> Bool {
  ledger.entries.get(a) is some(first)
    and ledger.entries.get(b) is some(second)
    and goes_before(first.terms, a, second.terms, b)
}

pub spec fn had_its_turn(ledger: Ledger, request: Int) -> Bool {
  any earlier: Ledger { was_turn_of(earlier, request, ledger) }
}

// `earlier` had nothing for this request, and had placed only those ahead of it, who all still have
// a Mass in `ledger`.
pub spec fn was_turn_of(earlier: Ledger, request: Int, ledger: Ledger) -> Bool {
  ledger.keeps_places_of(earlier)
    and earlier.entries.get(request) is some(waiting)
    and earlier.has_nothing_for(waiting.terms)
    and every i, entry in earlier.entries {
      is_kept(entry) and (entry.mass is none or is_ahead(earlier, i, request))
    }
}

// Later moves can't undo a turn, as long as nobody loses a place.
pub proof fn turns_stand(before: Ledger, after: Ledger) {
  require after.keeps_places_of(before)

  claim every request in 0..before.entries.size {
    if had_its_turn(before, request) { had_its_turn(after, request) }
  }

  prove every request in 0..before.entries.size {
    every earlier: Ledger {
      if was_turn_of(earlier, request, before) { was_turn_of(earlier, request, after) }
    }
  }
}

pub spec fn anniversaries_had_their_turns(ledger: Ledger) -> Bool {
  every request, entry in ledger.entries {
    if entry.terms.promise is none and entry.terms.timing is :anniversary and entry.mass is none {
      had_its_turn(ledger, request)
    }
  }
}

// The promises are kept, and each request that has nothing either had its turn in an earlier round,
// or is behind all that are placed.
pub spec fn is_ready_for_a_round(ledger: Ledger) -> Bool {
  every entry in ledger.entries { is_kept(entry) } and every request, entry in ledger.entries {
    if entry.terms.promise is none and entry.mass is none {
      had_its_turn(ledger, request)
        or every i, other in ledger.entries { other.mass is none or is_ahead(ledger, i, request) }
    }
  }
}

// No ordinary request had a Mass at an anniversary's turn, so clearing them undoes no such turn.
pub proof fn turns_of_anniversaries_stand(whole: Ledger, cleared: Ledger) {
  require cleared.is_cleared_from(whole) and anniversaries_had_their_turns(whole)

  claim anniversaries_had_their_turns(cleared)

  prove every request, entry in whole.entries {
    every earlier: Ledger {
      if entry.terms.timing is :anniversary and was_turn_of(earlier, request, whole) {
        was_turn_of(earlier, request, cleared)
      }
    }
  }
}

pub spec fn blocks_no_anniversary(ledger: Ledger) -> Bool {
  any cleared: Ledger { settles_anniversaries(cleared, ledger) }
}

// `cleared` is `whole` without its ordinary requests, and still has nothing for a waiting
// anniversary.
pub spec fn settles_anniversaries(cleared: Ledger, whole: Ledger) -> Bool {
  cleared.is_cleared_from(whole)
    and every entry in cleared.entries { entry.terms.is_ordinary() or cleared.is_settled(entry) }
}

// All that the planner promises about those who go without.
pub spec fn is_finished(ledger: Ledger) -> Bool {
  blocks_no_anniversary(ledger) and every request, entry in ledger.entries {
    ledger.is_settled(entry)
      and (entry.terms.promise is not none
        or entry.mass is not none
        or had_its_turn(ledger, request))
  }
}
