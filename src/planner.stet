// Gives each request its turn, in order of priority. At its turn, a request gets the best Mass that
// is open (ranking.stet), or else others are moved to make room for it (room.stet). The ledger
// enforces the rules throughout.
import ./ledger { Ledger }
import ./priority_lemmas {
  anniversaries_had_their_turns, blocks_no_anniversary, had_its_turn, is_ahead, is_finished,
  is_ready_for_a_round, turns_of_anniversaries_stand, turns_stand, was_turn_of,
}
import ./promises { has_only_promises, is_kept }
import ./ranking { Choices, are_ranked, best_open, place_directly, rank_masses }
import ./room { Search }

// Takes the requests that have no promise in turn. One that has a Mass may be moved for a later
// one, to another Mass that its donor accepts. If such a move leaves ordinary requests in the way
// of an anniversary, they all give up their Masses, and there's another round of turns.
pub fn place_all(edit ledger: Ledger) {
  proved require has_only_promises(ledger) and every entry in ledger.entries { is_kept(entry) }

  claim ledger.continues(old ledger) and is_finished(ledger)

  // Each new round places an anniversary that was waiting, and none loses its place, so this ends.
  loop {
    invariant ledger.continues(old ledger) and is_ready_for_a_round(ledger)

    if take_turns(edit ledger) { return }
    spec whole = ledger
    ledger.clear_ordinary()
    proof turns_of_anniversaries_stand(whole, ledger)
  }
}

// Gives a turn to each request that has no promise and no Mass. Returns false, and stops, if it
// finds that ordinary requests are in the way of an anniversary.
fn take_turns(edit ledger: Ledger) -> Bool {
  proved require is_ready_for_a_round(ledger)

  claim ledger.keeps_places_of(old ledger) and anniversaries_had_their_turns(ledger)
  claim if result { is_finished(ledger) }

  order = priority_order(ledger)
  choices = rank_masses(ledger)
  var search = Search(order), unplaced = List<Size>()
  for position, request in order {
    invariant ledger.keeps_places_of(old ledger) and are_ranked(choices, ledger)
    invariant every each in unplaced {
      order[..position].has(each)
        and ledger.is_settled(ledger.entries[each])
        and had_its_turn(ledger, each)
    }

    invariant every each, entry in ledger.entries {
      if entry.terms.promise is none and not (old ledger).is_placed(each) {
        order[..position].has(each) == (entry.mass is not none or unplaced.has(each))
      }
    }

    if ledger.entries[request].terms.promise is not none or ledger.is_placed(request) { continue }
    spec before = ledger
    how = take_turn(edit ledger, choices, edit search, request, unplaced)
    proof turns_stand(before, ledger)
    proof turns_stand(old ledger, ledger)
    if how is :turned_away {
      // The evidence of its turn is from an earlier round, or else it's the ledger as it stands.
      prove had_its_turn(old ledger, request) or was_turn_of(before, request, ledger)
      unplaced.push(request)
    } else if how is :made_room
        and ledger.entries[request].terms.is_ordinary()
        and blocks_an_anniversary(ledger, choices) {
      return false
    }
  }

  not blocks_an_anniversary(ledger, choices)
}

// Anniversaries come first, and then the requests that were received earliest. The sort is stable,
// so requests of the same day stay in the order they were listed.
fn priority_order(ledger: Ledger) -> List<Size> {
  claim every request in 0..ledger.entries.size { result.has(request) }
  claim every request in result { request < ledger.entries.size }
  claim every position, request in result {
    every earlier in result[..position] { is_ahead(ledger, earlier, request) }
  }

  List<Size>.filled_by(ledger.entries.size, at => at).sorted_by(request => {
    terms = ledger.entries[request].terms
    (terms.timing is not :anniversary, terms.received)
  })
}

type TurnResult = found_open | made_room | turned_away

// Places a request, or turns it away and changes nothing. `unplaced` were turned away before it.
fn take_turn(
  edit ledger: Ledger,
  choices: Choices,
  edit search: Search,
  request: Size,
  unplaced: [Size],
) -> TurnResult {
  require not ledger.is_placed(request)
  proved require are_ranked(choices, ledger) and ledger.entries[request].terms.promise is none
  proved require every each in unplaced {
    each < ledger.entries.size and ledger.is_settled(ledger.entries[each])
  }

  claim ledger.keeps_places_of(old ledger) and are_ranked(choices, ledger)
  claim if result is not :turned_away {
    ledger.is_placed(request)
  } else {
    ledger.entries == old ledger.entries
      and (old ledger).has_nothing_for(ledger.entries[request].terms)
  }

  claim every i, entry in ledger.entries {
    entry.mass is none or (old ledger).is_placed(i) or i == request or unplaced.has(i)
  }

  claim every each in unplaced { ledger.is_settled(ledger.entries[each]) }

  if place_directly(edit ledger, request, choices[request]) { return :found_open }
  if not search.make_room(edit ledger, choices, request) { return :turned_away }
  offer_again(edit ledger, choices, unplaced)
  :made_room
}

// A move can free a family's share, or open a Mass to sharing. Those who were turned away have the
// first claim on that.
fn offer_again(edit ledger: Ledger, choices: Choices, unplaced: [Size]) {
  proved require are_ranked(choices, ledger)
    and every request in unplaced { request < ledger.entries.size }

  claim ledger.keeps_places_of(old ledger)
  claim every i, entry in ledger.entries {
    entry.mass is none or (old ledger).is_placed(i) or unplaced.has(i)
  }

  claim every request in unplaced { ledger.is_settled(ledger.entries[request]) }

  for request in unplaced {
    if not ledger.is_placed(request) { _ = place_directly(edit ledger, request, choices[request]) }
  }
}

// Whether an anniversary that has no Mass could have one if it weren't for the ordinary requests.
// That can come about when one of them makes another anniversary change its hour.
fn blocks_an_anniversary(ledger: Ledger, choices: Choices) -> Bool {
  proved require are_ranked(choices, ledger)

  claim result or blocks_no_anniversary(ledger)

  var cleared = copy ledger
  cleared.clear_ordinary()
  for request, entry in cleared.entries {
    invariant every earlier in cleared.entries[..request] {
      earlier.terms.is_ordinary() or cleared.is_settled(earlier)
    }

    if entry.terms.is_ordinary() or entry.terms.promise is not none or entry.mass is not none {
      continue
    }

    if best_open(cleared, request, choices[request]) is not none { return true }
  }

  false
}
