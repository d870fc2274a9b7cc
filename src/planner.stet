// Chooses a Mass for each request. The ledger enforces the rules, and this decides who goes first
// and which of the allowed Masses is best.
import ./ledger { Entry, Ledger, traded }
import ./promises { has_only_promises, is_kept }
import ./ranking { Choices, are_ranked, best_open, place_directly, rank_masses }
import ./priority_lemmas {
  anniversaries_had_their_turns, blocks_no_anniversary, had_its_turn, is_ahead, is_finished,
  is_ready_for_a_round, settles_anniversaries, turns_of_anniversaries_stand, turns_stand,
  was_turn_of,
}

// Anniversaries come first, and then the requests that were received earliest. The sort is stable,
// so requests of the same day stay in the order they were listed.
fn priority_order(ledger: Ledger) -> List<Size> {
  claim every request in 0..ledger.entries.size { result.has(request) }
  claim every request in result { request < ledger.entries.size }
  claim every position, request in result {
    every earlier in result[..position] { is_ahead(ledger, earlier, request) }
  }

  List<Size>.filled_by(ledger.entries.size, at => at).sorted_by(request => {
    terms = ledger.entries[request].terms
    (terms.timing is not :anniversary, terms.received)
  })
}

// What the search for room keeps about the requests.
type Search {
  positions: List<Size>,  // Where each request stands in the order of priority, from 0.
  // The requests that have been asked to step aside, or tried in a chain, since anyone last moved.
  // Skipping them keeps a full calendar from being searched again for each one that doesn't fit.
  asked: Set<Question> = Set(),
  tried: Set<Size> = Set(),
}

// A request that gives a popular Mass to another family gets that part of its share back, so it may
// be able to step aside for them when it couldn't for its own.
data Question { rival: Size, is_for_own_family: Bool }

fn question(ledger: Ledger, rival: Size, request: Size) -> Question {
  Question {
    rival,
    is_for_own_family: ledger.entries[rival].terms.family == ledger.entries[request].terms.family,
  }
}

fn Search.new(order: [Size]) -> Search {
  var positions = List<Size>.filled(order.size, 0)
  for position, request in order { positions[request] = position }
  Search { positions }
}

// The requests that might give up one of these Masses. Those that came last are asked first.
fn Search.rivals(self, ledger: Ledger, wanted: [Size], is_new: fn(Size) -> Bool) -> List<Size> {
  var rivals = List<Size>()
  for mass in wanted {
    for rival in ledger.requests_at[mass] {
      if is_new(rival) { rivals.push(rival) }
    }
  }

  rivals.sorted_by(rival => -@positions[rival])
}

fn repeat_hand_over(edit ledger: Ledger, giver: Size, receiver: Size) {
  require ledger.is_placed(giver) and not ledger.is_placed(receiver)

  claim ledger.continues(old ledger)
  claim ledger.entries == traded(old ledger.entries, giver, receiver)

  if not ledger.hand_over(giver, receiver) { panic("the ledger was in this state before") }
}

// Gives each request of a chain the Mass of the next, which leaves the last without one.
fn follow(edit ledger: Ledger, chain: [Size]) {
  require not ledger.is_placed(chain[0])

  claim ledger.continues(old ledger)
  claim has_gap(ledger.entries, old ledger.entries, chain[0], chain[chain.size - 1])
  claim retraced(ledger.entries, chain, chain.size) == old ledger.entries

  for link in 1..chain.size {
    invariant ledger.continues(old ledger)
    invariant has_gap(ledger.entries, old ledger.entries, chain[0], chain[link - 1])
    invariant retraced(ledger.entries, chain, link) == old ledger.entries

    repeat_hand_over(edit ledger, chain[link], chain[link - 1])
  }
}

// Undoes `follow`.
fn retrace(edit ledger: Ledger, chain: [Size]) {
  claim ledger.continues(old ledger)
  claim ledger.entries == retraced(old ledger.entries, chain, chain.size)

  for link in reverse 1..chain.size { repeat_hand_over(edit ledger, chain[link - 1], chain[link]) }
}

// If `gap` found a Mass, those with one would be the newcomer and all who had one before.
spec fn has_gap(entries: [Entry], before: [Entry], newcomer: Int, gap: Int) -> Bool {
  entries.size == before.size and every i, entry in entries {
    (entry.mass is not none or i == gap) == (before[i].mass is not none or i == newcomer)
  }
}

// The entries once the first `count` requests of a chain have given back the Masses that they took.
spec fn retraced(entries: [Entry], chain: [Size], count: Int) -> [Entry] {
  decreases count

  if count <= 1 or count > chain.size { return entries }
  retraced(traded(entries, chain[count - 2], chain[count - 1]), chain, count - 1)
}

// Gives a request the Mass of another that can move to an open one, or returns false.
fn Search.move_one(edit self, edit ledger: Ledger, choices: Choices, request: Size) -> Bool {
  require not ledger.is_placed(request)

  claim ledger.adds(request, result, old ledger)
  claim result or ledger.entries == old ledger.entries

  rivals =
    @rivals(ledger, choices[request], each => not @asked.has(question(ledger, each, request)))
  for rival in rivals {
    invariant ledger.continues(old ledger) and ledger.entries == old ledger.entries

    if not ledger.hand_over(rival, request) { continue }
    if place_directly(edit ledger, rival, choices[rival]) { return true }
    repeat_hand_over(edit ledger, request, rival)
    _ = @asked.add(question(ledger, rival, request))
  }

  false
}

// Places a request at the head of a chain, in which each takes the Mass of the next and the last
// finds an open one, or returns false. The search is breadth first, so that it moves few people. It
// tries a request in just one chain, so under a family limit or sharing it can miss another.
fn Search.move_several(edit self, edit ledger: Ledger, choices: Choices, request: Size) -> Bool {
  require not ledger.is_placed(request)

  claim ledger.adds(request, result, old ledger)
  claim result or ledger.entries == old ledger.entries

  var chains = Deque<List<Size>>()
  chains.push_back([request])
  while chains.pop_front() is some(chain) {
    invariant ledger.continues(old ledger) and ledger.entries == old ledger.entries
    invariant every each in chains.items() { each.first() == request }

    follow(edit ledger, chain)
    last = chain[chain.size - 1]
    if place_directly(edit ledger, last, choices[last]) { return true }

    spec wound = ledger.entries
    for rival in @rivals(ledger, choices[last], each => not @tried.has(each)) {
      invariant ledger.continues(old ledger) and ledger.entries == wound

      if chain.has(rival) or not ledger.hand_over(rival, last) { continue }
      repeat_hand_over(edit ledger, last, rival)
      _ = @tried.add(rival)
      chains.push_back(chain + [rival])
    }

    retrace(edit ledger, chain)
  }

  false
}

// Places a request by moving others within their own wishes, or returns false and moves nobody.
fn Search.make_room(edit self, edit ledger: Ledger, choices: Choices, request: Size) -> Bool {
  require not ledger.is_placed(request)

  claim ledger.adds(request, result, old ledger)
  claim result or ledger.entries == old ledger.entries

  if not @move_one(edit ledger, choices, request)
      and not @move_several(edit ledger, choices, request) {
    return false
  }

  @asked.clear()
  @tried.clear()
  true
}

// Takes the requests that have no promise in turn. One that has a Mass may be moved for a later
// one, to another Mass that its donor accepts. If such a move leaves ordinary requests in the way
// of an anniversary, they all give up their Masses, and there's another round of turns.
pub fn place_all(edit ledger: Ledger) {
  proved require has_only_promises(ledger) and every entry in ledger.entries { is_kept(entry) }

  claim ledger.continues(old ledger) and is_finished(ledger)

  // Each new round places an anniversary that was waiting, and none loses its place, so this ends.
  loop {
    invariant ledger.continues(old ledger) and is_ready_for_a_round(ledger)

    if take_turns(edit ledger) { return }
    spec whole = ledger
    ledger.clear_ordinary()
    proof turns_of_anniversaries_stand(whole, ledger)
  }
}

// Gives a turn to each request that has no promise and no Mass. Returns false, and stops, if it
// finds that ordinary requests are in the way of an anniversary.
fn take_turns(edit ledger: Ledger) -> Bool {
  proved require is_ready_for_a_round(ledger)

  claim ledger.keeps_places_of(old ledger) and anniversaries_had_their_turns(ledger)
  claim if result { is_finished(ledger) }

  order = priority_order(ledger)
  choices = rank_masses(ledger)
  var search = Search(order), unplaced = List<Size>()
  for position, request in order {
    invariant ledger.keeps_places_of(old ledger) and are_ranked(choices, ledger)
    invariant every each in unplaced {
      order[..position].has(each)
        and ledger.is_settled(ledger.entries[each])
        and had_its_turn(ledger, each)
    }

    invariant every each, entry in ledger.entries {
      if entry.terms.promise is none and not (old ledger).is_placed(each) {
        order[..position].has(each) == (entry.mass is not none or unplaced.has(each))
      }
    }

    if ledger.entries[request].terms.promise is not none or ledger.is_placed(request) { continue }
    spec before = ledger
    how = take_turn(edit ledger, choices, edit search, request, unplaced)
    proof turns_stand(before, ledger)
    proof turns_stand(old ledger, ledger)
    if how is :turned_away {
      // The evidence of its turn is from an earlier round, or else it's the ledger as it stands.
      prove had_its_turn(old ledger, request) or was_turn_of(before, request, ledger)
      unplaced.push(request)
    } else if how is :made_room
        and ledger.entries[request].terms.is_ordinary()
        and blocks_an_anniversary(ledger, choices) {
      return false
    }
  }

  not blocks_an_anniversary(ledger, choices)
}

// Whether an anniversary that has no Mass could have one if it weren't for the ordinary requests.
// That can come about when one of them makes another anniversary change its hour.
fn blocks_an_anniversary(ledger: Ledger, choices: Choices) -> Bool {
  proved require are_ranked(choices, ledger)

  claim result or blocks_no_anniversary(ledger)

  var cleared = copy ledger
  cleared.clear_ordinary()
  for request, entry in cleared.entries {
    invariant every earlier in cleared.entries[..request] {
      earlier.terms.is_ordinary() or cleared.is_settled(earlier)
    }

    if entry.terms.is_ordinary() or entry.terms.promise is not none or entry.mass is not none {
      continue
    }

    if best_open(cleared, request, choices[request]) is not none { return true }
  }

  false
}

type TurnResult = found_open | made_room | turned_away

// Places a request, or turns it away and changes nothing. `unplaced` were turned away before it.
fn take_turn(
  edit ledger: Ledger,
  choices: Choices,
  edit search: Search,
  request: Size,
  unplaced: [Size],
) -> TurnResult {
  require not ledger.is_placed(request)
  proved require are_ranked(choices, ledger) and ledger.entries[request].terms.promise is none
  proved require every each in unplaced {
    each < ledger.entries.size and ledger.is_settled(ledger.entries[each])
  }

  claim ledger.keeps_places_of(old ledger) and are_ranked(choices, ledger)
  claim if result is not :turned_away {
    ledger.is_placed(request)
  } else {
    ledger.entries == old ledger.entries
      and (old ledger).has_nothing_for(ledger.entries[request].terms)
  }

  claim every i, entry in ledger.entries {
    entry.mass is none or (old ledger).is_placed(i) or i == request or unplaced.has(i)
  }

  claim every each in unplaced { ledger.is_settled(ledger.entries[each]) }

  if place_directly(edit ledger, request, choices[request]) { return :found_open }
  if not search.make_room(edit ledger, choices, request) { return :turned_away }
  offer_again(edit ledger, choices, unplaced)
  :made_room
}

// A move can free a family's share, or open a Mass to sharing. Those who were turned away have the
// first claim on that.
fn offer_again(edit ledger: Ledger, choices: Choices, unplaced: [Size]) {
  proved require are_ranked(choices, ledger)
    and every request in unplaced { request < ledger.entries.size }

  claim ledger.keeps_places_of(old ledger)
  claim every i, entry in ledger.entries {
    entry.mass is none or (old ledger).is_placed(i) or unplaced.has(i)
  }

  claim every request in unplaced { ledger.is_settled(ledger.entries[request]) }

  for request in unplaced {
    if not ledger.is_placed(request) { _ = place_directly(edit ledger, request, choices[request]) }
  }
}
