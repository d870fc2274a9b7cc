// Makes room for a request that finds no Mass open, by moving others within their own wishes.
import ./ledger { Entry, Ledger, traded }
import ./ranking { Choices, place_directly }

// What the search for room keeps about the requests.
pub type Search {
  positions: List<Size>,  // Where each request stands in the order of priority, from 0.
  // The requests that have been asked to step aside, or tried in a chain, since anyone last moved.
  // Skipping them keeps a full calendar from being searched again for each one that doesn't fit.
  asked: Set<Question> = Set(),
  tried: Set<Size> = Set(),
}

// A request that gives a popular Mass to another family gets that part of its share back, so it may
// be able to step aside for them when it couldn't for its own.
data Question { rival: Size, is_for_own_family: Bool }

fn question(ledger: Ledger, rival: Size, request: Size) -> Question {
  Question {
    rival,
    is_for_own_family: ledger.entries[rival].terms.family == ledger.entries[request].terms.family,
  }
}

// `order` has every request, by priority.
pub fn Search.new(order: [Size]) -> Search {
  var positions = List<Size>.filled(order.size, 0)
  for position, request in order { positions[request] = position }
  Search { positions }
}

// Places a request by moving others within their own wishes, or returns false and moves nobody.
pub fn Search.make_room(edit self, edit ledger: Ledger, choices: Choices, request: Size) -> Bool {
  require not ledger.is_placed(request)

  claim ledger.adds(request, result, old ledger)
  claim result or ledger.entries == old ledger.entries

  if not @move_one(edit ledger, choices, request)
      and not @move_several(edit ledger, choices, request) {
    return false
  }

  @asked.clear()
  @tried.clear()
  true
}

// Gives a request the Mass of another that can move to an open one, or returns false.
fn Search.move_one(edit self, edit ledger: Ledger, choices: Choices, request: Size) -> Bool {
  require not ledger.is_placed(request)

  claim ledger.adds(request, result, old ledger)
  claim result or ledger.entries == old ledger.entries

  rivals =
    @rivals(ledger, choices[request], each => not @asked.has(question(ledger, each, request)))
  for rival in rivals {
    invariant ledger.continues(old ledger) and ledger.entries == old ledger.entries

    if not ledger.hand_over(rival, request) { continue }
    if place_directly(edit ledger, rival, choices[rival]) { return true }
    repeat_hand_over(edit ledger, request, rival)
    _ = @asked.add(question(ledger, rival, request))
  }

  false
}

// Places a request at the head of a chain, in which each takes the Mass of the next and the last
// finds an open one, or returns false. The search is breadth first, so that it moves few people. It
// tries a request in just one chain, so under a family limit or sharing it can miss another.
fn Search.move_several(edit self, edit ledger: Ledger, choices: Choices, request: Size) -> Bool {
  require not ledger.is_placed(request)

  claim ledger.adds(request, result, old ledger)
  claim result or ledger.entries == old ledger.entries

  var chains = Deque<List<Size>>()
  chains.push_back([request])
  while chains.pop_front() is some(chain) {
    invariant ledger.continues(old ledger) and ledger.entries == old ledger.entries
    invariant every each in chains.items() { each.first() == request }

    follow(edit ledger, chain)
    last = chain[chain.size - 1]
    if place_directly(edit ledger, last, choices[last]) { return true }

    spec wound = ledger.entries
    for rival in @rivals(ledger, choices[last], each => not @tried.has(each)) {
      invariant ledger.continues(old ledger) and ledger.entries == wound

      if chain.has(rival) or not ledger.hand_over(rival, last) { continue }
      repeat_hand_over(edit ledger, last, rival)
      _ = @tried.add(rival)
      chains.push_back(chain + [rival])
    }

    retrace(edit ledger, chain)
  }

  false
}

// The requests that might give up one of these Masses. Those that came last are asked first.
fn Search.rivals(self, ledger: Ledger, wanted: [Size], is_new: fn(Size) -> Bool) -> List<Size> {
  var rivals = List<Size>()
  for mass in wanted {
    for rival in ledger.requests_at[mass] {
      if is_new(rival) { rivals.push(rival) }
    }
  }

  rivals.sorted_by(rival => -@positions[rival])
}

fn repeat_hand_over(edit ledger: Ledger, giver: Size, receiver: Size) {
  require ledger.is_placed(giver) and not ledger.is_placed(receiver)

  claim ledger.continues(old ledger)
  claim ledger.entries == traded(old ledger.entries, giver, receiver)

  if not ledger.hand_over(giver, receiver) { panic("the ledger was in this state before") }
}

// Gives each request of a chain the Mass of the next, which leaves the last without one.
fn follow(edit ledger: Ledger, chain: [Size]) {
  require not ledger.is_placed(chain[0])

  claim ledger.continues(old ledger)
  claim has_gap(ledger.entries, old ledger.entries, chain[0], chain[chain.size - 1])
  claim retraced(ledger.entries, chain, chain.size) == old ledger.entries

  for link in 1..chain.size {
    invariant ledger.continues(old ledger)
    invariant has_gap(ledger.entries, old ledger.entries, chain[0], chain[link - 1])
    invariant retraced(ledger.entries, chain, link) == old ledger.entries

    repeat_hand_over(edit ledger, chain[link], chain[link - 1])
  }
}

// Undoes `follow`.
fn retrace(edit ledger: Ledger, chain: [Size]) {
  claim ledger.continues(old ledger)
  claim ledger.entries == retraced(old ledger.entries, chain, chain.size)

  for link in reverse 1..chain.size { repeat_hand_over(edit ledger, chain[link - 1], chain[link]) }
}

// If `gap` found a Mass, those with one would be the newcomer and all who had one before.
spec fn has_gap(entries: [Entry], before: [Entry], newcomer: Int, gap: Int) -> Bool {
  entries.size == before.size and every i, entry in entries {
    (entry.mass is not none or i == gap) == (before[i].mass is not none or i == newcomer)
  }
}

// The entries once the first `count` requests of a chain have given back the Masses that they took.
spec fn retraced(entries: [Entry], chain: [Size], count: Int) -> [Entry] {
  decreases count

  if count <= 1 or count > chain.size { return entries }
  retraced(traded(entries, chain[count - 2], chain[count - 1]), chain, count - 1)
}
