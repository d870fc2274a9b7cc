// Plans random parishes, and compares who gets which Mass with the plain model.
import random
import time
import ./book { Book, Parish, plan }
import ./calendar { Mass }
import ./model {
  best_slot, one_could_step_aside, open_masses, outcome_without_mass, queue_of, seats_of, suits,
}
import ./policy { FamilyLimit, Policy }
import ./random_parishes { Scene, feast_scenes, random_scenes, scenes_with_and_without_promises }
import ./request { Offering, Terms }

// The books for none of the queue, its first request, its first two, and so on.
fn Scene.growing_books(self) -> List<Book> {
  queue = queue_of(@parish.requests)
  List<Book>.filled_by(
    queue.size + 1,
    size => plan(Parish { ..@parish, requests: copy queue[..size] }, @today),
  )
}

fn placed_ids(book: Book) -> List<Text> {
  var ids = List<Text>()
  for i, request in book.parish.requests {
    if book.outcomes[i] is :placed(_) { ids.push(request.id) }
  }

  ids
}

// Whether the request that `after` adds let in an anniversary that was waiting. Ordinary requests
// may then have given way to it.
fn lets_an_anniversary_in(before: Book, after: Book) -> Bool {
  for i, request in before.parish.requests {
    is_new = before.outcomes[i] is not :placed(_) and after.outcomes[i] is :placed(_)
    if is_new and request.terms.timing is :anniversary { return true }
  }

  false
}

test "nobody goes without while a Mass could take them, and each is told why" (seed: u32) {
  for scene in scenes_with_and_without_promises(seed) {
    book = scene.book()
    for i, request in book.parish.requests {
      if book.outcomes[i] is :placed(_) or request.terms.promise is not none { continue }
      expect open_masses(book, seats_of(book), request.terms).is_empty()
      expect book.outcomes[i] == outcome_without_mass(book, request.terms)
    }
  }
}

test "a request for whole weeks is on its day of the week, and within its weeks" (seed: u32) {
  for scene in scenes_with_and_without_promises(seed) {
    for seat in seats_of(scene.book()) {
      :whole_weeks(weeks) = seat.terms.timing else continue
      expect seat.mass.slot.date.weekday() == seat.terms.date.weekday()
      expect time.days_between(seat.terms.date, seat.mass.slot.date).abs() / 7 <= weeks
    }
  }
}

test "no ordinary request is in the way of an anniversary that goes without" (seed: u32) {
  for scene in scenes_with_and_without_promises(seed) + feast_scenes(seed) {
    book = scene.book()
    ahead = seats_of(book)
      .filter(seat => seat.terms.promise is not none or seat.terms.timing is :anniversary)
    for i, request in book.parish.requests {
      if book.outcomes[i] is :placed(_) or request.terms.promise is not none { continue }
      expect request.terms.timing is not :anniversary
        or open_masses(book, ahead, request.terms).is_empty()
    }
  }
}

test "nobody goes without because of a request with lower priority" (seed: u32) {
  for scene in scenes_with_and_without_promises(seed) + feast_scenes(seed) {
    books = scene.growing_books()
    expect placed_ids(books[books.size - 1]).sorted() == placed_ids(scene.book()).sorted()
    for turn in 1..books.size {
      (before, after) = (books[turn - 1], books[turn])
      for i, request in before.parish.requests {
        if before.outcomes[i] is not :placed(_) or after.outcomes[i] is :placed(_) { continue }
        expect request.terms.promise is none and request.terms.timing is not :anniversary
        expect lets_an_anniversary_in(before, after)
      }
    }
  }
}

test "a request gets the best Mass that is open at its turn, and others move only if it needs that" (
  seed: u32,
) {
  for scene in scenes_with_and_without_promises(seed) + feast_scenes(seed, 5) {
    books = scene.growing_books()
    for turn, request in queue_of(scene.parish.requests) {
      if request.terms.promise is not none { continue }
      (before, after) = (books[turn], books[turn + 1])
      if best_slot(before, seats_of(before), request.terms) is some(slot) {
        expect after.outcomes[turn] == :placed(slot)
        expect seats_of(before) == seats_of(after)[..seats_of(after).size - 1]
      } else if after.outcomes[turn] is not :placed(_) {
        expect after.outcomes[..turn] == before.outcomes or lets_an_anniversary_in(before, after)
      }
    }
  }
}

test "nobody is turned away if one request could step aside for them" (seed: u32) {
  for scene in scenes_with_and_without_promises(seed) + feast_scenes(seed, 5) {
    books = scene.growing_books()
    for turn, request in queue_of(scene.parish.requests) {
      if books[turn + 1].outcomes[turn] is :placed(_) or request.terms.promise is not none {
        continue
      }

      expect not one_could_step_aside(books[turn], request.terms)
        or lets_an_anniversary_in(books[turn], books[turn + 1])
    }
  }
}

// Whether these requests can each have a Mass of their own, by trying every way.
fn all_fit(book: Book, requests: [Terms], masses: [Mass]) -> Bool {
  first = requests.first() else return true
  masses.any(
    mass => mass.reserved_for is none
      and suits(book, first, mass)
      and all_fit(book, requests[1..], masses.filter(each => each != mass))
  )
}

test "with no sharing or family limit, a request is placed whenever any arrangement has room" (
  seed: u32,
) {
  var scenes = random_scenes(seed)
  for edit scene in scenes {
    scene.parish.policy = Policy { family_limit: FamilyLimit { popular_masses: 99, per: :year } }
    scene.parish.requests.truncate(9)
    book = scene.book()
    var admitted = List<Terms>(), expected = List<Text>()
    for request in queue_of(scene.parish.requests) {
      // Those with the fewest choices are tried first, which keeps the search short.
      group = ([request.terms] + admitted).sorted_by(terms => open_masses(book, [], terms).size)
      if all_fit(book, group, scene.parish.schedule.masses) {
        admitted.push(request.terms)
        expected.push(request.id)
      }
    }

    expect placed_ids(book).sorted() == expected.sorted()
  }
}

test "offerings change nothing" (seed: u32) {
  var rng = random.new(seed)
  var scenes = scenes_with_and_without_promises(seed)
  for edit scene in scenes {
    before = scene.book().outcomes
    for edit request in scene.parish.requests {
      request.offering = Offering.units(rng.below(1_000_000))
    }

    expect scene.book().outcomes == before
  }
}

test "the order of the schedule's Masses changes nothing" (seed: u32) {
  var scenes = scenes_with_and_without_promises(seed)
  for edit scene in scenes {
    before = scene.book().outcomes
    scene.parish.schedule.masses.reverse()
    expect scene.book().outcomes == before
  }
}

test "a book that is planned again with its promises is the same" (seed: u32) {
  var scenes = scenes_with_and_without_promises(seed)
  for edit scene in scenes {
    first = scene.book()
    for i, edit request in scene.parish.requests { request.terms.promise = first.promise_for(i) }
    expect scene.book().outcomes == first.outcomes
  }
}
