// Follows an office through a season. Requests keep arriving, days pass, the policy changes, and it
// records its decisions from time to time.
import random
import ./book { Book }
import ./model { keeps_the_policy, open_masses, outcome_without_mass, seats_of }
import ./outcome { Outcome }
import ./promises_file { Record }
import ./random_parishes { Scene, random_policy, random_scenes, shifted }
import ./reports

// What the donors have been told, and what has been sent away, by request id.
data History { told: Map<Text, Outcome> = Map(), sent: Set<Text> = Set() }

fn with_promises(take scene: Scene, saved: [u8]) -> Scene {
  promises_file.read(saved).attach_to(edit scene.parish.requests)
  scene
}

fn plan_with(scene: Scene, saved: [u8]) -> Book { with_promises(scene, saved).book() }

fn History.release(edit self, edit saved: List<u8>, id: Text) {
  var record = promises_file.read(saved)
  expect record.release(id)
  saved = record.to_bytes()
  _ = @told.swap_remove(id)
  _ = @sent.swap_remove(id)
}

fn History.check(self, book: Book) {
  expect keeps_the_policy(book)
  for at, request in book.parish.requests {
    outcome = book.outcomes[at]
    if @told.get(request.id) is some(told) {
      expect outcome == told
    } else if outcome is :placed(slot) {
      expect slot.date > book.today
    } else {
      expect open_masses(book, seats_of(book), request.terms).is_empty()
      expect outcome == outcome_without_mass(book, request.terms)
    }
  }
}

// The office tells the donors, and sends away what the forwarding list has as of today.
fn History.announce(edit self, book: Book) {
  for request in reports.forwarded(book, since: book.today) { expect @sent.add(request.id) }
  for at, request in book.parish.requests {
    expect @sent.has(request.id) == (book.outcomes[at] is :forwarded)
    if book.outcomes[at] is not :waiting(_) { @told[request.id] = book.outcomes[at] }
  }
}

test "all season, each donor keeps what they were told, and nothing is sent twice" (seed: u32) {
  var rng = random.new(Int(seed) + 1)
  for whole in random_scenes(seed) {
    var scene = copy whole, history = History {}, saved = Record {}.to_bytes()
    var arriving = replace(edit scene.parish.requests, [])
    scene.today = shifted(whole.today, -5)
    for _day in 0..10 {
      // A new row may be put anywhere in the file.
      for _ in 0..rng.below(6) {
        request = arriving.pop() else break
        scene.parish.requests.insert(rng.below(scene.parish.requests.size + 1), request)
      }

      // The schedule starts out short, and is extended when its end is near.
      through = min(shifted(scene.today, 9), whole.parish.schedule.through)
      scene.parish.schedule.through = through
      scene.parish.schedule.masses =
        whole.parish.schedule.masses.filter(mass => mass.slot.date <= through)

      if rng.below(4) == 0 and rng.choice(history.told.keys()) is some(id) {
        history.release(edit saved, id)
      }

      // A new policy may cost a donor a Mass that is still to come, but never a celebrated one.
      if rng.below(8) == 0 {
        scene.parish.policy = random_policy(edit rng)
        while with_promises(scene, saved).broken_promise() is some(id) {
          expect history.told.get(id) is some(:placed(slot)) and slot.date > scene.today
          history.release(edit saved, id)
        }
      }

      book = plan_with(scene, saved)
      history.check(book)
      if rng.below(3) > 0 {
        saved = Record.of(book).to_bytes()
        history.announce(plan_with(scene, saved))
        expect plan_with(scene, saved).outcomes == book.outcomes
      }

      scene.today = shifted(scene.today, if rng.below(10) == 0 { 25 } else { 1 })
    }
  }
}
