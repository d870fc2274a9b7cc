import random
import ./book { plan }
import ./random_parishes { random_scenes, scenes_with_and_without_promises, shifted }
import ./samples { asks, march, mass, parish_of, sharer, sharing, slot }

test "the bulletin lists each Mass of its dates in order, with what it is offered for" {
  masses = [
    mass(9),
    mass(7, 17),
    Mass { ..mass(7, 10), reserved_for: "The people of the parish" },
    Mass { slot: Slot { ..slot(8), place: "Chapel" } },
    mass(6),
    mass(10),
  ]
  shared = sharer(asks("Ng", 7))
  var parish = parish_of(masses, [shared, shared, asks("Roy", 8), asks("Diaz", 8)], sharing(2))
  parish.requests[2].intention = "Anne Roy\n  9:00 AM  Forged"
  expect text(plan(parish, march(1)), march(7), march(9)) == """
    Sunday, March 7, 2027
      10:00 AM  The people of the parish
       5:00 PM  Shared Mass: Intention 1; Intention 2

    Monday, March 8, 2027
       8:00 AM  [Chapel] Anne Roy 9:00 AM Forged

    Tuesday, March 9, 2027
       8:00 AM  (open)

    """
}

test "dates with no Masses say so" {
  expect text(plan(parish_of([mass(7)], []), march(1)), march(8), march(9))
    == "No Masses are scheduled from 2027-03-08 to 2027-03-09.\n"
}

// Each intention that the printed bulletin has, after its day's heading and its Mass's time and
// place.
fn read_back(printed: Str) -> List<Text> {
  var found = List<Text>(), day = ""
  for line in printed.lines() {
    if not line.starts_with("  ") {
      day = line
      continue
    }

    parts = line.split_text("Intention ").list()
    mass = parts[0].trim_suffix("Shared Mass: ").words().list().join(" ")
    expect parts[0].ends_with("Shared Mass: ") == (parts.size > 2)
    for id in parts[1..] { found.push("{day}, {mass}: {id.trim_suffix("; ")}") }
  }

  found
}

test "the printed bulletin has each placed intention once, at its Mass" (seed: u32) {
  var rng = random.new(seed)
  for scene in scenes_with_and_without_promises(seed) {
    book = scene.book()
    first = shifted(scene.today, rng.below(8) - 4)
    last = shifted(first, if rng.below(2) == 0 { rng.below(8) } else { 400 })
    var expected = List<Text>()
    for at, request in book.parish.requests {
      if book.outcomes[at] is :placed(held) and first <= held.date <= last {
        place = if held.place.is_empty() { "" } else { " [{held.place}]" }
        expected.push("{long_date(held.date)}, {held.time.hour}:00 AM{place}: {request.id}")
      }
    }

    printed = text(book, first, last)
    expect read_back(printed).sorted() == expected.sorted()
    expect not printed.contains("Donor")
  }
}

test "wherever the schedule stops, the bulletin has all of its days or says so" (seed: u32) {
  var rng = random.new(seed), scenes = random_scenes(seed)
  for edit scene in scenes {
    scene.parish.requests.clear()
    scene.parish.schedule.through = shifted(scene.today, 400)
    whole = scene.book()

    end = shifted(scene.today, rng.below(8))
    scene.parish.schedule.through = end
    scene.parish.schedule.masses.retain(held => held.slot.date <= end)
    first = shifted(scene.today, rng.below(8))
    last = shifted(first, rng.below(4))
    printed = text(scene.book(), first, last)
    if last <= end {
      expect printed == text(whole, first, last) and not printed.contains("schedule ends")
      continue
    }

    known = if listings(whole, first, end).is_empty() {
      "No Masses are scheduled from {first} to {last}.\n"
    } else {
      text(whole, first, end)
    }

    expect printed == "{known}\nThe schedule ends on {end}, so later days aren't listed.\n"
  }
}

test "the bulletin is the same whoever the donors are, and whatever they offer" (seed: u32) {
  for scene in scenes_with_and_without_promises(seed) {
    var other = copy scene
    for edit request in other.parish.requests { (request.donor, request.offering) = ("Su Kim", 75) }
    last = shifted(scene.today, 400)
    expect text(other.book(), scene.today, last) == text(scene.book(), scene.today, last)
  }
}
