// Small, crowded parishes at random. Each has a few weeks of Masses, which often cross the end of a
// month, a quarter or a year.
import random { Rng }
import time { Date }
import ./book { Book, Parish, Problem, plan }
import ./calendar { Mass, Slot, Weekday }
import ./policy { FamilyLimit, Period, Policy, Sharing }
import ./request { Family, Offering, Request, Terms, Timing, Weeks }
import ./samples { asks, date, march, mass, oclock, parish_of, pick, popular, sharing }
import ./series { Repeats, Series }

pub data Scene { parish: Parish, today: Date }

pub fn Scene.book(self) -> Book { plan(@parish, @today) }

// The id of the request whose promise the book is refused over, if it is refused.
pub fn Scene.broken_promise(self) -> Text? {
  _ = @book() catch Problem.broken_promise(id, _) { return id }
  none
}

pub fn shifted(from: Date, days: Int) -> Date {
  from.plus_days(days) else panic("the tests' dates are far from the calendar's ends")
}

// The first day of each week that has Masses, in order.
fn random_weeks(edit rng: Rng) -> List<Date> {
  first =
    date(pick(edit rng, ["2027-03-04", "2027-03-29", "2027-04-27", "2027-12-29", "2028-02-26"]))
  if rng.below(2) == 0 { return [first] }
  [first, shifted(first, pick(edit rng, [7, 30, 91, 365]))]
}

fn random_masses(edit rng: Rng, weeks: [Date]) -> List<Mass> {
  places: List<Text> = if rng.below(3) == 0 { ["", "Chapel"] } else { [""] }
  var masses = List<Mass>()
  for day in weeks.flat_map(first => first.through(shifted(first, 6))) {
    for hour in 8..=9 {
      for place in places {
        if rng.below(3 * places.size) >= 2 { continue }
        masses.push(Mass {
          slot: Slot { date: day, time: oclock(hour), place },
          is_popular: rng.below(2) == 0,
          reserved_for: if rng.below(10) == 0 { "The parish" } else { none },
        })
      }
    }
  }

  rng.shuffle(edit masses)
  masses
}

pub fn random_policy(edit rng: Rng) -> Policy {
  var family_limit = FamilyLimit { popular_masses: rng.below(3), per: pick(edit rng, Period.all) }
  for family in 0..3 {
    if rng.below(4) == 0 {
      family_limit.exceptions[Family("family {family}")] = rng.below(4)
    }
  }

  if rng.below(4) == 0 { return Policy { family_limit } }
  var days = List<Weekday>(), is_daily = rng.below(2) == 0
  for day in Weekday.all {
    if is_daily or rng.below(2) == 0 { days.push(day) }
  }

  Policy { family_limit, sharing: Sharing { max_intentions: 1 + rng.below(3), days } }
}

fn random_terms(edit rng: Rng, weeks: [Date]) -> Terms {
  timings: List<Timing> = [:anniversary, :fixed, :flexible(1), :flexible(1), :flexible(3)]
  Terms {
    family: Family("family {rng.below(3)}"),
    received: shifted(weeks[0], rng.below(3) - 10),
    date: shifted(pick(edit rng, weeks), 1 + rng.below(5)),
    time: if rng.below(3) == 0 { oclock(8 + rng.below(2)) } else { none },
    timing: if rng.below(12) == 0 { :flexible(rng.below(400)) } else { pick(edit rng, timings) },
    may_share: rng.below(2) == 0,
    may_forward: rng.below(2) == 0,
  }
}

// In some, the first days have passed, or the schedule stops short of the last requests.
fn random_scene(edit rng: Rng) -> Scene {
  weeks = random_weeks(edit rng)
  through = shifted(weeks[weeks.size - 1], pick(edit rng, [4, 6, 30, 30]))
  masses = random_masses(edit rng, weeks).filter(mass => mass.slot.date <= through)
  var requests = List<Terms>()
  for _ in 0..rng.below(16 * weeks.size) { requests.push(random_terms(edit rng, weeks)) }
  var parish = parish_of(masses, requests, random_policy(edit rng))
  parish.schedule.through = through
  Scene { parish, today: shifted(weeks[0], pick(edit rng, [-1, -1, -1, 2])) }
}

// Four weeks in a row, with Masses on just three days of each. Most requests move by whole weeks.
fn weeks_scene(edit rng: Rng) -> Scene {
  first = random_weeks(edit rng)[0]
  weeks = [0, 7, 14, 21].map(days => shifted(first, days))
  through = shifted(first, pick(edit rng, [22, 30, 60]))
  masses = random_masses(edit rng, weeks)
    .filter(mass => mass.slot.date <= through and time.days_between(first, mass.slot.date) % 7 < 3)
  var requests = List<Terms>()
  for _ in 0..rng.below(24) {
    var terms = random_terms(edit rng, weeks)
    terms.date = shifted(pick(edit rng, weeks), pick(edit rng, [0, 1, 1, 1, 2]))
    if rng.below(3) > 0 {
      terms.timing = :whole_weeks(Weeks(pick(edit rng, [1, 1, 1, 2, 3, 52])))
    }

    requests.push(terms)
  }

  var parish = parish_of(masses, requests, random_policy(edit rng))
  parish.schedule.through = through
  Scene { parish, today: shifted(first, pick(edit rng, [-1, -1, 1, 8, 15])) }
}

// Several for each seed, since the cases that matter most are rare, and then one of whole weeks.
pub fn random_scenes(seed: u32, count: Size = 5) -> List<Scene> {
  var rng = random.new(seed), scenes = List<Scene>()
  for _ in 0..count { scenes.push(random_scene(edit rng)) }
  scenes.push(weeks_scene(edit rng))
  scenes
}

// A few days that are crowded with anniversaries, which can often change their hour or share a
// Mass. The first day has a Mass that isn't popular, so moving there can free a family's share.
fn feast_scene(edit rng: Rng) -> Scene {
  masses = [mass(7, 8), popular(7, 9), popular(8, 8), popular(9, 8)]
  var requests = List<Terms>()
  anniversaries = 3 + rng.below(4)
  for at in 0..anniversaries + 2 + rng.below(4) {
    timing: Timing = if at < anniversaries {
      :anniversary
    } else {
      pick(edit rng, [Timing.fixed, :fixed, :flexible(1)])
    }

    requests.push(Terms {
      ..asks("family {rng.below(3)}", pick(edit rng, [7, 7, 7, 8, 9]), timing),
      time: if rng.below(8) == 0 { oclock(8 + rng.below(2)) } else { none },
      may_share: rng.below(6) < if timing is :anniversary { 5 } else { 1 },
      may_forward: rng.below(2) == 0,
    })
  }

  Scene { parish: parish_of(masses, requests, sharing(3 + rng.below(3))), today: march(3) }
}

pub fn feast_scenes(seed: u32, count: Size = 20) -> List<Scene> {
  var rng = random.new(seed), scenes = List<Scene>()
  for _ in 0..count { scenes.push(feast_scene(edit rng)) }
  scenes
}

// The same parish some days on. Some of its requests came in first, and most of those were
// recorded.
fn Scene.with_history(self, edit rng: Rng) -> Scene {
  var later = Scene { parish: @parish, today: shifted(@today, rng.below(4)) }
  var first = copy self
  first.parish.requests.truncate(rng.below(@parish.requests.size + 1))
  book = first.book()
  for at in 0..book.outcomes.size {
    if rng.below(5) > 0 {
      later.parish.requests[at].terms.promise = book.promise_for(at)
    }
  }

  rng.shuffle(edit later.parish.requests)
  later
}

// The same parish once all was recorded and some of its Masses have been celebrated. The pastor has
// a new policy, and has changed his mind about which Masses are popular.
pub fn Scene.with_new_policy(self, edit rng: Rng) -> Scene {
  book = @book()
  var later = Scene { parish: @parish, today: shifted(@today, 2 + rng.below(6)) }
  for at, edit request in later.parish.requests { request.terms.promise = book.promise_for(at) }
  later.parish.policy = random_policy(edit rng)
  for edit mass in later.parish.schedule.masses {
    if rng.below(4) == 0 { mass.is_popular = not mass.is_popular }
  }

  rng.shuffle(edit later.parish.requests)
  later
}

// The office releases each promise that it is told can't be kept.
fn Scene.mended(take self) -> Scene {
  var scene = self
  while scene.broken_promise() is some(id) {
    edit request = scene.parish.requests.first_where(each => each.id == id)
      else panic("a refusal names a request")
    request.terms.promise = none
  }

  scene
}

// Parishes that have recorded nothing yet, the same ones once they have, and a few whose policy has
// changed since.
pub fn scenes_with_and_without_promises(seed: u32) -> List<Scene> {
  var scenes = random_scenes(seed), rng = random.new(Int(seed) + 1)
  for scene in copy scenes { scenes.push(scene.with_history(edit rng)) }
  for scene in copy scenes[..2] { scenes.push(scene.with_new_policy(edit rng).mended()) }
  scenes
}

// One row of a request list.
pub data Row { asked: Request, series: Series? }

// The scene's requests, of which about half become a series.
pub fn Scene.random_rows(self, edit rng: Rng) -> List<Row> {
  var rows = List<Row>()
  for request in @parish.requests {
    var row = Row { asked: request, series: none }
    row.asked.offering = Offering.units(rng.below(5000))
    repeats = pick(edit rng, Repeats.all)
    if rng.below(2) == 0 {
      row.series = Series { repeats, masses: 2 + rng.below(4) }
      if request.terms.timing is :flexible(days) and days > 3 {
        row.asked.terms.timing = :flexible(repeats.max_move_days)
      } else if request.terms.timing is :whole_weeks(weeks) {
        allowed = Weeks.of(min(weeks, repeats.max_move_days / 7))
        row.asked.terms.timing = if allowed is some(most) { :whole_weeks(most) } else { :fixed }
      }
    }

    rows.push(row)
  }

  rows
}

pub fn Scene.with_rows(self, rows: [Row]) -> Scene {
  requests = rows.flat_map(row => row.requests())
  Scene { parish: Parish { ..@parish, requests }, today: @today }
}

fn Row.requests(self) -> List<Request> {
  if @series is some(series) { series.requests_for(@asked) } else { [@asked] }
}

// The requests.csv of a random parish. Its columns aren't in README's order.
pub fn requests_csv(requests: [Request]) -> Text {
  var text = "offering,may_forward,may_share,may_move_weeks,may_move_days,anniversary,time,date,intention,donor,family,received,id\n"
  for request in requests {
    terms = request.terms
    days = if terms.timing is :flexible(days) { "{days}" } else { "" }
    weeks = if terms.timing is :whole_weeks(weeks) { "{weeks}" } else { "" }
    time = terms.time.map(at => "{at}") else ""
    text.add("{request.offering},{terms.may_forward},{terms.may_share},{weeks},{days},")
    text.add("{terms.timing is :anniversary},{time},{terms.date},{request.intention},")
    text.add("{request.donor},Family {terms.family.number()},{terms.received},{request.id}\n")
  }

  text
}

fn Family.number(self) -> Int {
  [0, 1, 2].first_where(number => Family("family {number}") == self) else panic("there are three")
}
