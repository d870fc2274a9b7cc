import random { Rng }
import unicode
import ./random_parishes { shifted }
import ./samples { march, mass, oclock, pick, popular, slot }

const one_a_month = `{"family_limit": {"popular_masses": 1, "per": "month"}}`

// The schedule is the week from Monday, March 1.
fn file_with(pattern: Str, policy: Str = one_a_month) -> Text {
  `{"schedule": {"from": "2027-03-01", "through": "2027-03-07", `
    + pattern
    + `}, "policy": `
    + policy
    + "}"
}

const week = """
  "weekly": [
    \{"days": ["monday", "wednesday"], "time": "08:00"},
    \{"days": ["sunday"], "time": "08:00", "reserved_for": "The parish"},
    \{"days": ["sunday"], "time": "10:00", "popular": true}
  ]
  """

fn masses_with(changes: Str) -> List<Mass> { read(file_with("{week}, {changes}")).schedule.masses }

test "the weekly pattern fills the schedule's dates" {
  masses = [mass(1), mass(3), Mass { ..mass(7), reserved_for: "The parish" }, popular(7)]
  expect read(file_with(week)).schedule == Schedule { through: march(7), masses }
}

test "a weekly Mass can have dates and a place of its own" {
  pattern = `"weekly": [{"days": ["monday", "tuesday", "friday", "sunday"], "time": "08:00", `
    + `"place": "Chapel", "from": "2027-03-02", "through": "2027-03-05"}]`
  expect read(file_with(pattern)).schedule.masses.map(mass => mass.slot)
    == [Slot { ..slot(2), place: "Chapel" }, Slot { ..slot(5), place: "Chapel" }]
}

test "a cancellation removes one Mass or a whole day" {
  expect masses_with(`"canceled": [{"date": "2027-03-07", "time": "08:00"}]`)
    == [mass(1), mass(3), popular(7)]
  expect masses_with(`"canceled": [{"date": "2027-03-07"}]`) == [mass(1), mass(3)]
}

test "a special Mass is added, or replaces a weekly one" {
  changes =
    `"canceled": [{"date": "2027-03-07"}], "special": [{"date": "2027-03-07", "time": "09:00"}, `
      + `{"date": "2027-03-03", "time": "08:00", "popular": true}]`
  expect masses_with(changes) == [mass(1), mass(7, 9), popular(3, 8)]
}

test "a special Mass replaces a weekly one whose place was typed another way" {
  pattern = `"weekly": [{"days": ["sunday"], "time": "08:00", "place": "Chapel"}], "special": [`
    + `{"date": "2027-03-07", "time": "08:00", "place": "chapel ", "reserved_for": "Confirmation"}]`
  expect read(file_with(pattern)).schedule.masses.map(mass => mass.reserved_for) == ["Confirmation"]
}

test "a special Mass needs a place even if another one replaces the weekly Mass" {
  pattern = `"weekly": [{"days": ["sunday"], "time": "08:00", "place": "Chapel"}], "special": [`
    + `{"date": "2027-03-07", "time": "08:00", "place": "Chapel"}, `
    + `{"date": "2027-03-07", "time": "08:00"}]`
  expect read(file_with(pattern)) fails Mistake.needs_place(march(7))
}

test "a date that can't be meant is refused" {
  expect masses_with(`"canceled": [{"date": "2027-03-02"}]`) fails Mistake.cancels_nothing(march(2))
  expect masses_with(
    `"canceled": [{"date": "2027-03-01", "place": "Hall"}]`
  ) fails Mistake.cancels_nothing(march(1))
  expect masses_with(
    `"special": [{"date": "2027-03-08", "time": "08:00"}]`
  ) fails Mistake.outside_schedule(march(8))
  expect read(file_with(week).replace("03-07", "02-07")) fails json.Error { path: "schedule", .. }
}

test "a slip that would quietly take Masses off offer is refused" {
  pattern = each(
    `"weekly": [{"days": ["monday"], "time": "08:00", "from": "2027-11-01", "through": "2027-03-31"}]`,
    `"weekly": [{"days": ["monday"], "time": "08:00", "reserved_for": ""}]`,
    `"special": [{"date": "2027-03-01", "time": "08:00", "reserved_for": " "}]`,
  )
  expect read(file_with(pattern)) fails json.Error { .. }
}

test "the policy is read, and a slip in it is refused" {
  text =
    `{"family_limit": {"popular_masses": 2, "per": "year", "exceptions": {"Ng": 4, "Roy": 0}}, `
      + `"sharing": {"max_intentions": 3, "days": ["monday"]}}`
  policy = read(file_with(week, text)).policy
  expect ["NG", "Roy", "Kim"].map(name => policy.family_limit.share_of(Family(name))) == [4, 0, 2]
  expect policy.family_limit.per == :year
  expect policy.sharing == Sharing { max_intentions: 3, days: [:monday] }
  expect read(file_with(week, text.replace("Roy", "ng"))) fails Mistake.repeated_family("ng")
  expect read(file_with(week, text.replace("sharing", "shareing"))) fails json.Error { .. }
  expect read(file_with(week, text.replace(": 3", ": 0"))) fails json.Error { .. }
}

test "an exception and a place are matched whichever i they were typed with" {
  pattern = `"weekly": [{"days": ["monday", "sunday"], "time": "08:00", "place": "Şişli"}], `
    + `"canceled": [{"date": "2027-03-01", "place": "ŞIŞLI"}], `
    + `"special": [{"date": "2027-03-07", "time": "08:00", "place": "ŞİŞLİ"}]`
  parish = read(file_with(pattern, one_a_month.replace("}}", `, "exceptions": {"Yılmaz": 2}}}`)))
  expect parish.schedule.masses == [Mass { slot: Slot { ..slot(7), place: "ŞİŞLİ" } }]
  expect parish.policy.family_limit.share_of(Family(each("YILMAZ", "Yilmaz"))) == 2
}

fn random_place(edit rng: Rng) -> Text { pick(edit rng, ["", "Chapel", "Hall"]) }

fn random_reservation(edit rng: Rng) -> Filled? {
  if rng.below(3) == 0 { "The parish" } else { none }
}

// Nine days from any time of the year, with no two weekly Masses at one time and place.
fn random_pattern(edit rng: Rng) -> Pattern {
  from = shifted(march(1), rng.below(400))
  var pattern = Pattern { from, through: shifted(from, 8) }
  for hour in 8..=9 {
    for place in ["", "Chapel", "Hall"] {
      span = [rng.below(9), rng.below(9)].sorted()
      pattern.weekly.push(Weekly {
        days: Weekday.all.filter(_ => rng.below(2) == 0),
        time: oclock(hour),
        place,
        popular: rng.below(2) == 0,
        reserved_for: random_reservation(edit rng),
        from: if rng.below(3) == 0 { shifted(from, span[0]) } else { none },
        through: if rng.below(3) == 0 { shifted(from, span[1]) } else { none },
      })
    }
  }

  for day in [0, 3, 8] {
    pattern.special.push(Special {
      date: shifted(from, day),
      time: oclock(8 + rng.below(3)),
      place: random_place(edit rng),
      popular: rng.below(2) == 0,
      reserved_for: random_reservation(edit rng),
    })
  }

  for _ in 0..rng.below(3) {
    pattern.canceled.push(Cancellation {
      date: shifted(from, rng.below(9)),
      time: if rng.below(2) == 0 { oclock(8 + rng.below(2)) } else { none },
      place: if rng.below(2) == 0 { random_place(edit rng) } else { none },
    })
  }

  pattern
}

// A plain model, from README.md, of what is celebrated at one slot.
fn Pattern.weekly_at(self, at: Slot) -> Mass? {
  weekly = try @weekly.first_where(each => each.time == at.time and each.place == at.place)
  if not weekly.days.any(day => Int(day) + 1 == at.date.weekday()) { return none }
  if at.date < max(@from, weekly.from else @from) { return none }
  if at.date > min(@through, weekly.through else @through) { return none }
  Mass { slot: at, is_popular: weekly.popular, reserved_for: weekly.reserved_for }
}

fn Cancellation.names(self, at: Slot) -> Bool {
  Slot { date: @date, time: @time else at.time, place: @place else at.place } == at
}

fn Pattern.mass_at(self, at: Slot) -> Mass? {
  for special in @special {
    if (special.date, special.time, special.place) == (at.date, at.time, at.place) {
      return Mass { slot: at, is_popular: special.popular, reserved_for: special.reserved_for }
    }
  }

  if @canceled.any(each => each.names(at)) { none } else { @weekly_at(at) }
}

test "each Mass of a pattern is scheduled once, as popular or reserved as it was written" (
  seed: u32,
) {
  var rng = random.new(seed), slots = List<Slot>()
  var pattern = random_pattern(edit rng)
  for date in shifted(pattern.from, -1).through(shifted(pattern.through, 1)) {
    for hour in 8..=10 {
      for place in ["", "Chapel", "Hall"] { slots.push(Slot { date, time: oclock(hour), place }) }
    }
  }

  held = slots.filter(at => pattern.weekly_at(at) is not none)
  if pattern.canceled.first_where(each => not held.any(at => each.names(at))) is some(mistyped) {
    expect pattern.expand() fails Mistake.cancels_nothing(mistyped.date)
    return
  }

  // The office gives each special Mass a place once it's told to.
  left = held.filter(at => not pattern.canceled.any(each => each.names(at)))
  for i, special in copy pattern.special {
    places =
      left.filter(at => (at.date, at.time) == (special.date, special.time)).map(at => at.place)
    if special.place == "" and not places.is_empty() and not places.has("") {
      expect pattern.expand() fails Mistake.needs_place(special.date)
      pattern.special[i].place = "Hall"
    }
  }

  masses = pattern.expand().masses
  expect masses.sorted_by(each => (each.slot.date, each.slot.time, each.slot.place[..]))
    == slots.filter_map(at => pattern.mass_at(at))
}

fn respelled_place(edit rng: Rng, place: Str) -> Text {
  spellings: List<Text> = [place, place.upper_ascii(), "{place} ", "\u{a0}{place.lower_ascii()}"]
  pick(edit rng, spellings)
}

// The pattern's Masses with their places in one spelling, or none if it's refused.
fn Pattern.plain_masses(self) -> List<Mass>? {
  var masses = (@expand() catch _ { return none }).masses
  for edit each in masses {
    each.slot.place = unicode.trim(each.slot.place).lower_ascii()
  }

  masses
}

test "how each place was typed changes no Mass" (seed: u32) {
  var rng = random.new(seed)
  pattern = random_pattern(edit rng)
  var typed = copy pattern
  for edit each in typed.weekly { each.place = respelled_place(edit rng, each.place) }
  for edit each in typed.special { each.place = respelled_place(edit rng, each.place) }
  for edit each in typed.canceled {
    if each.place is some(place) { each.place = respelled_place(edit rng, place) }
  }

  expect typed.plain_masses() == pattern.plain_masses()
}

test "a special Mass with no place never adds a Mass to an hour that has one" (seed: u32) {
  var rng = random.new(seed)
  for _ in 0..10 {
    var pattern = random_pattern(edit rng)
    for edit each in pattern.special { each.place = respelled_place(edit rng, "") }
    before = Pattern { ..pattern, special: [] }.plain_masses() else continue
    after = pattern.plain_masses() else continue
    for held in before {
      expect count_at_the_hour_of(held.slot, after) == count_at_the_hour_of(held.slot, before)
    }
  }
}

fn count_at_the_hour_of(at: Slot, masses: [Mass]) -> Int {
  masses.count(each => each.slot.date == at.date and each.slot.time == at.time)
}
