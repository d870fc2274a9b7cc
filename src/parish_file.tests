import ./samples { march, mass, popular, slot }

const one_a_month = `{"family_limit": {"popular_masses": 1, "per": "month"}}`

// The schedule is the week from Monday, March 1.
fn file_with(pattern: Str, policy: Str = one_a_month) -> Text {
  `{"schedule": {"from": "2027-03-01", "through": "2027-03-07", `
    + pattern
    + `}, "policy": `
    + policy
    + "}"
}

const week = """
  "weekly": [
    \{"days": ["monday", "wednesday"], "time": "08:00"},
    \{"days": ["sunday"], "time": "08:00", "reserved_for": "The parish"},
    \{"days": ["sunday"], "time": "10:00", "popular": true}
  ]
  """

fn masses_with(changes: Str) -> List<Mass> { read(file_with("{week}, {changes}")).schedule.masses }

test "the weekly pattern fills the schedule's dates" {
  masses = [mass(1), mass(3), Mass { ..mass(7), reserved_for: "The parish" }, popular(7)]
  expect read(file_with(week)).schedule == Schedule { through: march(7), masses }
}

test "a weekly Mass can have dates and a place of its own" {
  pattern = `"weekly": [{"days": ["monday", "tuesday", "friday", "sunday"], "time": "08:00", `
    + `"place": "Chapel", "from": "2027-03-02", "through": "2027-03-05"}]`
  expect read(file_with(pattern)).schedule.masses.map(mass => mass.slot)
    == [Slot { ..slot(2), place: "Chapel" }, Slot { ..slot(5), place: "Chapel" }]
}

test "a cancellation removes one Mass or a whole day" {
  expect masses_with(`"canceled": [{"date": "2027-03-07", "time": "08:00"}]`)
    == [mass(1), mass(3), popular(7)]
  expect masses_with(`"canceled": [{"date": "2027-03-07"}]`) == [mass(1), mass(3)]
}

test "a special Mass is added, or replaces a weekly one" {
  changes =
    `"canceled": [{"date": "2027-03-07"}], "special": [{"date": "2027-03-07", "time": "09:00"}, `
      + `{"date": "2027-03-03", "time": "08:00", "popular": true}]`
  expect masses_with(changes) == [mass(1), mass(7, 9), popular(3, 8)]
}

test "a date that can't be meant is refused" {
  expect masses_with(`"canceled": [{"date": "2027-03-02"}]`) fails Mistake.cancels_nothing(march(2))
  expect masses_with(
    `"canceled": [{"date": "2027-03-01", "place": "Hall"}]`
  ) fails Mistake.cancels_nothing(march(1))
  expect masses_with(
    `"special": [{"date": "2027-03-08", "time": "08:00"}]`
  ) fails Mistake.outside_schedule(march(8))
  expect read(file_with(week).replace("03-07", "02-07")) fails json.Error { path: "schedule", .. }
}

test "the policy is read, and a slip in it is refused" {
  text =
    `{"family_limit": {"popular_masses": 2, "per": "year", "exceptions": {"Ng": 4, "Roy": 0}}, `
      + `"sharing": {"max_intentions": 3, "days": ["monday"]}}`
  policy = read(file_with(week, text)).policy
  expect ["NG", "Roy", "Kim"].map(name => policy.family_limit.share_of(Family(name))) == [4, 0, 2]
  expect policy.family_limit.per == :year
  expect policy.sharing == Sharing { max_intentions: 3, days: [:monday] }
  expect read(file_with(week, text.replace("Roy", "ng"))) fails Mistake.repeated_family("ng")
  expect read(file_with(week, text.replace("sharing", "shareing"))) fails json.Error { .. }
  expect read(file_with(week, text.replace(": 3", ": 0"))) fails json.Error { .. }
}
