import ./samples { date, mass, sharing, strict }

test "a Mass takes several intentions only on the policy's days" {
  expect strict().capacity(mass(7)) == 1
  expect sharing(3, [:sunday]).capacity(mass(7)) == 3
  expect sharing(3, [:sunday]).capacity(mass(8)) == 1
  expect sharing(3, [:monday]).capacity(mass(8)) == 3
}

test "a reserved Mass takes none" {
  expect sharing(3).capacity(Mass { ..mass(7), reserved_for: "The parish" }) == 0
}

fn Period.joins(self, a: Str, b: Str) -> Bool { @number_of(date(a)) == @number_of(date(b)) }

test "periods follow the calendar" {
  expect Period.month.joins("2027-03-01", "2027-03-31")
  expect not Period.month.joins("2027-03-31", "2027-04-01")
  expect not Period.month.joins("2027-03-01", "2028-03-01")
  expect Period.quarter.joins("2027-01-01", "2027-03-31")
  expect not Period.quarter.joins("2027-03-31", "2027-04-01")
  expect Period.year.joins("9999-01-01", "9999-12-31")
  expect not Period.year.joins("2027-12-31", "2028-01-01")
}

test "an exception replaces the share of just that family" {
  limit = FamilyLimit {
    popular_masses: 2,
    per: :year,
    exceptions: Map.of_pairs([(Family("Ng"), 5)]),
  }

  expect limit.share_of(Family("ng")) == 5 and limit.share_of(Family("Roy")) == 2
}
