// The end of the schedule, and special Masses.
import server/scenarios
import ../main { columns, expect_refused, output_of, with_parish }
import ./parishes { Canceled, Settings, Special, Weekly, half_year }

test "a bulletin that runs past the schedule says where that ends" with scenarios {
  with_parish(half_year, "{columns}\n", () => {
    last_mass = "Wednesday, June 30, 2027\n   8:00 AM  (open)\n"
    ending = "\nThe schedule ends on 2027-06-30, so later days aren't listed.\n"
    expect output_of("bulletin p --from 2027-06-28 --through 2027-06-30", today: "2027-06-20")
      == last_mass
    expect output_of("bulletin p --from 2027-06-28 --through 2027-07-04", today: "2027-06-20")
      == last_mass + ending
    expect output_of("bulletin p --from 2027-07-05 --through 2027-07-11", today: "2027-06-20")
      == "No Masses are scheduled from 2027-07-05 to 2027-07-11.\n" + ending
  })
}

const easter_requests = """
  {columns}
  R1,2027-01-04,Murphy,Kate Murphy,John Murphy,2027-03-28,10:00,,,,,10
  R2,2027-01-05,Rossi,Gina Rossi,Paolo Rossi,2027-03-28,10:00,,,,,10

  """

test "a special Mass needs a place if the weekly Mass at its hour has one" with scenarios {
  easter = Special { date: "2027-03-28", time: "10:00" }
  special = each(
    Special { ..easter, popular: true },
    Special { ..easter, reserved_for: "The people of the parish" },
  )
  with_parish(
    Settings { special: [special] }.at("St. Mary"),
    easter_requests,
    () => expect_refused(
      "parish.json: the special Mass on 2027-03-28 needs a place, since the weekly Mass at that time has one"
    ),
  )
}

test "other special Masses need no place" with scenarios {
  parish = Settings {
    weekly: Settings {}.at("St. Mary").weekly + [Weekly { days: ["sunday"], time: "10:00" }],
    special: [
      Special { date: "2027-03-26", time: "08:00" },
      Special { date: "2027-03-28", time: "06:00" },
      Special { date: "2027-03-28", time: "10:00", reserved_for: "The people of the parish" },
    ],
    canceled: [Canceled { date: "2027-03-26" }],
  }

  with_parish(parish, easter_requests.lines()[..2].join("\n"), () => {
    expect output_of("bulletin p --from 2027-03-26 --through 2027-03-28") == """
      DRAFT: 1 new decision may change until you run `intentions record`.

      Friday, March 26, 2027
         8:00 AM  (open)

      Sunday, March 28, 2027
         6:00 AM  (open)
        10:00 AM  The people of the parish
        10:00 AM  [St. Mary] John Murphy

      """
  })
}

test "a place of only spaces is no place for a special Mass, but is still printed" with scenarios {
  easter = Special { date: "2027-03-28", time: "10:00" }
  with_parish(Settings { special: [easter] }.at(" "), "{columns}\n", () => {
    expect output_of("bulletin p --from 2027-03-26 --through 2027-03-28") == """
      Friday, March 26, 2027
         8:00 AM  [ ] (open)

      Sunday, March 28, 2027
        10:00 AM  (open)

      """
  })
}
