// Text that was pasted from a phone, with invisible direction marks.
import server/scenarios { write_file }
import ../main { columns, expect_refused, output_of, with_parish }
import ./parishes { Settings, Weekly }

test "direction marks don't show in the bulletin or a letter" with scenarios {
  rows = """
    {columns},Notes
    R1,2027-01-04,Murphy,\u{202a}Kate Murphy\u{202c},† John \u{200f} Murphy\u{200e},2027-03-01,,,,,,10,"Paid 2027-01-04,
    by check"
    R2,2027-01-04,Rossi,Gina Rossi,"Ada, Bea, Carlo, Dino, Elsa, Fabio, Gino,
    Ida, Leo, Mia, Nino, Olga, Pia, and Rita Rossi",2027-03-03,,,,,,10,

    """
  with_parish(Settings {}, rows, () => {
    expect output_of("bulletin p --from 2027-03-01 --through 2027-03-01")
      .ends_with("   8:00 AM  † John Murphy\n")
    expect output_of("confirmations p") == """
      DRAFT: 2 new decisions may change until you run `intentions record`.

      Dear Kate Murphy,
      Thank you for your Mass request (R1): † John Murphy
      The Mass will be on Monday, March 1, 2027 at 8:00 AM.
      We have noted your offering of 10.00.

      ---

      Dear Gina Rossi,
      Thank you for your Mass request (R2): Ada, Bea, Carlo, Dino, Elsa, Fabio, Gino, Ida, Leo, Mia, Nino, Olga, Pia, and Rita Rossi
      The Mass will be on Wednesday, March 3, 2027 at 8:00 AM.
      We have noted your offering of 10.00.

      """
  })
}

test "an intention of only direction marks and spaces is refused" with scenarios {
  row = "R1,2027-01-04,Murphy,Kate Murphy,\u{200e} \u{202c},2027-03-01,,,,,,10\n"
  with_parish(
    Settings {},
    "{columns}\n{row}",
    () => expect_refused("requests.csv: intention: can't be blank, on line 2"),
  )
}

// As it was saved for a request whose id and place each end in a direction mark.
const marked_promise =
  `{"promises": {"R1\u200e": {"decision": {"mass": {"date": "2027-03-01", "time": "08:00:00", `
    + `"place": "St. Mary\u200e"}}, "made": "2027-01-07"}}}`

test "a promise whose id and place have direction marks is still kept" with scenarios {
  row = "R1\u{200e},2027-01-04,Murphy,Kate Murphy,John Murphy,2027-03-01,,,,,,10\n"
  with_parish(Settings {}.at("St. Mary\u{200e}"), "{columns}\n{row}", () => {
    write_file("p/promises.json", marked_promise)
    expect output_of("plan p")
      == "Waiting: 0\n\nForwarded: 0\n\nPlaced: 1\n"
        + "  R1: John Murphy, from Kate Murphy\n    Monday, March 1, 2027 at 8:00 AM, St. Mary\n"
    expect output_of("record p") == "Recorded 0 new decisions.\n"
  })
}

test "direction marks change neither a series' names nor the order of two churches" with scenarios {
  wednesday = Weekly { days: ["wednesday"], time: "08:00" }
  parish = Settings {
    weekly: [
      Weekly { ..wednesday, place: "St. Mary" },
      Weekly { ..wednesday, place: "\u{200e}Chapel" },
    ],
  }

  rows = """
    {columns},repeats,masses
    R1 \u{200e},2027-01-04,Ng,Ann Ng,Tom Ng \u{200f},2027-03-03,,,,,,20,weekly,2
    R2,2027-01-05,Roy,Jo Roy,Al Roy,2027-03-03,,,,,,10,,

    """
  with_parish(parish, rows, () => {
    expect output_of("plan p") == """
      DRAFT: 3 new decisions may change until you run `intentions record`.

      Waiting: 0

      Forwarded: 0

      Placed: 3
        R1: Tom Ng, from Ann Ng
          Wednesday, March 3, 2027 at 8:00 AM, Chapel
        R1/2: Tom Ng, from Ann Ng
          Wednesday, March 10, 2027 at 8:00 AM, Chapel
        R2: Al Roy, from Jo Roy
          Wednesday, March 3, 2027 at 8:00 AM, St. Mary

      """
  })
}
