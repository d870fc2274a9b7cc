// Requests for a Mass every week, month or year.
import server/scenarios { run_command, write_file }
import ../main {
  columns, output_of, refusal, refusal_with_hint, with_parish, write_requests, write_settings,
}
import ./parishes { Settings, every_weekday, popular_sunday }

// All of 2027, in which a family may have two of the Sundays.
const whole_year = Settings {
  from: "2027-01-01",
  through: "2027-12-31",
  weekly: [every_weekday, popular_sunday],
  popular_masses: 2,
  per: "year",
}

const series_columns = "{columns},repeats,masses"

const three_series = """
  {series_columns}
  R1,2027-01-06,Murphy,Kate Murphy,John Murphy,2027-03-07,10:00,yes,,,,30,yearly,3
  R2,2027-01-04,Rossi,Gina Rossi,Paolo Rossi,2027-01-31,10:00,,,,,,monthly,4
  R3,2027-01-05,Okafor,Ada Okafor,Ben Okafor,2027-02-21,10:00,,,,yes,50.03,weekly,5

  """

test "the plan lists the later Masses that are beyond the schedule last" with scenarios {
  with_parish(whole_year, three_series, () => {
    expect output_of("plan p") == """
      DRAFT: 10 new decisions may change until you run `intentions record`.

      Waiting: 0

      Forwarded: 3
        R3/2: Ben Okafor, from Ada Okafor
          To be sent elsewhere
        R3/3: Ben Okafor, from Ada Okafor
          To be sent elsewhere
        R3/5: Ben Okafor, from Ada Okafor
          To be sent elsewhere

      Placed: 7
        R1: John Murphy, from Kate Murphy
          Sunday, March 7, 2027 at 10:00 AM
        R2: Paolo Rossi, from Gina Rossi
          Sunday, January 31, 2027 at 10:00 AM
        R2/2: Paolo Rossi, from Gina Rossi
          Sunday, February 28, 2027 at 10:00 AM
        R2/3: Paolo Rossi, from Gina Rossi
          Wednesday, March 31, 2027 at 8:00 AM
        R2/4: Paolo Rossi, from Gina Rossi
          Friday, April 30, 2027 at 8:00 AM
        R3: Ben Okafor, from Ada Okafor
          Sunday, February 21, 2027 at 10:00 AM
        R3/4: Ben Okafor, from Ada Okafor
          Sunday, March 14, 2027 at 10:00 AM

      Later: 2
        R1/2: John Murphy, from Kate Murphy
          Waiting for Tuesday, March 7, 2028: the schedule doesn't reach all of its dates yet
        R1/3: John Murphy, from Kate Murphy
          Waiting for Wednesday, March 7, 2029: the schedule doesn't reach all of its dates yet

      """
  })
}

test "each Mass of a series is decided by itself, and forwarded with its own part" with scenarios {
  with_parish(whole_year, three_series, () => {
    expect output_of("record p") == "Recorded 10 new decisions.\n"
    expect output_of("forwarding p", today: "2027-01-08") == """
      3 requests to send elsewhere

      R3/2: Ben Okafor, from Ada Okafor
        Asked for Sunday, February 28, 2027 at 10:00 AM
        Decided on 2027-01-07
        Offering: 10.01
        The donor hasn't agreed to a shared Mass.

      R3/3: Ben Okafor, from Ada Okafor
        Asked for Sunday, March 7, 2027 at 10:00 AM
        Decided on 2027-01-07
        Offering: 10.01
        The donor hasn't agreed to a shared Mass.

      R3/5: Ben Okafor, from Ada Okafor
        Asked for Sunday, March 21, 2027 at 10:00 AM
        Decided on 2027-01-07
        Offering: 10.00
        The donor hasn't agreed to a shared Mass.

      """
  })
}

test "a later Mass is placed once the schedule reaches it, and only that is news" with scenarios {
  with_parish(whole_year, three_series, () => {
    _ = output_of("record p")
    expect output_of("confirmations p --since 2027-12-01", today: "2027-12-01")
      == "There are no letters.\n"

    write_settings(Settings { ..whole_year, through: "2028-12-31" })
    first_row = "R4,2027-11-20,Nguyen,Lan Nguyen,Minh Nguyen,2028-03-07,,yes,,,,10,,"
    write_requests(([series_columns, first_row] + three_series.lines()[1..]).join("\n"))
    expect output_of("confirmations p --since 2027-12-01", today: "2027-12-01") == """
      DRAFT: 1 new decision may change until you run `intentions record`.

      Dear Lan Nguyen,
      Thank you for your Mass request (R4): Minh Nguyen
      You asked for Tuesday, March 7, 2028.
      It is on our waiting list, because no Mass that was asked for has room.
      We have noted your offering of 10.00.

      ---

      Dear Kate Murphy,
      Thank you for your request for 3 Masses (R1): John Murphy
      2. The Mass will be on Tuesday, March 7, 2028 at 8:00 AM.
      3. You asked for Wednesday, March 7, 2029. It is on our waiting list, because the schedule doesn't reach all of its dates yet.
      We have noted your offering of 30.00.

      """
  })
}

test "a series gets one letter, with a line for each Mass" with scenarios {
  rows = """
    {series_columns}
    R1,2027-01-04,Rossi,Gina Rossi,Paolo Rossi,2027-02-06,,,1,,,30,monthly,3
    R2,2027-01-18,Murphy,Kate Murphy,Nora Murphy,2028-02-29,,yes,,,,,yearly,2
    R3,2027-01-04,Okafor,Ada Okafor,Ben Okafor,2027-01-12,,yes,,,,20,yearly,2

    """
  promises = `{"promises": {"R1": {"made": "2027-01-07", "decision": `
    + `{"mass": {"date": "2027-02-07", "time": "10:00:00", "place": ""}}},`
    + `"R3": {"made": "2027-01-05", "decision": `
    + `{"mass": {"date": "2027-01-12", "time": "08:00:00", "place": ""}}}}}`
  with_parish(whole_year, rows, () => {
    write_file("p/promises.json", promises)
    expect output_of("confirmations p --since 2027-01-07", today: "2027-01-20") == """
      DRAFT: 2 new decisions may change until you run `intentions record`.

      Dear Gina Rossi,
      Thank you for your request for 3 Masses (R1): Paolo Rossi
      1. The Mass will be on Sunday, February 7, 2027 at 10:00 AM. You asked for Saturday, February 6, 2027, and agreed that it could be moved.
      2. The Mass will be on Friday, March 5, 2027 at 8:00 AM. You asked for Saturday, March 6, 2027, and agreed that it could be moved.
      3. The Mass will be on Tuesday, April 6, 2027 at 8:00 AM.
      We have noted your offering of 30.00.

      ---

      Dear Kate Murphy,
      Thank you for your request for 2 Masses (R2): Nora Murphy
      1. You asked for Tuesday, February 29, 2028. It is on our waiting list, because the schedule doesn't reach all of its dates yet.
      2. You asked for Wednesday, February 28, 2029. It is on our waiting list, because the schedule doesn't reach all of its dates yet.

      """
  })
}

test "a series can grow, but can't be shortened past a promise until it's released" with scenarios {
  with_parish(whole_year, three_series.replace("monthly,4", ","), () => {
    expect output_of("record p") == "Recorded 7 new decisions.\n"
    write_requests(three_series.replace("monthly,4", "monthly,3"))
    expect output_of("record p") == "Recorded 1 new decision.\n"
    write_requests(three_series)
    expect output_of("record p") == "Recorded 1 new decision.\n"

    // R2 was received first, but R3/2 was promised February 28 before R2 became a series.
    expect output_of("plan p")
      .contains("Waiting for Sunday, February 28, 2027: no Mass that was asked for has room")

    write_requests(three_series.replace("monthly,4", "monthly,3"))
    expect run_command("plan p --today 2027-12-01")
      == refusal_with_hint("request R2/4 has a promise, but isn't in requests.csv")
    expect output_of("release p R2/4") == "Released the promise to request R2/4.\n"
    expect output_of("record p") == "Recorded 0 new decisions.\n"
  })
}

test "a series is refused if it may move too far, or has another row's id" with scenarios {
  row = "R1,2027-01-04,Rossi,Gina Rossi,Paolo Rossi,2027-02-07,,,4,yes,,,weekly,3"
  with_parish(whole_year, "{series_columns}\n{row}\n", () => {
    expect run_command("plan p")
      == refusal("requests.csv: request R1 is weekly, so may_move_days can't be above 3")
    write_requests(three_series.replace("R1,", "R2/4,"))
    expect run_command("plan p") == refusal("two requests have the id R2/4")
  })
}

test "an anniversary that may move is reported before a mistake in its series" with scenarios {
  row = "R1,2027-01-04,Murphy,Kate Murphy,John Murphy,2027-03-07,,yes,2,,,10,daily,3"
  with_parish(whole_year, "{series_columns}\n{row}\n", () => {
    expect run_command("plan p") == refusal(
      "requests.csv: request R1 is an anniversary, whose date is fixed, but it has may_move_days"
    )
  })
}
