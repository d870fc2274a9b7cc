// Requests that may move only by whole weeks.
import server/scenarios { run_command }
import ../main { broken, output_of, refusal, with_parish, write_requests }
import ./parishes { Settings, Weekly, every_weekday, popular_sunday }

const vigil = Weekly { days: ["saturday"], time: "17:00", popular: true }

// With a Mass every day, a request that strays from its day of the week would find one.
const daily = Settings { weekly: [every_weekday, vigil, popular_sunday] }

const weeks_columns = "id,received,family,donor,intention,date,time,anniversary,may_move_days,may_move_weeks,may_share,may_forward,offering"

test "a request for whole weeks gets a Sunday, is forwarded or waits" with scenarios {
  rows = """
    {weeks_columns}
    R1,2027-01-06,Nguyen,Lan Nguyen,Minh Nguyen,2027-03-14,10:00,yes,,,,,10
    R2,2027-01-02,Murphy,Kate Murphy,John Murphy,2027-03-14,10:00,,,1,,,10
    R3,2027-01-03,Rossi,Gina Rossi,Paolo Rossi,2027-03-14,10:00,,7,,,,10
    R4,2027-01-04,Okafor,Ada Okafor,Ben Okafor,2027-03-14,,,0,1,,,10
    R5,2027-01-05,Kowalski,Jan Kowalski,Maria Kowalska,2027-03-14,10:00,,,1,,yes,10
    R6,2027-01-05,Silva,Rui Silva,Ana Silva,2027-03-14,,,,1,,,10

    """
  with_parish(daily, rows, () => {
    expect output_of("plan p") == """
      DRAFT: 5 new decisions may change until you run `intentions record`.

      Waiting: 1
        R6: Ana Silva, from Rui Silva
          Waiting for Sunday, March 14, 2027: no Mass that was asked for has room

      Forwarded: 1
        R5: Maria Kowalska, from Jan Kowalski
          To be sent elsewhere

      Placed: 4
        R1: Minh Nguyen, from Lan Nguyen
          Sunday, March 14, 2027 at 10:00 AM
        R2: John Murphy, from Kate Murphy
          Sunday, March 7, 2027 at 10:00 AM, moved from Sunday, March 14, 2027 at 10:00 AM
        R3: Paolo Rossi, from Gina Rossi
          Monday, March 15, 2027 at 8:00 AM, moved from Sunday, March 14, 2027 at 10:00 AM
        R4: Ben Okafor, from Ada Okafor
          Sunday, March 21, 2027 at 10:00 AM, moved from Sunday, March 14, 2027

      """
    expect output_of("record p") == "Recorded 5 new decisions.\n"

    write_requests(rows.replace("Ana Silva,2027-03-14,,,,1", "Ana Silva,2027-03-14,,,,2"))
    expect output_of("confirmations p --since 2027-01-08", today: "2027-01-08") == """
      DRAFT: 1 new decision may change until you run `intentions record`.

      Dear Rui Silva,
      Thank you for your Mass request (R6): Ana Silva
      The Mass will be on Sunday, March 28, 2027 at 10:00 AM.
      You asked for Sunday, March 14, 2027, and agreed that it could be moved.
      We have noted your offering of 10.00.

      """
  })
}

test "a request moves by weeks to make room, or to a month with a share left" with scenarios {
  rows = """
    {weeks_columns}
    R1,2027-01-02,Murphy,Kate Murphy,John Murphy,2027-03-14,10:00,,,1,,,
    R2,2027-01-03,Rossi,Gina Rossi,Paolo Rossi,2027-03-14,10:00,,,,,,
    R3,2027-01-04,Rossi,Gina Rossi,Lucia Rossi,2027-03-21,10:00,,,2,,,
    R4,2027-01-05,Okafor,Ada Okafor,Ben Okafor,2027-04-14,,,,,,,
    R5,2027-01-06,Silva,Rui Silva,Ana Silva,2027-04-14,,,,1,,,

    """
  with_parish(daily, rows, () => {
    expect output_of("plan p") == """
      DRAFT: 5 new decisions may change until you run `intentions record`.

      Waiting: 0

      Forwarded: 0

      Placed: 5
        R1: John Murphy, from Kate Murphy
          Sunday, March 7, 2027 at 10:00 AM, moved from Sunday, March 14, 2027 at 10:00 AM
        R2: Paolo Rossi, from Gina Rossi
          Sunday, March 14, 2027 at 10:00 AM
        R3: Lucia Rossi, from Gina Rossi
          Sunday, April 4, 2027 at 10:00 AM, moved from Sunday, March 21, 2027 at 10:00 AM
        R4: Ben Okafor, from Ada Okafor
          Wednesday, April 14, 2027 at 8:00 AM
        R5: Ana Silva, from Rui Silva
          Wednesday, April 7, 2027 at 8:00 AM, moved from Wednesday, April 14, 2027

      """
  })
}

test "another hour on the day comes before another week" with scenarios {
  rows = """
    {weeks_columns}
    R1,2027-01-02,Murphy,Kate Murphy,John Murphy,2027-03-14,12:00,,,1,,,
    R2,2027-01-03,Rossi,Gina Rossi,Paolo Rossi,2027-03-14,12:00,,,1,,,
    R3,2027-01-04,Okafor,Ada Okafor,Ben Okafor,2027-03-14,12:00,,,52,,,
    R4,2027-01-05,Silva,Rui Silva,Ana Silva,2027-03-14,12:00,,2,0,,,

    """
  noon = Weekly { ..popular_sunday, time: "12:00" }
  with_parish(Settings { weekly: daily.weekly + [noon] }, rows, () => {
    expect output_of("plan p") == """
      DRAFT: 4 new decisions may change until you run `intentions record`.

      Waiting: 0

      Forwarded: 0

      Placed: 4
        R1: John Murphy, from Kate Murphy
          Sunday, March 14, 2027 at 12:00 PM
        R2: Paolo Rossi, from Gina Rossi
          Sunday, March 14, 2027 at 10:00 AM, moved from Sunday, March 14, 2027 at 12:00 PM
        R3: Ben Okafor, from Ada Okafor
          Sunday, March 7, 2027 at 12:00 PM, moved from Sunday, March 14, 2027 at 12:00 PM
        R4: Ana Silva, from Rui Silva
          Monday, March 15, 2027 at 8:00 AM, moved from Sunday, March 14, 2027 at 12:00 PM

      """
  })
}

test "a request for whole weeks waits by its last date" with scenarios {
  rows = """
    {weeks_columns}
    R1,2027-03-01,Murphy,Kate Murphy,John Murphy,2027-04-04,,,,1,,yes,
    R2,2027-03-02,Rossi,Gina Rossi,Paolo Rossi,2027-04-05,,,,1,,yes,
    R3,2027-03-03,Okafor,Ada Okafor,Ben Okafor,2027-04-04,,,,2,,yes,
    R4,2027-03-04,Nguyen,Lan Nguyen,Minh Nguyen,2027-04-25,,,,,,,
    R5,2027-03-05,Silva,Rui Silva,Ana Silva,2027-04-25,,,,1,,yes,

    """
  with_parish(daily, rows, () => {
    expect output_of("plan p", today: "2027-04-12") == """
      DRAFT: 2 new decisions may change until you run `intentions record`.

      Waiting: 3
        R1: John Murphy, from Kate Murphy
          Waiting for Sunday, April 4, 2027: the date has passed
        R2: Paolo Rossi, from Gina Rossi
          Waiting for Monday, April 5, 2027: a Mass can't be booked on the day itself
        R5: Ana Silva, from Rui Silva
          Waiting for Sunday, April 25, 2027: the schedule doesn't reach all of its dates yet

      Forwarded: 0

      Placed: 2
        R3: Ben Okafor, from Ada Okafor
          Sunday, April 18, 2027 at 10:00 AM, moved from Sunday, April 4, 2027
        R4: Minh Nguyen, from Lan Nguyen
          Sunday, April 25, 2027 at 10:00 AM

      """
  })
}

test "a row with both days and weeks, or with too many weeks, is refused" with scenarios {
  (cells, message) = each(
    ("3,1", "can't have both may_move_days and may_move_weeks above 0"),
    (",53", "must have a whole number from 0 to 52 for may_move_weeks"),
  )
  row = "R1,2027-01-02,Murphy,Kate Murphy,John Murphy,2027-03-14,10:00,,{cells},,,"
  with_parish(daily, "{weeks_columns}\n{row}\n", () => {
    expect run_command("plan p") == refusal("requests.csv: request R1 {message}")
  })
}

test "a promised Monday has to be released before its row can ask for Sundays" with scenarios {
  rows = """
    {weeks_columns}
    R1,2027-01-02,Murphy,Kate Murphy,John Murphy,2027-03-14,,,,,,,
    R2,2027-01-02,Silva,Rui Silva,Ana Silva,2027-03-14,,,7,,,,

    """
  with_parish(daily, rows, () => {
    _ = output_of("record p")
    write_requests(rows.replace(",7,,", ",,1,"))
    expect run_command("plan p --today 2027-01-07")
      == broken("R2", "its Mass isn't one that the request now asks for")
    _ = output_of("release p R2")
    expect output_of("plan p").contains("Sunday, March 7, 2027 at 10:00 AM, moved from Sunday")
  })
}
