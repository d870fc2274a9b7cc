// These tests run the real command on a simulated machine, whose folder p holds a parish.
import server/scenarios {
  CommandResult, check_all_or_nothing, check_concurrent, read_file, run_command, write_file,
}

import ./book { Parish }
import ./command/parishes {
  Canceled, Settings, Sharing, Special, Weekly, every_weekday, popular_sunday,
}

import ./parish_file
import ./random_parishes { shifted }
import ./requests_file
import ./samples { march }

const example_settings: Str = embed "../example/parish.json"
const example_requests: Str = embed "../example/requests.csv"

// The heading line of a list that has only the columns that can't be absent.
const columns = "id,received,family,donor,intention,date,time,anniversary,may_move_days,may_share,may_forward,offering"

fn with_files(settings: Str, requests: Str, scene: fn()) {
  files = [("p/parish.json", settings), ("p/requests.csv", requests)]
  scenarios.run(main, autostart: false, files: files.map(x => (x.0, x.1.bytes)), scene)
}

fn with_example(scene: fn()) { with_files(example_settings, example_requests, scene) }

fn with_parish(settings: Settings, requests: Str, scene: fn()) {
  with_files(settings.to_json(), requests, scene)
}

fn write_settings(settings: Settings) { write_file("p/parish.json", settings.to_json()) }

fn write_requests(requests: Str) { write_file("p/requests.csv", requests) }

fn output_of(command: Str, today: Str = "2027-01-07") -> Text {
  result = run_command("{command} --today {today}")
  expect result.exit_code == 0 and result.stderr == ""
  result.stdout
}

fn refusal(message: Str, exit_code: u8 = 1) -> CommandResult {
  CommandResult { exit_code, stderr: "intentions: {message}\n" }
}

fn refusal_with_hint(problem: Str) -> CommandResult {
  refusal("{problem}. Undo the change, or take the promise back with `intentions release`")
}

fn broken(id: Str, why: Str) -> CommandResult {
  refusal_with_hint("the promise to request {id} can't be kept: {why}")
}

test "each report is printed" with scenarios {
  with_example(() => {
    expect output_of("record p") == "Recorded 6 new decisions.\n"
    expect output_of("plan p").starts_with("Waiting: 1\n  R4: In thanksgiving, from Ada Okafor\n")
    expect output_of("bulletin p --from 2027-03-07 --through 2027-03-08") == """
      Sunday, March 7, 2027
         8:00 AM  The people of the parish
        10:00 AM  † Minh Nguyen

      Monday, March 8, 2027
         8:00 AM  † John Murphy

      """
    expect output_of("confirmations p").count("Dear ") == 7
    expect output_of("forwarding p").starts_with("1 request to send elsewhere\n\nR7: The Murphy")
  })
}

test "with no --today, the clock says which dates have passed" with scenarios {
  with_example(() => {
    write_requests(example_requests.replace("2027-03-13", "1960-03-13"))
    expect run_command("plan p").stdout.contains("March 13, 1960: the date has passed")
  })
}

test "a mistake is reported with its file" with scenarios {
  with_example(() => {
    expect run_command("plan q") == refusal("q/parish.json: no such file or folder", 2)
    expect run_command("bulletin p --from 2027-03-07 --through 2027-03-06").exit_code == 2

    write_requests(example_requests.replace("R2", "R1"))
    expect run_command("plan p") == refusal("two requests have the id R1")
    write_requests(example_requests.replace("Rossi,Gina", ",Gina"))
    expect run_command("plan p") == refusal("requests.csv: family: can't be blank, on line 6")
    write_file("p/parish.json", example_settings.replace("month", "week"))
    expect run_command("plan p")
      == refusal(`parish.json: "policy.family_limit.per": must be month, quarter or year`)
  })
}

const anniversary_on_the_8th = "R8,2027-01-08,Kim,Su Kim,† Jo Kim,2027-03-08,,yes,,,yes,\n"
const the_8th = "bulletin p --from 2027-03-08 --through 2027-03-08"

test "a report is a draft until its decisions are recorded" with scenarios {
  with_example(() => {
    draft = output_of(the_8th)
    expect read_file("p/promises.json") is none
    _ = output_of("record p")
    expect draft
      == "DRAFT: 6 new decisions may change until you run `intentions record`.\n\n{output_of(the_8th)}"
    expect output_of("record p") == "Recorded 0 new decisions.\n"
  })
}

test "a recorded Mass is kept, and --since shows only what is new" with scenarios {
  with_example(() => {
    _ = output_of("record p")
    write_requests(example_requests + anniversary_on_the_8th)
    expect output_of("record p", today: "2027-01-08") == "Recorded 1 new decision.\n"
    expect output_of(the_8th, today: "2027-06-01").contains("John Murphy")
    expect output_of("forwarding p --since 2027-01-08")
      .starts_with("1 request to send elsewhere\n\nR8")
    expect output_of("confirmations p --since 2027-01-08").count("Dear ") == 2
  })
}

test "a canceled Mass stops the book until its promise is released" with scenarios {
  with_example(() => {
    _ = output_of("record p")
    write_file("p/parish.json", example_settings.replace("2027-03-26", "2027-03-08"))
    expect run_command("record p") == broken("R1", "its Mass is no longer in the schedule")
    expect output_of("release p R1") == "Released the promise to request R1.\n"
    expect run_command("release p R1") == refusal("request R1 has no promise")
    expect output_of("plan p")
      .contains("Friday, March 5, 2027 at 8:00 AM, moved from Sunday, March 7")
  })
}

test "a deleted row or a damaged record loses no promise" with scenarios {
  with_example(() => {
    _ = output_of("record p")
    saved = read_file("p/promises.json")
    write_requests(example_requests.replace("R2", "R9"))
    expect run_command("record p").stderr
      .contains("request R2 has a promise, but isn't in requests.csv")
    expect read_file("p/promises.json") == saved

    write_file("p/promises.json", "")
    for command in ["plan p", "record p", "release p R1"] {
      expect run_command(command).stderr.starts_with("intentions: promises.json: ")
    }

    expect read_file("p/promises.json") == ""
  })
}

// A Mass on Wednesdays, which may be shared, and a popular one on Sundays, through June.
const half_year = Settings {
  from: "2027-01-01",
  through: "2027-06-30",
  weekly: [Weekly { days: ["wednesday"], time: "08:00" }, popular_sunday],
  popular_masses: 2,
  per: "year",
  sharing: Sharing { max_intentions: 3, days: ["wednesday"] },
}

const january = """
  {columns}
  R1,2027-01-04,Murphy,Kate Murphy,John Murphy,2027-01-17,,,,,,
  R2,2027-01-04,Murphy,Kate Murphy,Nora Murphy,2027-01-10,,,,,,
  R3,2027-01-04,Rossi,Gina Rossi,Paolo Rossi,2027-01-13,,,,yes,,
  R4,2027-01-04,Okafor,Ada Okafor,Ben Okafor,2027-01-13,,,,yes,,

  """

// The Murphys are promised two popular Masses, and the other two families a shared one.
fn with_january_promised(scene: fn()) {
  with_parish(half_year, january, () => {
    expect output_of("record p") == "Recorded 4 new decisions.\n"
    scene()
  })
}

test "a stricter policy leaves celebrated Masses in the plan, and counts them" with scenarios {
  with_january_promised(() => {
    write_settings(Settings { ..half_year, popular_masses: 1, sharing: none })
    write_requests(
      january + """
        R5,2027-01-25,Murphy,Sean Murphy,Liam Murphy,2027-02-07,,yes,,,,
        R6,2027-01-25,Murphy,Sean Murphy,Rose Murphy,2027-02-14,,,3,,,
        R7,2027-01-26,Rossi,Gina Rossi,Anna Rossi,2027-02-10,,,,yes,,
        R8,2027-01-27,Okafor,Ada Okafor,Joy Okafor,2027-02-10,,,,yes,,

        """
    )
    expect output_of("plan p", today: "2027-02-01") == """
      DRAFT: 2 new decisions may change until you run `intentions record`.

      Waiting: 2
        R5: Liam Murphy, from Sean Murphy
          Waiting for Sunday, February 7, 2027: the family has had its share of the popular Masses
        R8: Joy Okafor, from Ada Okafor
          Waiting for Wednesday, February 10, 2027: no Mass that was asked for has room

      Forwarded: 0

      Placed: 6
        R1: John Murphy, from Kate Murphy
          Sunday, January 17, 2027 at 10:00 AM
        R2: Nora Murphy, from Kate Murphy
          Sunday, January 10, 2027 at 10:00 AM
        R3: Paolo Rossi, from Gina Rossi
          Wednesday, January 13, 2027 at 8:00 AM
        R4: Ben Okafor, from Ada Okafor
          Wednesday, January 13, 2027 at 8:00 AM
        R6: Rose Murphy, from Sean Murphy
          Wednesday, February 17, 2027 at 8:00 AM, moved from Sunday, February 14, 2027
        R7: Anna Rossi, from Gina Rossi
          Wednesday, February 10, 2027 at 8:00 AM

      """
  })
}

test "a stricter policy changes no bulletin or letter of a Mass today or earlier" with scenarios {
  with_january_promised(() => {
    letters = output_of("confirmations p", today: "2027-01-17")
    write_settings(Settings { ..half_year, popular_masses: 1, sharing: none })
    expect output_of("confirmations p", today: "2027-01-17") == letters
    expect output_of("bulletin p --from 2027-01-10 --through 2027-01-17", today: "2027-01-17")
      == """
        Sunday, January 10, 2027
          10:00 AM  Nora Murphy

        Wednesday, January 13, 2027
           8:00 AM  Shared Mass: Paolo Rossi; Ben Okafor

        Sunday, January 17, 2027
          10:00 AM  John Murphy

        """
  })
}

test "a stricter policy is refused over the promise that is still to come" with scenarios {
  with_january_promised(() => {
    write_settings(Settings { ..half_year, popular_masses: 1 })
    expect run_command("plan p --today 2027-01-16")
      == broken("R1", "its Mass is over the family's share of the popular Masses")

    // Releasing the celebrated one, as if it hadn't been offered, gives the share back.
    _ = output_of("release p R2")
    expect output_of("plan p", today: "2027-01-16").starts_with("Waiting: 1\n  R2: ")
  })
}

test "a celebrated Mass is still shared only if every donor agreed" with scenarios {
  with_january_promised(() => {
    write_requests(january.replace("Ben Okafor,2027-01-13,,,,yes", "Ben Okafor,2027-01-13,,,,"))
    expect run_command("plan p --today 2027-02-01")
      == broken("R4", "its Mass is now reserved, or can't be shared as it was")
  })
}

test "a bulletin that runs past the schedule says where that ends" with scenarios {
  with_parish(half_year, "{columns}\n", () => {
    last_mass = "Wednesday, June 30, 2027\n   8:00 AM  (open)\n"
    ending = "\nThe schedule ends on 2027-06-30, so later days aren't listed.\n"
    expect output_of("bulletin p --from 2027-06-28 --through 2027-06-30", today: "2027-06-20")
      == last_mass
    expect output_of("bulletin p --from 2027-06-28 --through 2027-07-04", today: "2027-06-20")
      == last_mass + ending
    expect output_of("bulletin p --from 2027-07-05 --through 2027-07-11", today: "2027-06-20")
      == "No Masses are scheduled from 2027-07-05 to 2027-07-11.\n" + ending
  })
}

test "a request whose last date is today isn't told that the date has passed" with scenarios {
  rows = """
    {columns}
    R1,2027-02-07,Nguyen,Lan Nguyen,Minh Nguyen,2027-02-07,,,,,yes,
    R2,2027-02-07,Rossi,Gina Rossi,Paolo Rossi,2027-02-03,,,4,,,
    R3,2027-02-07,Okafor,Ada Okafor,Ben Okafor,2027-02-03,,,3,,,

    """
  with_parish(half_year, rows, () => {
    expect output_of("plan p", today: "2027-02-07") == """
      Waiting: 3
        R1: Minh Nguyen, from Lan Nguyen
          Waiting for Sunday, February 7, 2027: a Mass can't be booked on the day itself
        R2: Paolo Rossi, from Gina Rossi
          Waiting for Wednesday, February 3, 2027: a Mass can't be booked on the day itself
        R3: Ben Okafor, from Ada Okafor
          Waiting for Wednesday, February 3, 2027: the date has passed

      Forwarded: 0

      Placed: 0

      """
    expect output_of("confirmations p", today: "2027-02-07")
        .count("waiting list, because a Mass can't be booked on the day itself.\n")
      == 2
    expect output_of("plan p", today: "2027-02-08").count(": the date has passed\n") == 3
  })
}

test "a request isn't told that there is no Mass at its date when today has one" with scenarios {
  rows = """
    {columns}
    R1,2027-02-07,Nguyen,Lan Nguyen,Minh Nguyen,2027-02-07,,,1,,yes,
    R2,2027-02-07,Rossi,Gina Rossi,Paolo Rossi,2027-02-08,,,,,,

    """
  with_parish(half_year, rows, () => {
    expect output_of("plan p", today: "2027-02-07") == """
      Waiting: 2
        R1: Minh Nguyen, from Lan Nguyen
          Waiting for Sunday, February 7, 2027: its remaining dates have no Mass
        R2: Paolo Rossi, from Gina Rossi
          Waiting for Monday, February 8, 2027: there is no Mass at that date and time

      Forwarded: 0

      Placed: 0

      """
  })
}

// All of 2027, in which a family may have two of the Sundays.
const whole_year = Settings {
  from: "2027-01-01",
  through: "2027-12-31",
  weekly: [every_weekday, popular_sunday],
  popular_masses: 2,
  per: "year",
}

const series_columns = "{columns},repeats,masses"

const three_series = """
  {series_columns}
  R1,2027-01-06,Murphy,Kate Murphy,John Murphy,2027-03-07,10:00,yes,,,,30,yearly,3
  R2,2027-01-04,Rossi,Gina Rossi,Paolo Rossi,2027-01-31,10:00,,,,,,monthly,4
  R3,2027-01-05,Okafor,Ada Okafor,Ben Okafor,2027-02-21,10:00,,,,yes,50.03,weekly,5

  """

test "the plan lists the later Masses that are beyond the schedule last" with scenarios {
  with_parish(whole_year, three_series, () => {
    expect output_of("plan p") == """
      DRAFT: 10 new decisions may change until you run `intentions record`.

      Waiting: 0

      Forwarded: 3
        R3/2: Ben Okafor, from Ada Okafor
          To be sent elsewhere
        R3/3: Ben Okafor, from Ada Okafor
          To be sent elsewhere
        R3/5: Ben Okafor, from Ada Okafor
          To be sent elsewhere

      Placed: 7
        R1: John Murphy, from Kate Murphy
          Sunday, March 7, 2027 at 10:00 AM
        R2: Paolo Rossi, from Gina Rossi
          Sunday, January 31, 2027 at 10:00 AM
        R2/2: Paolo Rossi, from Gina Rossi
          Sunday, February 28, 2027 at 10:00 AM
        R2/3: Paolo Rossi, from Gina Rossi
          Wednesday, March 31, 2027 at 8:00 AM
        R2/4: Paolo Rossi, from Gina Rossi
          Friday, April 30, 2027 at 8:00 AM
        R3: Ben Okafor, from Ada Okafor
          Sunday, February 21, 2027 at 10:00 AM
        R3/4: Ben Okafor, from Ada Okafor
          Sunday, March 14, 2027 at 10:00 AM

      Later: 2
        R1/2: John Murphy, from Kate Murphy
          Waiting for Tuesday, March 7, 2028: the schedule doesn't reach all of its dates yet
        R1/3: John Murphy, from Kate Murphy
          Waiting for Wednesday, March 7, 2029: the schedule doesn't reach all of its dates yet

      """
  })
}

test "each Mass of a series is decided by itself, and forwarded with its own part" with scenarios {
  with_parish(whole_year, three_series, () => {
    expect output_of("record p") == "Recorded 10 new decisions.\n"
    expect output_of("forwarding p", today: "2027-01-08") == """
      3 requests to send elsewhere

      R3/2: Ben Okafor, from Ada Okafor
        Asked for Sunday, February 28, 2027 at 10:00 AM
        Decided on 2027-01-07
        Offering: 10.01
        The donor hasn't agreed to a shared Mass.

      R3/3: Ben Okafor, from Ada Okafor
        Asked for Sunday, March 7, 2027 at 10:00 AM
        Decided on 2027-01-07
        Offering: 10.01
        The donor hasn't agreed to a shared Mass.

      R3/5: Ben Okafor, from Ada Okafor
        Asked for Sunday, March 21, 2027 at 10:00 AM
        Decided on 2027-01-07
        Offering: 10.00
        The donor hasn't agreed to a shared Mass.

      """
  })
}

test "a later Mass is placed once the schedule reaches it, and only that is news" with scenarios {
  with_parish(whole_year, three_series, () => {
    _ = output_of("record p")
    expect output_of("confirmations p --since 2027-12-01", today: "2027-12-01")
      == "There are no letters.\n"

    write_settings(Settings { ..whole_year, through: "2028-12-31" })
    first_row = "R4,2027-11-20,Nguyen,Lan Nguyen,Minh Nguyen,2028-03-07,,yes,,,,10,,"
    write_requests(([series_columns, first_row] + three_series.lines()[1..]).join("\n"))
    expect output_of("confirmations p --since 2027-12-01", today: "2027-12-01") == """
      DRAFT: 1 new decision may change until you run `intentions record`.

      Dear Lan Nguyen,
      Thank you for your Mass request (R4): Minh Nguyen
      You asked for Tuesday, March 7, 2028.
      It is on our waiting list, because no Mass that was asked for has room.
      We have noted your offering of 10.00.

      ---

      Dear Kate Murphy,
      Thank you for your request for 3 Masses (R1): John Murphy
      2. The Mass will be on Tuesday, March 7, 2028 at 8:00 AM.
      3. You asked for Wednesday, March 7, 2029. It is on our waiting list, because the schedule doesn't reach all of its dates yet.
      We have noted your offering of 30.00.

      """
  })
}

test "a series gets one letter, with a line for each Mass" with scenarios {
  rows = """
    {series_columns}
    R1,2027-01-04,Rossi,Gina Rossi,Paolo Rossi,2027-02-06,,,1,,,30,monthly,3
    R2,2027-01-18,Murphy,Kate Murphy,Nora Murphy,2028-02-29,,yes,,,,,yearly,2
    R3,2027-01-04,Okafor,Ada Okafor,Ben Okafor,2027-01-12,,yes,,,,20,yearly,2

    """
  promises = `{"promises": {"R1": {"made": "2027-01-07", "decision": `
    + `{"mass": {"date": "2027-02-07", "time": "10:00:00", "place": ""}}},`
    + `"R3": {"made": "2027-01-05", "decision": `
    + `{"mass": {"date": "2027-01-12", "time": "08:00:00", "place": ""}}}}}`
  with_parish(whole_year, rows, () => {
    write_file("p/promises.json", promises)
    expect output_of("confirmations p --since 2027-01-07", today: "2027-01-20") == """
      DRAFT: 2 new decisions may change until you run `intentions record`.

      Dear Gina Rossi,
      Thank you for your request for 3 Masses (R1): Paolo Rossi
      1. The Mass will be on Sunday, February 7, 2027 at 10:00 AM. You asked for Saturday, February 6, 2027, and agreed that it could be moved.
      2. The Mass will be on Friday, March 5, 2027 at 8:00 AM. You asked for Saturday, March 6, 2027, and agreed that it could be moved.
      3. The Mass will be on Tuesday, April 6, 2027 at 8:00 AM.
      We have noted your offering of 30.00.

      ---

      Dear Kate Murphy,
      Thank you for your request for 2 Masses (R2): Nora Murphy
      1. You asked for Tuesday, February 29, 2028. It is on our waiting list, because the schedule doesn't reach all of its dates yet.
      2. You asked for Wednesday, February 28, 2029. It is on our waiting list, because the schedule doesn't reach all of its dates yet.

      """
  })
}

test "a series can grow, but can't be shortened past a promise until it's released" with scenarios {
  with_parish(whole_year, three_series.replace("monthly,4", ","), () => {
    expect output_of("record p") == "Recorded 7 new decisions.\n"
    write_requests(three_series.replace("monthly,4", "monthly,3"))
    expect output_of("record p") == "Recorded 1 new decision.\n"
    write_requests(three_series)
    expect output_of("record p") == "Recorded 1 new decision.\n"

    // R2 was received first, but R3/2 was promised February 28 before R2 became a series.
    expect output_of("plan p")
      .contains("Waiting for Sunday, February 28, 2027: no Mass that was asked for has room")

    write_requests(three_series.replace("monthly,4", "monthly,3"))
    expect run_command("plan p --today 2027-12-01")
      == refusal_with_hint("request R2/4 has a promise, but isn't in requests.csv")
    expect output_of("release p R2/4") == "Released the promise to request R2/4.\n"
    expect output_of("record p") == "Recorded 0 new decisions.\n"
  })
}

test "a series is refused if it may move too far, or has another row's id" with scenarios {
  row = "R1,2027-01-04,Rossi,Gina Rossi,Paolo Rossi,2027-02-07,,,4,yes,,,weekly,3"
  with_parish(whole_year, "{series_columns}\n{row}\n", () => {
    expect run_command("plan p")
      == refusal("requests.csv: request R1 is weekly, so may_move_days can't be above 3")
    write_requests(three_series.replace("R1,", "R2/4,"))
    expect run_command("plan p") == refusal("two requests have the id R2/4")
  })
}

const vigil = Weekly { days: ["saturday"], time: "17:00", popular: true }

// With a Mass every day, a request that strays from its day of the week would find one.
const daily = Settings { weekly: [every_weekday, vigil, popular_sunday] }

const weeks_columns = "id,received,family,donor,intention,date,time,anniversary,may_move_days,may_move_weeks,may_share,may_forward,offering"

test "a request for whole weeks gets a Sunday, is forwarded or waits" with scenarios {
  rows = """
    {weeks_columns}
    R1,2027-01-06,Nguyen,Lan Nguyen,Minh Nguyen,2027-03-14,10:00,yes,,,,,10
    R2,2027-01-02,Murphy,Kate Murphy,John Murphy,2027-03-14,10:00,,,1,,,10
    R3,2027-01-03,Rossi,Gina Rossi,Paolo Rossi,2027-03-14,10:00,,7,,,,10
    R4,2027-01-04,Okafor,Ada Okafor,Ben Okafor,2027-03-14,,,0,1,,,10
    R5,2027-01-05,Kowalski,Jan Kowalski,Maria Kowalska,2027-03-14,10:00,,,1,,yes,10
    R6,2027-01-05,Silva,Rui Silva,Ana Silva,2027-03-14,,,,1,,,10

    """
  with_parish(daily, rows, () => {
    expect output_of("plan p") == """
      DRAFT: 5 new decisions may change until you run `intentions record`.

      Waiting: 1
        R6: Ana Silva, from Rui Silva
          Waiting for Sunday, March 14, 2027: no Mass that was asked for has room

      Forwarded: 1
        R5: Maria Kowalska, from Jan Kowalski
          To be sent elsewhere

      Placed: 4
        R1: Minh Nguyen, from Lan Nguyen
          Sunday, March 14, 2027 at 10:00 AM
        R2: John Murphy, from Kate Murphy
          Sunday, March 7, 2027 at 10:00 AM, moved from Sunday, March 14, 2027 at 10:00 AM
        R3: Paolo Rossi, from Gina Rossi
          Monday, March 15, 2027 at 8:00 AM, moved from Sunday, March 14, 2027 at 10:00 AM
        R4: Ben Okafor, from Ada Okafor
          Sunday, March 21, 2027 at 10:00 AM, moved from Sunday, March 14, 2027

      """
    expect output_of("record p") == "Recorded 5 new decisions.\n"

    write_requests(rows.replace("Ana Silva,2027-03-14,,,,1", "Ana Silva,2027-03-14,,,,2"))
    expect output_of("confirmations p --since 2027-01-08", today: "2027-01-08") == """
      DRAFT: 1 new decision may change until you run `intentions record`.

      Dear Rui Silva,
      Thank you for your Mass request (R6): Ana Silva
      The Mass will be on Sunday, March 28, 2027 at 10:00 AM.
      You asked for Sunday, March 14, 2027, and agreed that it could be moved.
      We have noted your offering of 10.00.

      """
  })
}

test "a request moves by weeks to make room, or to a month with a share left" with scenarios {
  rows = """
    {weeks_columns}
    R1,2027-01-02,Murphy,Kate Murphy,John Murphy,2027-03-14,10:00,,,1,,,
    R2,2027-01-03,Rossi,Gina Rossi,Paolo Rossi,2027-03-14,10:00,,,,,,
    R3,2027-01-04,Rossi,Gina Rossi,Lucia Rossi,2027-03-21,10:00,,,2,,,
    R4,2027-01-05,Okafor,Ada Okafor,Ben Okafor,2027-04-14,,,,,,,
    R5,2027-01-06,Silva,Rui Silva,Ana Silva,2027-04-14,,,,1,,,

    """
  with_parish(daily, rows, () => {
    expect output_of("plan p") == """
      DRAFT: 5 new decisions may change until you run `intentions record`.

      Waiting: 0

      Forwarded: 0

      Placed: 5
        R1: John Murphy, from Kate Murphy
          Sunday, March 7, 2027 at 10:00 AM, moved from Sunday, March 14, 2027 at 10:00 AM
        R2: Paolo Rossi, from Gina Rossi
          Sunday, March 14, 2027 at 10:00 AM
        R3: Lucia Rossi, from Gina Rossi
          Sunday, April 4, 2027 at 10:00 AM, moved from Sunday, March 21, 2027 at 10:00 AM
        R4: Ben Okafor, from Ada Okafor
          Wednesday, April 14, 2027 at 8:00 AM
        R5: Ana Silva, from Rui Silva
          Wednesday, April 7, 2027 at 8:00 AM, moved from Wednesday, April 14, 2027

      """
  })
}

test "another hour on the day comes before another week" with scenarios {
  rows = """
    {weeks_columns}
    R1,2027-01-02,Murphy,Kate Murphy,John Murphy,2027-03-14,12:00,,,1,,,
    R2,2027-01-03,Rossi,Gina Rossi,Paolo Rossi,2027-03-14,12:00,,,1,,,
    R3,2027-01-04,Okafor,Ada Okafor,Ben Okafor,2027-03-14,12:00,,,52,,,
    R4,2027-01-05,Silva,Rui Silva,Ana Silva,2027-03-14,12:00,,2,0,,,

    """
  noon = Weekly { ..popular_sunday, time: "12:00" }
  with_parish(Settings { weekly: daily.weekly + [noon] }, rows, () => {
    expect output_of("plan p") == """
      DRAFT: 4 new decisions may change until you run `intentions record`.

      Waiting: 0

      Forwarded: 0

      Placed: 4
        R1: John Murphy, from Kate Murphy
          Sunday, March 14, 2027 at 12:00 PM
        R2: Paolo Rossi, from Gina Rossi
          Sunday, March 14, 2027 at 10:00 AM, moved from Sunday, March 14, 2027 at 12:00 PM
        R3: Ben Okafor, from Ada Okafor
          Sunday, March 7, 2027 at 12:00 PM, moved from Sunday, March 14, 2027 at 12:00 PM
        R4: Ana Silva, from Rui Silva
          Monday, March 15, 2027 at 8:00 AM, moved from Sunday, March 14, 2027 at 12:00 PM

      """
  })
}

test "a request for whole weeks waits by its last date" with scenarios {
  rows = """
    {weeks_columns}
    R1,2027-03-01,Murphy,Kate Murphy,John Murphy,2027-04-04,,,,1,,yes,
    R2,2027-03-02,Rossi,Gina Rossi,Paolo Rossi,2027-04-05,,,,1,,yes,
    R3,2027-03-03,Okafor,Ada Okafor,Ben Okafor,2027-04-04,,,,2,,yes,
    R4,2027-03-04,Nguyen,Lan Nguyen,Minh Nguyen,2027-04-25,,,,,,,
    R5,2027-03-05,Silva,Rui Silva,Ana Silva,2027-04-25,,,,1,,yes,

    """
  with_parish(daily, rows, () => {
    expect output_of("plan p", today: "2027-04-12") == """
      DRAFT: 2 new decisions may change until you run `intentions record`.

      Waiting: 3
        R1: John Murphy, from Kate Murphy
          Waiting for Sunday, April 4, 2027: the date has passed
        R2: Paolo Rossi, from Gina Rossi
          Waiting for Monday, April 5, 2027: a Mass can't be booked on the day itself
        R5: Ana Silva, from Rui Silva
          Waiting for Sunday, April 25, 2027: the schedule doesn't reach all of its dates yet

      Forwarded: 0

      Placed: 2
        R3: Ben Okafor, from Ada Okafor
          Sunday, April 18, 2027 at 10:00 AM, moved from Sunday, April 4, 2027
        R4: Minh Nguyen, from Lan Nguyen
          Sunday, April 25, 2027 at 10:00 AM

      """
  })
}

test "a row with both days and weeks, or with too many weeks, is refused" with scenarios {
  (cells, message) = each(
    ("3,1", "can't have both may_move_days and may_move_weeks above 0"),
    (",53", "must have a whole number from 0 to 52 for may_move_weeks"),
  )
  row = "R1,2027-01-02,Murphy,Kate Murphy,John Murphy,2027-03-14,10:00,,{cells},,,"
  with_parish(daily, "{weeks_columns}\n{row}\n", () => {
    expect run_command("plan p") == refusal("requests.csv: request R1 {message}")
  })
}

test "a promised Monday has to be released before its row can ask for Sundays" with scenarios {
  rows = """
    {weeks_columns}
    R1,2027-01-02,Murphy,Kate Murphy,John Murphy,2027-03-14,,,,,,,
    R2,2027-01-02,Silva,Rui Silva,Ana Silva,2027-03-14,,,7,,,,

    """
  with_parish(daily, rows, () => {
    _ = output_of("record p")
    write_requests(rows.replace(",7,,", ",,1,"))
    expect run_command("plan p --today 2027-01-07")
      == broken("R2", "its Mass isn't one that the request now asks for")
    _ = output_of("release p R2")
    expect output_of("plan p").contains("Sunday, March 7, 2027 at 10:00 AM, moved from Sunday")
  })
}

// No command prints a report or records anything.
fn expect_refused(message: Str) {
  for command in ["plan p", the_8th, "confirmations p", "forwarding p", "record p"] {
    expect run_command("{command} --today 2027-01-07") == refusal(message)
  }

  expect read_file("p/promises.json") is none
}

fn ditto_marks_on(line: Int) -> Text {
  "requests.csv: the row that begins on line {line} seems to have another row inside it. "
    + `Ditto marks (") do that, so write out what they stand for`
}

test "ditto marks for a donor are refused with their line" with scenarios {
  rows = """
    {columns}
    R1,2027-01-04,Murphy,Kate Murphy,John Murphy,2027-03-01,,,,,,10
    R2,2027-01-04,Murphy,",Mary Murphy,2027-03-03,,,,,,10
    R3,2027-01-04,Murphy,",Pat Murphy,2027-03-05,,,,,,10

    """
  with_parish(Settings {}, rows, () => expect_refused(ditto_marks_on(3)))
}

test "ditto marks in an ignored column are refused with their line" with scenarios {
  rows = """
    {columns},notes
    R1,2027-01-04,Murphy,Kate Murphy,John Murphy,2027-03-01,,,,,,10,cash
    R2,2027-01-04,Rossi,Gina Rossi,Paolo Rossi,2027-03-03,,,,,,10,by check
    R3,2027-01-04,Silva,Rui Silva,Ana Silva,2027-03-05,,,,,,10,"
    R4,2027-01-04,Okafor,Ada Okafor,Ben Okafor,2027-03-08,,,,,,10,"

    """
  with_parish(Settings {}, rows, () => expect_refused(ditto_marks_on(4)))
}

const easter_requests = """
  {columns}
  R1,2027-01-04,Murphy,Kate Murphy,John Murphy,2027-03-28,10:00,,,,,10
  R2,2027-01-05,Rossi,Gina Rossi,Paolo Rossi,2027-03-28,10:00,,,,,10

  """

test "a special Mass needs a place if the weekly Mass at its hour has one" with scenarios {
  easter = Special { date: "2027-03-28", time: "10:00" }
  special = each(
    Special { ..easter, popular: true },
    Special { ..easter, reserved_for: "The people of the parish" },
  )
  with_parish(
    Settings { special: [special] }.at("St. Mary"),
    easter_requests,
    () => expect_refused(
      "parish.json: the special Mass on 2027-03-28 needs a place, since the weekly Mass at that time has one"
    ),
  )
}

test "other special Masses need no place" with scenarios {
  parish = Settings {
    weekly: Settings {}.at("St. Mary").weekly + [Weekly { days: ["sunday"], time: "10:00" }],
    special: [
      Special { date: "2027-03-26", time: "08:00" },
      Special { date: "2027-03-28", time: "06:00" },
      Special { date: "2027-03-28", time: "10:00", reserved_for: "The people of the parish" },
    ],
    canceled: [Canceled { date: "2027-03-26" }],
  }

  with_parish(parish, easter_requests.lines()[..2].join("\n"), () => {
    expect output_of("bulletin p --from 2027-03-26 --through 2027-03-28") == """
      DRAFT: 1 new decision may change until you run `intentions record`.

      Friday, March 26, 2027
         8:00 AM  (open)

      Sunday, March 28, 2027
         6:00 AM  (open)
        10:00 AM  The people of the parish
        10:00 AM  [St. Mary] John Murphy

      """
  })
}

test "a series under the headings Repeats and Masses is refused" with scenarios {
  row = "R1,2027-01-04,Murphy,Kate Murphy,John Murphy,2027-03-01,,,,,,30,weekly,3\n"
  with_parish(Settings {}, "{columns},Repeats,Masses\n{row}", () => {
    expect_refused(`requests.csv: the heading "Repeats" must be spelled repeats`)
  })
}

test "weeks under the heading May Move Weeks are refused" with scenarios {
  rows = """
    {columns},May Move Weeks
    R1,2027-01-04,Nguyen,Lan Nguyen,Minh Nguyen,2027-03-07,10:00,yes,,,,10,
    R2,2027-01-05,Rossi,Gina Rossi,Paolo Rossi,2027-03-07,10:00,,,,yes,10,1

    """
  with_parish(Settings {}, rows, () => {
    expect_refused(`requests.csv: the heading "May Move Weeks" must be spelled may_move_weeks`)
  })
}

const names_typed_twice = """
  {columns}
  R1,2027-01-04,Yılmaz,Ayşe Yılmaz,Ali Yılmaz,2027-03-07,10:00,,,,,10
  R2,2027-01-05,YILMAZ,Ayşe Yılmaz,Can Yılmaz,2027-03-14,10:00,,,,,10
  R3,2027-01-06,Rossi,Gina Rossi,Paolo Rossi,2027-03-14,10:00,,,,yes,10
  R4,2027-01-06,İpek,Elif İpek,Ece İpek,2027-03-21,10:00,,,,,10
  R5,2027-01-06,ipek,Elif İpek,Efe İpek,2027-03-28,10:00,,,,yes,10
  R6,2027-01-06,O'Neil-Roy,Ann Roy,Tom Roy,2027-04-04,10:00,,,,,10
  R7,2027-01-06,O\u{ff07}Neil\u{2212}Roy,Ann Roy,Sue Roy,2027-04-11,10:00,,,,yes,10
  R8,2027-01-06,Núñez,Eva Núñez,Luis Núñez,2027-04-18,10:00,,,,,10
  R9,2027-01-06,Nunez,Joe Nunez,Rita Nunez,2027-04-25,10:00,,,,,10

  """

test "a name in capitals, or with another apostrophe, gets no second share" with scenarios {
  with_parish(Settings {}, names_typed_twice, () => {
    expect output_of("plan p") == """
      DRAFT: 8 new decisions may change until you run `intentions record`.

      Waiting: 1
        R2: Can Yılmaz, from Ayşe Yılmaz
          Waiting for Sunday, March 14, 2027 at 10:00 AM: no Mass that was asked for has room

      Forwarded: 2
        R5: Efe İpek, from Elif İpek
          To be sent elsewhere
        R7: Sue Roy, from Ann Roy
          To be sent elsewhere

      Placed: 6
        R1: Ali Yılmaz, from Ayşe Yılmaz
          Sunday, March 7, 2027 at 10:00 AM
        R3: Paolo Rossi, from Gina Rossi
          Sunday, March 14, 2027 at 10:00 AM
        R4: Ece İpek, from Elif İpek
          Sunday, March 21, 2027 at 10:00 AM
        R6: Tom Roy, from Ann Roy
          Sunday, April 4, 2027 at 10:00 AM
        R8: Luis Núñez, from Eva Núñez
          Sunday, April 18, 2027 at 10:00 AM
        R9: Rita Nunez, from Joe Nunez
          Sunday, April 25, 2027 at 10:00 AM

      """
  })
}

test "a second share that was promised to a name in capitals is reported, not lost" with scenarios {
  rows = names_typed_twice.lines()[..3].join("\n")
  with_parish(Settings {}, rows.replace("YILMAZ", "Other"), () => {
    _ = output_of("record p")
    write_requests(rows)
    expect run_command("plan p --today 2027-01-07")
      == broken("R2", "its Mass is over the family's share of the popular Masses")
    expect output_of("plan p", today: "2027-03-14").contains("Placed: 2")

    write_settings(Settings { exceptions: Map.of_pairs([("Yilmaz", 2)]) })
    expect output_of("plan p").contains("Placed: 2")
  })
}

test "direction marks don't show in the bulletin or a letter" with scenarios {
  rows = """
    {columns},Notes
    R1,2027-01-04,Murphy,\u{202a}Kate Murphy\u{202c},† John \u{200f} Murphy\u{200e},2027-03-01,,,,,,10,"Paid 2027-01-04,
    by check"
    R2,2027-01-04,Rossi,Gina Rossi,"Ada, Bea, Carlo, Dino, Elsa, Fabio, Gino,
    Ida, Leo, Mia, Nino, Olga, Pia, and Rita Rossi",2027-03-03,,,,,,10,

    """
  with_parish(Settings {}, rows, () => {
    expect output_of("bulletin p --from 2027-03-01 --through 2027-03-01")
      .ends_with("   8:00 AM  † John Murphy\n")
    expect output_of("confirmations p") == """
      DRAFT: 2 new decisions may change until you run `intentions record`.

      Dear Kate Murphy,
      Thank you for your Mass request (R1): † John Murphy
      The Mass will be on Monday, March 1, 2027 at 8:00 AM.
      We have noted your offering of 10.00.

      ---

      Dear Gina Rossi,
      Thank you for your Mass request (R2): Ada, Bea, Carlo, Dino, Elsa, Fabio, Gino, Ida, Leo, Mia, Nino, Olga, Pia, and Rita Rossi
      The Mass will be on Wednesday, March 3, 2027 at 8:00 AM.
      We have noted your offering of 10.00.

      """
  })
}

test "an intention of only direction marks and spaces is refused" with scenarios {
  row = "R1,2027-01-04,Murphy,Kate Murphy,\u{200e} \u{202c},2027-03-01,,,,,,10\n"
  with_parish(
    Settings {},
    "{columns}\n{row}",
    () => expect_refused("requests.csv: intention: can't be blank, on line 2"),
  )
}

// As it was saved for a request whose id and place each end in a direction mark.
const marked_promise =
  `{"promises": {"R1\u200e": {"decision": {"mass": {"date": "2027-03-01", "time": "08:00:00", `
    + `"place": "St. Mary\u200e"}}, "made": "2027-01-07"}}}`

test "a promise whose id and place have direction marks is still kept" with scenarios {
  row = "R1\u{200e},2027-01-04,Murphy,Kate Murphy,John Murphy,2027-03-01,,,,,,10\n"
  with_parish(Settings {}.at("St. Mary\u{200e}"), "{columns}\n{row}", () => {
    write_file("p/promises.json", marked_promise)
    expect output_of("plan p")
      == "Waiting: 0\n\nForwarded: 0\n\nPlaced: 1\n"
        + "  R1: John Murphy, from Kate Murphy\n    Monday, March 1, 2027 at 8:00 AM, St. Mary\n"
    expect output_of("record p") == "Recorded 0 new decisions.\n"
  })
}

type Day = Int where 5 <= it <= 10
type Wish = anniversary | fixed | flexible
data Arrival { is_murphy: Bool, day: Day, wish: Wish, may_share: Bool, may_forward: Bool }
type Step = arrive(Arrival) | next_day | record | release(u8)
type Steps = List<Step> where it.size <= 12

fn Arrival.row(self, id: Str, today: Date) -> Text {
  family = if @is_murphy { "Murphy" } else { "Kim" }
  timing = "{@wish is :anniversary},{if @wish is :flexible { 2 } else { 0 }}"
  "{id},{today},{family},Donor,For {id},{march(@day)},,{timing},{@may_share},{@may_forward},\n"
}

// The reports of a book, as the command should print them.
fn expect_reports(book: Book) {
  today = "{book.today}"
  for (command, report) in [
    ("plan p", reports.overview(book)),
    ("bulletin p --from 2027-03-05 --through 2027-03-10", bulletin.text(book, march(5), march(10))),
    ("confirmations p --since {today}", reports.confirmations(book, book.today)),
    ("forwarding p --since {today}", reports.forwarding_list(book, book.today)),
  ] {
    output = output_of(command, today)
    is_draft = output.starts_with("DRAFT: ")
    expect is_draft == (book.unrecorded_count() > 0)
    expect (if is_draft { output.cut_text("\n\n").1 else "" } else { output }) == report
  }
}

test "over any run of days, the command agrees with a parish that's kept in memory" (steps: Steps)
    with scenarios {
  with_example(() => {
    var rows = copy example_requests, today = march(3)
    var parish = Parish { ..parish_file.read(example_settings), requests: requests_file.read(rows) }
    for step in [Step.record] + steps {
      match step {
        :arrive(arrival) => {
          rows.add(arrival.row("R{parish.requests.size + 1}", today))
          write_requests(rows)
          parish.requests.push(requests_file.read(rows)[parish.requests.size])
        }
        :next_day => today = shifted(today, 1)
        :record => {
          planned = book.plan(parish, today)
          expect output_of("record p", "{today}")
            .starts_with("Recorded {planned.unrecorded_count()} ")
          for at, edit request in parish.requests {
            request.terms.promise = planned.promise_for(at)
          }
        }
        :release(number) => {
          edit request = parish.requests[Int(number) % parish.requests.size]
          exit_code = run_command("release p {request.id}").exit_code
          expect exit_code == if request.terms.promise.take() is none { 1 } else { 0 }
        }
      }

      expect_reports(book.plan(parish, today))
    }
  })
}

// Leaves the folder with some promises, and one request that has none yet.
fn with_history(scene: fn()) {
  with_example(() => {
    _ = output_of("record p")
    write_requests(example_requests + anniversary_on_the_8th)
    scene()
  })
}

table Concurrent  | arguments: Str {
  plan            | "plan p --today 2027-01-08"
  record          | "record p --today 2027-01-08"
  release_one     | "release p R1"
  release_another | "release p R2"
}

test "two commands at once act as if one ran after the other" (
  first: Concurrent,
  second: Concurrent,
) with scenarios {
  with_history(() => check_concurrent(first.arguments, second.arguments))
}

test "whatever fails, the new promises are all saved or none are" with scenarios {
  with_history(() => check_all_or_nothing(Concurrent.record.arguments, reads: [
    Concurrent.plan.arguments,
  ]))
}
