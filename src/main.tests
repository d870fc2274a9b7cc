// Runs the real command on a simulated machine, whose folder p holds a parish. This file has the
// setup, and the tests of the command line itself. The rest are in command/, by subject.
import server/scenarios { CommandResult, read_file, run_command, write_file }
import ./command/parishes { Settings }

pub const example_settings: Str = embed "../example/parish.json"
pub const example_requests: Str = embed "../example/requests.csv"

// The heading line of a list that has only the columns that can't be absent.
pub const columns = "id,received,family,donor,intention,date,time,anniversary,may_move_days,may_share,may_forward,offering"

fn with_files(settings: Str, requests: Str, scene: fn()) {
  files = [("p/parish.json", settings), ("p/requests.csv", requests)]
  scenarios.run(main, autostart: false, files: files.map(x => (x.0, x.1.bytes)), scene)
}

pub fn with_example(scene: fn()) { with_files(example_settings, example_requests, scene) }

pub fn with_parish(settings: Settings, requests: Str, scene: fn()) {
  with_files(settings.to_json(), requests, scene)
}

pub fn write_settings(settings: Settings) { write_file("p/parish.json", settings.to_json()) }

pub fn write_requests(requests: Str) { write_file("p/requests.csv", requests) }

pub fn output_of(command: Str, today: Str = "2027-01-07") -> Text {
  result = run_command("{command} --today {today}")
  expect result.exit_code == 0 and result.stderr == ""
  result.stdout
}

pub fn refusal(message: Str, exit_code: u8 = 1) -> CommandResult {
  CommandResult { exit_code, stderr: "intentions: {message}\n" }
}

pub fn refusal_with_hint(problem: Str) -> CommandResult {
  refusal("{problem}. Undo the change, or take the promise back with `intentions release`")
}

pub fn broken(id: Str, why: Str) -> CommandResult {
  refusal_with_hint("the promise to request {id} can't be kept: {why}")
}

// No command prints a report or records anything.
pub fn expect_refused(message: Str) {
  one_day = "bulletin p --from 2027-03-08 --through 2027-03-08"
  for command in ["plan p", one_day, "confirmations p", "forwarding p", "record p"] {
    expect run_command("{command} --today 2027-01-07") == refusal(message)
  }

  expect read_file("p/promises.json") is none
}

test "each report is printed" with scenarios {
  with_example(() => {
    expect output_of("record p") == "Recorded 6 new decisions.\n"
    expect output_of("plan p").starts_with("Waiting: 1\n  R4: In thanksgiving, from Ada Okafor\n")
    expect output_of("bulletin p --from 2027-03-07 --through 2027-03-08") == """
      Sunday, March 7, 2027
         8:00 AM  The people of the parish
        10:00 AM  † Minh Nguyen

      Monday, March 8, 2027
         8:00 AM  † John Murphy

      """
    expect output_of("confirmations p").count("Dear ") == 7
    expect output_of("forwarding p").starts_with("1 request to send elsewhere\n\nR7: The Murphy")
  })
}

test "with no --today, the clock says which dates have passed" with scenarios {
  with_example(() => {
    write_requests(example_requests.replace("2027-03-13", "1960-03-13"))
    expect run_command("plan p").stdout.contains("March 13, 1960: the date has passed")
  })
}

test "a mistake is reported with its file" with scenarios {
  with_example(() => {
    expect run_command("plan q") == refusal("q/parish.json: no such file or folder", 2)
    expect run_command("bulletin p --from 2027-03-07 --through 2027-03-06").exit_code == 2

    write_requests(example_requests.replace("R2", "R1"))
    expect run_command("plan p") == refusal("two requests have the id R1")
    write_requests(example_requests.replace("Rossi,Gina", ",Gina"))
    expect run_command("plan p") == refusal("requests.csv: family: can't be blank, on line 6")
    write_file("p/parish.json", example_settings.replace("month", "week"))
    expect run_command("plan p")
      == refusal(`parish.json: "policy.family_limit.per": must be month, quarter or year`)
  })
}
