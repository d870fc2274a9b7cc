// These tests run the real command on a simulated machine, whose folder p is the example parish.
import server/scenarios { CommandResult, run_command, write_file }

const settings: Str = embed "../example/parish.json"
const requests: Str = embed "../example/requests.csv"

fn with_example(scene: fn()) {
  files = [("p/parish.json", settings), ("p/requests.csv", requests)]
  scenarios.run(main, autostart: false, files: files.map(x => (x.0, x.1.bytes)), scene)
}

fn output_of(command: Str, today: Str = "2027-01-07") -> Text {
  result = run_command("{command} --today {today}")
  expect result.exit_code == 0 and result.stderr == ""
  result.stdout
}

fn refusal(message: Str, exit_code: u8 = 1) -> CommandResult {
  CommandResult { exit_code, stderr: "intentions: {message}\n" }
}

test "each report is printed" with scenarios {
  with_example(() => {
    expect output_of("plan p").starts_with("Waiting: 1\n  R4: In thanksgiving, from Ada Okafor\n")
    expect output_of("bulletin p --from 2027-03-07 --through 2027-03-08") == """
      Sunday, March 7, 2027
         8:00 AM  The people of the parish
        10:00 AM  † Minh Nguyen

      Monday, March 8, 2027
         8:00 AM  † John Murphy

      """
    expect output_of("confirmations p").count("Dear ") == 7
    expect output_of("forwarding p").starts_with("1 request to send elsewhere\n\nR7: The Murphy")
  })
}

test "with no --today, the clock says which dates have passed" with scenarios {
  with_example(() => {
    write_file("p/requests.csv", requests.replace("2027-03-13", "1960-03-13"))
    expect run_command("plan p").stdout.contains("March 13, 1960: the date has passed")
  })
}

test "a mistake is reported with its file" with scenarios {
  with_example(() => {
    expect run_command("plan q") == refusal("q/parish.json: no such file or folder", 2)
    expect run_command("bulletin p --from 2027-03-07 --through 2027-03-06").exit_code == 2

    write_file("p/requests.csv", requests.replace("R2", "R1"))
    expect run_command("plan p") == refusal("two requests have the id R1")
    write_file("p/requests.csv", requests.replace("Rossi,Gina", ",Gina"))
    expect run_command("plan p") == refusal("requests.csv: family: can't be blank, on line 6")
    write_file("p/parish.json", settings.replace("month", "week"))
    expect run_command("plan p")
      == refusal(`parish.json: "policy.family_limit.per": must be month, quarter or year`)
  })
}
