// Recording and releasing promises, even when a run crashes or has another beside it.
import server/scenarios {
  check_all_or_nothing, check_concurrent, read_file, run_command, write_file,
}
import ../main {
  broken, example_requests, example_settings, output_of, refusal, with_example, write_requests,
}

const anniversary_on_the_8th = "R8,2027-01-08,Kim,Su Kim,† Jo Kim,2027-03-08,,yes,,,yes,\n"
const the_8th = "bulletin p --from 2027-03-08 --through 2027-03-08"

test "a report is a draft until its decisions are recorded" with scenarios {
  with_example(() => {
    draft = output_of(the_8th)
    expect read_file("p/promises.json") is none
    _ = output_of("record p")
    expect draft
      == "DRAFT: 6 new decisions may change until you run `intentions record`.\n\n{output_of(the_8th)}"
    expect output_of("record p") == "Recorded 0 new decisions.\n"
  })
}

test "a recorded Mass is kept, and --since shows only what is new" with scenarios {
  with_example(() => {
    _ = output_of("record p")
    write_requests(example_requests + anniversary_on_the_8th)
    expect output_of("record p", today: "2027-01-08") == "Recorded 1 new decision.\n"
    expect output_of(the_8th, today: "2027-06-01").contains("John Murphy")
    expect output_of("forwarding p --since 2027-01-08")
      .starts_with("1 request to send elsewhere\n\nR8")
    expect output_of("confirmations p --since 2027-01-08").count("Dear ") == 2
  })
}

test "a canceled Mass stops the book until its promise is released" with scenarios {
  with_example(() => {
    _ = output_of("record p")
    write_file("p/parish.json", example_settings.replace("2027-03-26", "2027-03-08"))
    expect run_command("record p") == broken("R1", "its Mass is no longer in the schedule")
    expect output_of("release p R1") == "Released the promise to request R1.\n"
    expect run_command("release p R1") == refusal("request R1 has no promise")
    expect output_of("plan p")
      .contains("Friday, March 5, 2027 at 8:00 AM, moved from Sunday, March 7")
  })
}

test "a deleted row or a damaged record loses no promise" with scenarios {
  with_example(() => {
    _ = output_of("record p")
    saved = read_file("p/promises.json")
    write_requests(example_requests.replace("R2", "R9"))
    expect run_command("record p").stderr
      .contains("request R2 has a promise, but isn't in requests.csv")
    expect read_file("p/promises.json") == saved

    write_file("p/promises.json", "")
    for command in ["plan p", "record p", "release p R1"] {
      expect run_command(command).stderr.starts_with("intentions: promises.json: ")
    }

    expect read_file("p/promises.json") == ""
  })
}

// Leaves the folder with some promises, and one request that has none yet.
fn with_history(scene: fn()) {
  with_example(() => {
    _ = output_of("record p")
    write_requests(example_requests + anniversary_on_the_8th)
    scene()
  })
}

table Concurrent  | arguments: Str {
  plan            | "plan p --today 2027-01-08"
  record          | "record p --today 2027-01-08"
  release_one     | "release p R1"
  release_another | "release p R2"
}

test "two commands at once act as if one ran after the other" (
  first: Concurrent,
  second: Concurrent,
) with scenarios {
  with_history(() => check_concurrent(first.arguments, second.arguments))
}

test "whatever fails, the new promises are all saved or none are" with scenarios {
  with_history(() => check_all_or_nothing(Concurrent.record.arguments, reads: [
    Concurrent.plan.arguments,
  ]))
}
