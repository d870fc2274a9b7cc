// One office's list for March, which it plans, records and then has to change.
import server/scenarios { run_command }
import ../main { broken, columns, output_of, with_parish, write_requests, write_settings }
import ./parishes { Canceled, Settings, Special, Weekly, popular_sunday, three_weekdays }

const for_the_parish = Weekly {
  days: ["sunday"],
  time: "08:00",
  reserved_for: "The people of the parish",
}

// On Easter, special Masses replace both the reserved Mass and the popular one.
const parish = Settings {
  weekly: [three_weekdays, for_the_parish, popular_sunday],
  special: [
    Special { date: "2027-03-28", time: "08:00" },
    Special { date: "2027-03-28", time: "10:00" },
  ],
  exceptions: Map.of_pairs([("Altar Society", 2)]),
}

// Some cells have true or false for yes or no.
const rows = """
  {columns}
  R1,2027-01-04,Murphy,Kate Murphy,John Murphy,2027-03-07,10:00,false,,,,10
  R2,2027-01-04,Murphy,Kate Murphy,Nora Murphy,2027-03-28,10:00,,,,,10
  R3,2027-01-04,Rossi,Gina Rossi,Paolo Rossi,2027-03-28,8:00,,,,,10
  R4,2027-01-05,Murphy,Sean Murphy,Liam Murphy,2027-03-14,,,,false,true,12.50
  R5,2027-01-05,Altar Society,Ada Okafor,Living members,2027-03-14,10:00,,,,,10
  R6,2027-01-05,ALTAR SOCIETY,Ada Okafor,Deceased members,2027-03-21,10:00,,,,,10
  R7,2027-01-06,Silva,Rui Silva,Ana Silva,2027-03-03,,,2,,,10

  """

test "a special Mass takes neither the reservation nor the popularity of the one that it replaces"
    with scenarios {
  with_parish(parish, rows, () => {
    expect output_of("plan p") == """
      DRAFT: 7 new decisions may change until you run `intentions record`.

      Waiting: 0

      Forwarded: 1
        R4: Liam Murphy, from Sean Murphy
          To be sent elsewhere

      Placed: 6
        R1: John Murphy, from Kate Murphy
          Sunday, March 7, 2027 at 10:00 AM
        R2: Nora Murphy, from Kate Murphy
          Sunday, March 28, 2027 at 10:00 AM
        R3: Paolo Rossi, from Gina Rossi
          Sunday, March 28, 2027 at 8:00 AM
        R5: Living members, from Ada Okafor
          Sunday, March 14, 2027 at 10:00 AM
        R6: Deceased members, from Ada Okafor
          Sunday, March 21, 2027 at 10:00 AM
        R7: Ana Silva, from Rui Silva
          Wednesday, March 3, 2027 at 8:00 AM

      """
  })
}

test "an exception that matches no family is ignored" with scenarios {
  with_parish(Settings { ..parish, exceptions: none }, rows, () => {
    without_exception = output_of("plan p")
    expect without_exception.starts_with("DRAFT: 6 ")
    write_settings(Settings { ..parish, exceptions: Map.of_pairs([("Altar Soc.", 2)]) })
    expect output_of("plan p") == without_exception
  })
}

// Once all is recorded, R7's Mass is canceled and its promise is released. R4 was forwarded, and
// now asks for a day whose Mass is open.
fn with_changes_after_recording(scene: fn()) {
  with_parish(parish, rows, () => {
    expect output_of("record p") == "Recorded 7 new decisions.\n"
    write_settings(Settings { ..parish, canceled: [Canceled { date: "2027-03-03" }] })
    write_requests(rows.replace("Liam Murphy,2027-03-14", "Liam Murphy,2027-03-15"))
    expect run_command("plan p --today 2027-01-08")
      == broken("R7", "its Mass is no longer in the schedule")
    expect output_of("release p R7") == "Released the promise to request R7.\n"
    scene()
  })
}

test "a letter after a release doesn't mention the earlier promise" with scenarios {
  with_changes_after_recording(() => {
    expect output_of("confirmations p --since 2027-01-08", today: "2027-01-08") == """
      DRAFT: 1 new decision may change until you run `intentions record`.

      Dear Rui Silva,
      Thank you for your Mass request (R7): Ana Silva
      The Mass will be on Monday, March 1, 2027 at 8:00 AM.
      You asked for Wednesday, March 3, 2027, and agreed that it could be moved.
      We have noted your offering of 10.00.

      """
  })
}

test "a forwarded request stays forwarded when its date is edited, until it's released"
    with scenarios {
  with_changes_after_recording(() => {
    expect output_of("forwarding p --since 2027-01-07", today: "2027-01-08") == """
      DRAFT: 1 new decision may change until you run `intentions record`.

      1 request to send elsewhere

      R4: Liam Murphy, from Sean Murphy
        Asked for Monday, March 15, 2027
        Decided on 2027-01-07
        Offering: 12.50
        The donor hasn't agreed to a shared Mass.

      """
    _ = output_of("release p R4")
    expect output_of("plan p", today: "2027-01-08")
      .contains("R4: Liam Murphy, from Sean Murphy\n    Monday, March 15, 2027 at 8:00 AM\n")
  })
}
