// What a stricter policy does to the Masses that were promised under the old one.
import server/scenarios { run_command }
import ../main { broken, columns, output_of, with_parish, write_requests, write_settings }
import ./parishes { Settings, half_year }

const january = """
  {columns}
  R1,2027-01-04,Murphy,Kate Murphy,John Murphy,2027-01-17,,,,,,
  R2,2027-01-04,Murphy,Kate Murphy,Nora Murphy,2027-01-10,,,,,,
  R3,2027-01-04,Rossi,Gina Rossi,Paolo Rossi,2027-01-13,,,,yes,,
  R4,2027-01-04,Okafor,Ada Okafor,Ben Okafor,2027-01-13,,,,yes,,

  """

// The Murphys are promised two popular Masses, and the other two families a shared one.
fn with_january_promised(scene: fn()) {
  with_parish(half_year, january, () => {
    expect output_of("record p") == "Recorded 4 new decisions.\n"
    scene()
  })
}

test "a stricter policy leaves celebrated Masses in the plan, and counts them" with scenarios {
  with_january_promised(() => {
    write_settings(Settings { ..half_year, popular_masses: 1, sharing: none })
    write_requests(
      january + """
        R5,2027-01-25,Murphy,Sean Murphy,Liam Murphy,2027-02-07,,yes,,,,
        R6,2027-01-25,Murphy,Sean Murphy,Rose Murphy,2027-02-14,,,3,,,
        R7,2027-01-26,Rossi,Gina Rossi,Anna Rossi,2027-02-10,,,,yes,,
        R8,2027-01-27,Okafor,Ada Okafor,Joy Okafor,2027-02-10,,,,yes,,

        """
    )
    expect output_of("plan p", today: "2027-02-01") == """
      DRAFT: 2 new decisions may change until you run `intentions record`.

      Waiting: 2
        R5: Liam Murphy, from Sean Murphy
          Waiting for Sunday, February 7, 2027: the family has had its share of the popular Masses
        R8: Joy Okafor, from Ada Okafor
          Waiting for Wednesday, February 10, 2027: no Mass that was asked for has room

      Forwarded: 0

      Placed: 6
        R1: John Murphy, from Kate Murphy
          Sunday, January 17, 2027 at 10:00 AM
        R2: Nora Murphy, from Kate Murphy
          Sunday, January 10, 2027 at 10:00 AM
        R3: Paolo Rossi, from Gina Rossi
          Wednesday, January 13, 2027 at 8:00 AM
        R4: Ben Okafor, from Ada Okafor
          Wednesday, January 13, 2027 at 8:00 AM
        R6: Rose Murphy, from Sean Murphy
          Wednesday, February 17, 2027 at 8:00 AM, moved from Sunday, February 14, 2027
        R7: Anna Rossi, from Gina Rossi
          Wednesday, February 10, 2027 at 8:00 AM

      """
  })
}

test "a stricter policy changes no bulletin or letter of a Mass today or earlier" with scenarios {
  with_january_promised(() => {
    letters = output_of("confirmations p", today: "2027-01-17")
    write_settings(Settings { ..half_year, popular_masses: 1, sharing: none })
    expect output_of("confirmations p", today: "2027-01-17") == letters
    expect output_of("bulletin p --from 2027-01-10 --through 2027-01-17", today: "2027-01-17")
      == """
        Sunday, January 10, 2027
          10:00 AM  Nora Murphy

        Wednesday, January 13, 2027
           8:00 AM  Shared Mass: Paolo Rossi; Ben Okafor

        Sunday, January 17, 2027
          10:00 AM  John Murphy

        """
  })
}

test "a stricter policy is refused over the promise that is still to come" with scenarios {
  with_january_promised(() => {
    write_settings(Settings { ..half_year, popular_masses: 1 })
    expect run_command("plan p --today 2027-01-16")
      == broken("R1", "its Mass is over the family's share of the popular Masses")

    // Releasing the celebrated one, as if it hadn't been offered, gives the share back.
    _ = output_of("release p R2")
    expect output_of("plan p", today: "2027-01-16").starts_with("Waiting: 1\n  R2: ")
  })
}

test "a celebrated Mass is still shared only if every donor agreed" with scenarios {
  with_january_promised(() => {
    write_requests(january.replace("Ben Okafor,2027-01-13,,,,yes", "Ben Okafor,2027-01-13,,,,"))
    expect run_command("plan p --today 2027-02-01")
      == broken("R4", "its Mass is now reserved, or can't be shared as it was")
  })
}
