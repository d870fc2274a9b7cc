// One family's name, typed in several ways.
import server/scenarios { run_command }
import ../main { broken, columns, output_of, with_parish, write_requests, write_settings }
import ./parishes { Settings }

const names_typed_twice = """
  {columns}
  R1,2027-01-04,Yılmaz,Ayşe Yılmaz,Ali Yılmaz,2027-03-07,10:00,,,,,10
  R2,2027-01-05,YILMAZ,Ayşe Yılmaz,Can Yılmaz,2027-03-14,10:00,,,,,10
  R3,2027-01-06,Rossi,Gina Rossi,Paolo Rossi,2027-03-14,10:00,,,,yes,10
  R4,2027-01-06,İpek,Elif İpek,Ece İpek,2027-03-21,10:00,,,,,10
  R5,2027-01-06,ipek,Elif İpek,Efe İpek,2027-03-28,10:00,,,,yes,10
  R6,2027-01-06,O'Neil-Roy,Ann Roy,Tom Roy,2027-04-04,10:00,,,,,10
  R7,2027-01-06,O\u{ff07}Neil\u{2212}Roy,Ann Roy,Sue Roy,2027-04-11,10:00,,,,yes,10
  R8,2027-01-06,Núñez,Eva Núñez,Luis Núñez,2027-04-18,10:00,,,,,10
  R9,2027-01-06,Nunez,Joe Nunez,Rita Nunez,2027-04-25,10:00,,,,,10

  """

test "a name in capitals, or with another apostrophe, gets no second share" with scenarios {
  with_parish(Settings {}, names_typed_twice, () => {
    expect output_of("plan p") == """
      DRAFT: 8 new decisions may change until you run `intentions record`.

      Waiting: 1
        R2: Can Yılmaz, from Ayşe Yılmaz
          Waiting for Sunday, March 14, 2027 at 10:00 AM: no Mass that was asked for has room

      Forwarded: 2
        R5: Efe İpek, from Elif İpek
          To be sent elsewhere
        R7: Sue Roy, from Ann Roy
          To be sent elsewhere

      Placed: 6
        R1: Ali Yılmaz, from Ayşe Yılmaz
          Sunday, March 7, 2027 at 10:00 AM
        R3: Paolo Rossi, from Gina Rossi
          Sunday, March 14, 2027 at 10:00 AM
        R4: Ece İpek, from Elif İpek
          Sunday, March 21, 2027 at 10:00 AM
        R6: Tom Roy, from Ann Roy
          Sunday, April 4, 2027 at 10:00 AM
        R8: Luis Núñez, from Eva Núñez
          Sunday, April 18, 2027 at 10:00 AM
        R9: Rita Nunez, from Joe Nunez
          Sunday, April 25, 2027 at 10:00 AM

      """
  })
}

test "a second share that was promised to a name in capitals is reported, not lost" with scenarios {
  rows = names_typed_twice.lines()[..3].join("\n")
  with_parish(Settings {}, rows.replace("YILMAZ", "Other"), () => {
    _ = output_of("record p")
    write_requests(rows)
    expect run_command("plan p --today 2027-01-07")
      == broken("R2", "its Mass is over the family's share of the popular Masses")
    expect output_of("plan p", today: "2027-03-14").contains("Placed: 2")

    write_settings(Settings { exceptions: Map.of_pairs([("Yilmaz", 2)]) })
    expect output_of("plan p").contains("Placed: 2")
  })
}
