// Slips in typing the list that could lose a request: ditto marks, and misspelled headings.
import server/scenarios
import ../main { columns, expect_refused, with_parish }
import ./parishes { Settings }

fn ditto_marks_on(line: Int) -> Text {
  "requests.csv: the row that begins on line {line} seems to have another row inside it. "
    + `Ditto marks (") do that, so write out what they stand for`
}

test "ditto marks for a donor are refused with their line" with scenarios {
  rows = """
    {columns}
    R1,2027-01-04,Murphy,Kate Murphy,John Murphy,2027-03-01,,,,,,10
    R2,2027-01-04,Murphy,",Mary Murphy,2027-03-03,,,,,,10
    R3,2027-01-04,Murphy,",Pat Murphy,2027-03-05,,,,,,10

    """
  with_parish(Settings {}, rows, () => expect_refused(ditto_marks_on(3)))
}

test "ditto marks in an ignored column are refused with their line" with scenarios {
  rows = """
    {columns},notes
    R1,2027-01-04,Murphy,Kate Murphy,John Murphy,2027-03-01,,,,,,10,cash
    R2,2027-01-04,Rossi,Gina Rossi,Paolo Rossi,2027-03-03,,,,,,10,by check
    R3,2027-01-04,Silva,Rui Silva,Ana Silva,2027-03-05,,,,,,10,"
    R4,2027-01-04,Okafor,Ada Okafor,Ben Okafor,2027-03-08,,,,,,10,"

    """
  with_parish(Settings {}, rows, () => expect_refused(ditto_marks_on(4)))
}

test "a series under the headings Repeats and Masses is refused" with scenarios {
  row = "R1,2027-01-04,Murphy,Kate Murphy,John Murphy,2027-03-01,,,,,,30,weekly,3\n"
  with_parish(Settings {}, "{columns},Repeats,Masses\n{row}", () => {
    expect_refused(`requests.csv: the heading "Repeats" must be spelled repeats`)
  })
}

test "weeks under the heading May Move Weeks are refused" with scenarios {
  rows = """
    {columns},May Move Weeks
    R1,2027-01-04,Nguyen,Lan Nguyen,Minh Nguyen,2027-03-07,10:00,yes,,,,10,
    R2,2027-01-05,Rossi,Gina Rossi,Paolo Rossi,2027-03-07,10:00,,,,yes,10,1

    """
  with_parish(Settings {}, rows, () => {
    expect_refused(`requests.csv: the heading "May Move Weeks" must be spelled may_move_weeks`)
  })
}
