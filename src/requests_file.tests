import ./random_parishes { random_scenes, requests_csv }
import ./samples { asks, oclock }

pub const header = "id,received,family,donor,intention,date,time,anniversary,may_move_days,may_share,may_forward,offering"

pub fn read_row(row: Str) -> Request { read("{header}\n{row}\n")[0] }

// The heading of each of Row's own fields.
pub fn column_names() -> List<Text> { csv.column_names<Row>() }

test "every column is read" {
  expect read_row(`R1,2027-01-01,Ng,Ann Ng,"Tom Ng, deceased",2027-03-07,10:00,no,3,yes,No,12.50`)
    == Request {
      id: "R1",
      donor: "Ann Ng",
      intention: "Tom Ng, deceased",
      offering: 12.5,
      terms: Terms { ..asks("Ng", 7, :flexible(3)), time: oclock(10), may_share: true },
    }

  expect read_row("R1, 2027-01-01, Ng, Ann, Tom, 2027-03-07, , yes, 0, , yes, 10").terms
    == Terms { ..asks("Ng", 7, :anniversary), may_forward: true }
}

test "empty cells agree to nothing" {
  expect read_row("R1,2027-01-01,Ng,Ann,Tom,2027-03-07,,,,,,").terms == asks("Ng", 7, :fixed)
}

test "a spreadsheet's mark, line endings, blank rows and other columns are accepted" {
  text = "\u{feff}{header},email\r\nR1,2027-01-01,Ng,Ann,Tom,2027-03-07,8:00,,,,,,a@b\r\n,,,,,,,,,,,,\r\n"
  expect read(text).map(request => request.terms.time) == [oclock(8)]
}

test "a bad cell is refused with its line and column" {
  (column, row) = each(
    ("family", "R1,2027-01-01, ,Ann,Tom,2027-03-07,,,,,,"),
    ("date", "R1,2027-01-01,Ng,Ann,Tom,2027-02-30,,,,,,"),
    ("time", "R1,2027-01-01,Ng,Ann,Tom,2027-03-07,25:00,,,,,"),
    ("may_move_days", "R1,2027-01-01,Ng,Ann,Tom,2027-03-07,,,-1,,,"),
    ("may_share", "R1,2027-01-01,Ng,Ann,Tom,2027-03-07,,,,maybe,,"),
    ("offering", "R1,2027-01-01,Ng,Ann,Tom,2027-03-07,,,,,,-5"),
  )
  expect read_row(row) fails csv.RecordError { column: column, line: 2, .. }
}

test "an anniversary that may move is refused" {
  expect read_row("R1,2027-01-01,Ng,Ann,Tom,2027-03-07,,yes,2,,,") fails BadRow {
    id: "R1",
    mistake: :movable_anniversary("may_move_days"),
  }
}

test "requests read back as they were written, whatever is offered" (seed: u32, cents: u32) {
  for scene in random_scenes(seed) {
    var requests = copy scene.parish.requests
    for at, edit request in requests { request.offering = Offering.units(Int(cents) * at) }
    text = requests_csv(requests)

    // In a file, moving by 0 days means a fixed date.
    for edit request in requests {
      if request.terms.timing == :flexible(0) { request.terms.timing = :fixed }
    }

    expect read(text) == requests
  }
}

// The cells are those for `anniversary`, `may_move_days` and `may_move_weeks`.
fn read_timing(anniversary: Str, days: Str, weeks: Str) -> Timing {
  row = "R1,2027-01-01,Ng,Ann,Tom,2027-03-07,,{anniversary},{days},,,,{weeks}"
  read("{header},may_move_weeks\n{row}\n")[0].terms.timing
}

test "a row may move by 1 to 52 weeks" {
  weeks: Weeks = each(1, 2, 52)
  expect read_timing(each("", "no"), each("", "0"), " {weeks} ") == :whole_weeks(weeks)
}

test "an empty cell or 0 for the weeks changes nothing" {
  weeks = each("", " ", "0")
  expect read_timing("", "", weeks) == :fixed
  expect read_timing("", "7", weeks) == :flexible(7)
  expect read_timing("yes", "", weeks) == :anniversary
}

test "a mistake in the weeks is refused with its row and column" {
  (anniversary, days, weeks, message) = each(
    (
      "",
      "",
      each("53", "-1", "1.5", "two", "99999999999999999999"),
      "must have a whole number from 0 to 52 for may_move_weeks",
    ),
    (each("", "yes"), "1", "1", "can't have both may_move_days and may_move_weeks above 0"),
    ("yes", "", "1", "is an anniversary, whose date is fixed, but it has may_move_weeks"),
  )
  expect ("{read_timing(anniversary, days, weeks)}" catch e { "{e}" }) == "request R1 {message}"
}

// The cells from `may_move_days` on, of a row that has the two columns for a series.
fn read_series(cells: Str) -> List<Request> {
  read("{header},repeats,masses\nR1,2027-01-01,Ng,Ann,Tom,2027-03-07,10:00,,{cells}\n")
}

test "a row with both columns is a series, and one with neither is a single request" {
  single = read_row("R1,2027-01-01,Ng,Ann,Tom,2027-03-07,10:00,,3,yes,,30")
  expect read_series("3,yes,,30, , ") == [single]

  (word, repeats) =
    each(("weekly", Repeats.weekly), ("monthly", Repeats.monthly), ("yearly", Repeats.yearly))
  masses: MassCount = each(2, 120)
  expect read_series("3,yes,,30, {word}, {masses}")
    == Series { repeats, masses }.requests_for(single)
}

test "a mistake in a series is refused with its row and column" {
  (cells, message) = each(
    (",,,,weekly,", "has repeats, but no masses"),
    (",,,,,3", "has masses, but no repeats"),
    (",,,,daily,3", "must have weekly, monthly or yearly for repeats"),
    (
      ",,,,weekly,{each("1", "121", "0", "-2", "2.5", "three")}",
      "must have a whole number from 2 to 120 for masses",
    ),
    ("4,,,,weekly,3", "is weekly, so may_move_days can't be above 3"),
    ("14,,,,monthly,3", "is monthly, so may_move_days can't be above 13"),
    ("183,,,,yearly,3", "is yearly, so may_move_days can't be above 182"),
  )
  expect ("{read_series(cells).size} requests" catch e { "{e}" }) == "request R1 {message}"
}

test "a series that may move too many weeks is refused with its row and that column" {
  (repeats, most) = each(("weekly", 0), ("monthly", 1), ("yearly", 26))
  start =
    "{header},repeats,masses,may_move_weeks\nR1,2027-01-01,Ng,Ann,Tom,2027-01-31,,,,,,,{repeats},2"
  expect read("{start},{most}\n").size == 2
  expect ("{read("{start},{most + 1}\n").size} requests" catch e { "{e}" })
    == "request R1 is {repeats}, so may_move_weeks can't be above {most}"
}

test "a file with only one of the two columns can't ask for a series" {
  row = "R1,2027-01-01,Ng,Ann,Tom,2027-03-07,,,,,,"
  expect read("{header},masses\n{row},\n") == [read_row(row)]
  expect read("{header},masses\n{row},3\n") fails BadRow { id: "R1", mistake: :no_repeats }
}
