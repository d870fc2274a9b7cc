// These read whole lists, since ditto marks matter only for what they do to the requests.
import random { Rng }
import ./requests_file { header, read, read_row }
import ./samples { pick }

// Five rows. In the middle three, about half the cells of a few columns are ditto marks.
fn rows_with_ditto_marks(edit rng: Rng) -> List<Text> {
  columns = [2, 3, 4, rng.below(13), rng.below(13)].filter(_ => rng.below(3) > 0)
  var rows = List<Text>()
  for at in 0..5 {
    var cells =
      "R{at},2027-01-01,Ng,Ann,Tom,2027-03-07,,,,,,10,cash".split(',').map(cell => "{cell}")
    if rng.below(8) == 0 { cells[4] = `"Tom Ng, deceased"` }
    for column in columns {
      if 1 <= at <= 3 and rng.below(2) == 0 { cells[column] = `"` }
    }

    rows.push(cells.join(","))
  }

  rows
}

test "wherever ditto marks are, each row is read or a line that has one is named" (seed: u32) {
  var rng = random.new(seed)
  for _ in 0..50 {
    rows = rows_with_ditto_marks(edit rng)
    ending = pick(edit rng, ["\n", "\r\n"])
    notes = pick(edit rng, ["notes", `"notes, if any"`])
    text = "{header},{notes}{ending}{rows.join(ending)}"
    answer = read(text).map(request => request.id).join(" ") catch e { "{e}" }
    slips = [1, 2, 3].filter(at => rows[at].split(',').has(`"`))
    if slips.is_empty() {
      expect answer == "R0 R1 R2 R3 R4"
    } else {
      expect slips.any(at => answer.contains("line {at + 2}"))
    }
  }
}

// How many requests a list has, or why it's refused. Its heading line has 12 commas, and its second
// row begins on line 4.
fn read_with_note(note: Str) -> Text {
  start = "2027-01-01,Ng,Ann,Tom,2027-03-07,,,,,,10"
  text = "{header},notes\nR1,{start},\"by\ncheck\"\nR2,{start},\"{note}\"\n"
  "{read(text).size} requests" catch e { "{e}" }
}

test "a cell is refused only if it has a line break, a date and the heading line's commas" {
  (gap, date, commas) = (
    each("\n", "\r\n", "\r", " "),
    each("2027-03-03", "†1999-12-31.", "March 3", "555-123-4567"),
    each(11, 12, 13),
  )
  is_refused = gap != " " and (date == "2027-03-03" or date == "†1999-12-31.") and commas >= 12
  expect read_with_note("Paid{",".repeat(commas)}{gap}{date}")
    == if is_refused { "{SwallowedRow { line: 4 }}" } else { "2 requests" }
}

test "a row's ordinary cells don't add up to a swallowed row" {
  row = "R1,2027-01-01,Ng,Ann,\"{"Tom, ".repeat(12)}Sue\",2027-03-07,,,,,,10,\"\n2027-01-04\n\""
  expect read("{header},notes\n{row}\n").size == 1
}

test "a row with ditto marks is named, whatever the next line has" {
  next = each(
    `R2,2027-01-01,",",",2027-03-08,,,,,,`,
    `R2,2027-01-01,Ng,Ann,",2027-03-08,,,,,,`,
    `R2,2027-01-01,Ng,Ann,"Tom Ng, deceased",2027-03-08,,,,,,`,
  )
  expect read_row("R1,2027-01-01,Ng,\",Tom,2027-03-07,,,,,,\n{next}") fails SwallowedRow { line: 2 }
}

test "ditto marks don't let the heading line swallow a row" {
  expect read("{header},\"\nR1,2027-01-01,Ng,Ann,Tom,2027-03-07,,,,,,,\"\n") fails SwallowedRow {
    line: 1,
  }
}

test "the search for ditto marks doesn't hide an earlier mistake behind a stray quote" {
  expect read_row(
    "R1,2027-01-01,Ng,Ann,Tom,March,,,,,,\nR2,2027-01-01,Ng,A\"n,Tom,2027-03-07,,,,,,"
  ) fails csv.RecordError { column: "date", line: 2, .. }
}
