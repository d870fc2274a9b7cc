// Reads requests.csv, which has a row for each request, as a web form or a spreadsheet writes it.
import csv
import time { Date, TimeOfDay }
import ./ditto_marks
import ./headings
import ./input { Filled }
import ./request { Family, MassCount, Offering, Request, Terms, Timing, Weeks }
import ./series { Repeats, Series }

// A spreadsheet saves 08:00 as 8:00, which TimeOfDay doesn't read.
data TimeCell { time: TimeOfDay }

TimeCell is Shown {
  fn text(self) -> Text { "{@time}" }
}

TimeCell is FromText {
  misfit = "must be a time on the 24-hour clock, such as 17:30"

  fn read(text: Str) -> TimeCell? {
    TimeCell { time: try (TimeOfDay.parse(text) else TimeOfDay.parse("0{text}")) }
  }
}

// An empty cell never gives consent.
data Row {
  id: Filled,
  received: Date,
  family: Filled,
  donor: Filled,
  intention: Filled,
  date: Date,
  time: TimeCell?,
  anniversary: Bool?,
  may_move_days: Size?,
  may_move_weeks: Text?,
  may_share: Bool?,
  may_forward: Bool?,
  offering: Offering?,
  repeats: Text?,
  masses: Text?,
}

Row is csv.Csv

const optional_columns: [Str] = ["may_move_weeks", "repeats", "masses"]

// A row whose cells could all be read, but don't make a request.
pub data BadRow { id: Text, mistake: Mistake }

pub type Mistake =
  | bad_weeks
  | days_and_weeks
  | movable_anniversary(column: Text)
  | no_masses
  | no_repeats
  | bad_repeats
  | bad_masses

pub BadRow is Shown {
  fn text(self) -> Text { "request {@id} {@mistake.words()}" }
}

fn Mistake.words(self) -> Text {
  match self {
    :bad_weeks => "must have a whole number from 0 to 52 for may_move_weeks"
    :days_and_weeks => "can't have both may_move_days and may_move_weeks above 0"
    :movable_anniversary(column) => "is an anniversary, whose date is fixed, but it has {column}"
    :no_masses => "has repeats, but no masses"
    :no_repeats => "has masses, but no repeats"
    :bad_repeats => "must have weekly, monthly or yearly for repeats"
    :bad_masses => "must have a whole number from 2 to 120 for masses"
  }
}

fn Row.refusal(self, take mistake: Mistake) -> BadRow { BadRow { id: @id, mistake } }

pub fn read(text: Str) -> List<Request> {
  // Each row gives its own requests, and they keep their order.
  claim if succeeds and rows_of(text) returns rows {
    result == rows.flat_map(row => row.to_requests())
  }

  rows_of(text).flat_map(row => row.to_requests())
}

fn rows_of(text: Str) -> List<Row> {
  ditto_marks.check(text)
  headings.check(text, optional_columns)
  csv.decode<Row>(text, ',', csv.RecordOptions {
    allow_missing: optional_columns,
    trim_cells: true,
  })
}

// Each cell reaches its own field, and an empty one agrees to nothing.
spec fn Row.is_read_as(self, request: Request) -> Bool {
  terms = request.terms
  days = @may_move_days else 0
  request.id == @id
    and request.donor == @donor
    and request.intention == @intention
    and request.offering == (@offering else 0)
    and terms.received == @received
    and terms.date == @date
    and terms.time == @time?.time
    and terms.may_share == (@may_share is some(true))
    and terms.may_forward == (@may_forward is some(true))
    and terms.promise is none
    and request.in_series is none
    and @weeks_written() == (if terms.timing is :whole_weeks(weeks) { Int(weeks) } else { 0 })
    and match terms.timing {
      :anniversary => @anniversary is some(true) and days == 0
      :fixed => @anniversary is not some(true) and days == 0
      :flexible(allowed) => @anniversary is not some(true) and allowed == days and days > 0
      :whole_weeks(_) => @anniversary is not some(true) and days == 0
    }
}

// An empty cell means 0, and one that isn't a whole number gives none.
spec fn Row.weeks_written(self) -> Int? {
  if @may_move_weeks is some(cell) { cell.to_int() } else { 0 }
}

// This is none if the cell is empty or 0.
fn Row.weeks(self) -> Weeks? {
  cell = try @may_move_weeks
  count = cell.to_int() else fail @refusal(:bad_weeks)
  if count == 0 { return none }
  Weeks.of(count) else fail @refusal(:bad_weeks)
}

// How far the row may move, by its days and its weeks alone.
fn Row.movement(self) -> Timing {
  days = @may_move_days else 0
  weeks = @weeks() else return if days > 0 { :flexible(days) } else { :fixed }
  if days > 0 { fail @refusal(:days_and_weeks) }
  :whole_weeks(weeks)
}

fn Row.timing(self) -> Timing {
  movement = @movement()
  if @anniversary != true { return movement }
  if movement is :fixed { return :anniversary }

  // Only the donor can say whether the date or the move matters more.
  column = if movement is :whole_weeks(_) { "may_move_weeks" } else { "may_move_days" }
  fail @refusal(:movable_anniversary(column))
}

fn Row.to_request(self) -> Request {
  // A row may be an anniversary, move by days or move by weeks, but no two of those.
  claim succeeds
    == (@weeks_written() is some(weeks)
      and 0 <= weeks <= 52
      and Int(@anniversary is some(true)) + Int((@may_move_days else 0) > 0) + Int(weeks > 0) <= 1)

  claim if succeeds {
    @is_read_as(result) and result.terms.family == Family(@family)
  }

  terms = Terms {
    family: Family(@family),
    received: @received,
    date: @date,
    time: @time?.time,
    timing: @timing(),
    may_share: @may_share else false,
    may_forward: @may_forward else false,
  }

  Request { id: @id, donor: @donor, intention: @intention, offering: @offering else 0, terms }
}

fn Row.series(self) -> Series? {
  claim if succeeds {
    match result {
      some(wanted) => @repeats == wanted.repeats.name and @masses?.to_int() == wanted.masses
      none => @repeats is none and @masses is none
    }
  }

  if @repeats is none and @masses is none { return none }
  word = @repeats else fail @refusal(:no_repeats)
  count = @masses else fail @refusal(:no_masses)
  Series {
    repeats: Repeats.from_name(word) else fail @refusal(:bad_repeats),
    masses: mass_count(count) else fail @refusal(:bad_masses),
  }
}

fn mass_count(text: Str) -> MassCount? { MassCount.of(try text.to_int()) }

fn Row.to_requests(self) -> List<Request> {
  claim if succeeds {
    result
      == if @series() is some(wanted) {
        wanted.requests_for(@to_request())
      } else {
        [@to_request()]
      }
  }

  asked = @to_request()
  if @series() is some(wanted) { wanted.requests_for(asked) } else { [asked] }
}

// The planner sees only the terms, and a row's offering has no part in them.
pub proof fn offering_stays_out_of_the_terms(row: Row, offering: Offering?) {
  claim if row.to_request() returns request {
    Row { ..row, offering }.to_request().terms == request.terms
  }
}
