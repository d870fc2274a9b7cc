// Finds ditto marks in a CSV file. They read as quotes, so two of them make one cell of all that is
// between them, and two rows can become one that is still valid.
import csv
import time { Date }
import ./input { trim_cell }

pub data SwallowedRow { line: Size }

pub SwallowedRow is Shown {
  fn text(self) -> Text {
    "the row that begins on line {@line} seems to have another row inside it. "
      + `Ditto marks (") do that, so write out what they stand for`
  }
}

// Fails at the first row that has swallowed another. Any other mistake is left to the caller.
pub fn check(text: Str) {
  var rows = csv.reader(text, ','), headings = List<Text>()
  loop {
    has_row = rows.next() catch e {
      // One ditto mark runs on to the next quoted cell, whose line would be blamed for it.
      if e.line > rows.line and has_ditto_mark(text.lines()[rows.line - 1]) {
        fail SwallowedRow { line: rows.line }
      }

      false
    }

    if not has_row { return }
    if headings.is_empty() { headings = rows.row }
    if has_swallowed_a_row(rows.row, headings) { fail SwallowedRow { line: rows.line } }
  }
}

fn has_ditto_mark(line: Str) -> Bool { line.split(',').any(cell => cell.trim() == `"`) }

fn has_swallowed_a_row(cells: [Text], headings: [Text]) -> Bool {
  separators = headings.size - 1
  heading_commas = separators + headings.sum(heading => heading.count(","))
  if cells.any(cell => holds_a_row(cell, heading_commas)) { return true }

  // With several ditto marks on one line, the lost row's commas are spread over several cells.
  holds_a_row(cells.filter(cell => is_between_ditto_marks(cell)).join(""), separators)
}

fn holds_a_row(cell: Str, commas: Int) -> Bool {
  (cell.has('\n') or cell.has('\r')) and cell.count(",") >= commas and has_date(cell.bytes)
}

fn has_date(text: [u8]) -> Bool {
  for at in 0..text.size {
    if Date.parse(text[at..].first_items("2027-03-03".size)) is not none { return true }
  }

  false
}

// A ditto mark is a whole cell, so it has a comma or the end of a line on each side.
fn is_between_ditto_marks(cell: Str) -> Bool {
  inside = trim_cell(cell).bytes
  inside.first() is some(',' | '\r' | '\n') and inside.last() is some(',' | '\n')
}
