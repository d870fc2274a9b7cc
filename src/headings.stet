// Finds slips in the heading line of a CSV file. An optional column whose heading has one would be
// ignored, like any column that isn't known.
import csv
import ./input { trim_cell }
import ./names

pub data MisspelledHeading { typed: Text, meant: Text }

pub MisspelledHeading is Shown {
  fn text(self) -> Text { "the heading \"{@typed}\" must be spelled {@meant}" }
}

// Fails at the leftmost heading that is nearly that of an optional column which is absent.
pub fn check(text: Str, optional_columns: [Str]) {
  var reader = csv.reader(text, ',')
  if not reader.next() { return }

  headings = reader.row.map(cell => trim_cell(cell))
  for typed in headings {
    for meant in optional_columns {
      if key(typed) == key(meant) and not headings.has(meant) {
        fail MisspelledHeading { typed, meant }
      }
    }
  }
}

fn key(heading: Str) -> Text { names.key(heading).replace("-", "").replace("_", "") }
