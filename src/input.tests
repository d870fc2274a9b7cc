import csv

data Note is csv.Csv { note: Text }

test "a cell is trimmed just as the CSV reader trims it" {
  padding = each("", " ", "\t", " \t ", "\n", "\r", "\u{c}", "\u{a0}", "\u{200e}", " \u{200e} ")
  cell = "{padding}Tom Ng{padding}"
  expect csv.decode<Note>("note\n\"{cell}\"\n", ',', csv.RecordOptions { trim_cells: true })
    == [Note { note: trim_cell(cell) }]
}
