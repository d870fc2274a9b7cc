// Rules for the text that people type into the parish's files.
import ./direction_marks { is_mark }

pub type Filled = Text
  where it.chars.any(char => not char.is_space() and not is_mark(char)), "can't be blank"

// A cell or a heading of requests.csv, trimmed just as the CSV reader's `trim_cells` trims it.
pub fn trim_cell(cell: Str) -> Str { cell.trim_chars(ascii_set(" \t")) }
