// How the text that people typed is printed: on one line, and as if it had no direction marks. All
// that this module returns is ready to print.
import printf
import ./direction_marks { without_marks }
import ./input { trim_cell }
import ./request { Request }

// Any typed text, or a line that has some in it. Text from a web form may hold line breaks, which
// could pass for another line of a report.
pub fn one_line(text: Str) -> Text {
  printf.replace_control_chars(without_marks(text).words().list().join(" "))
}

// A request as the office's reports name it, as in "R1/2: Tom Ng, from Ann Ng".
pub fn heading(request: Request) -> Text {
  one_line("{id_of(request)}: {unmarked_cell(request.intention)}, from {request.donor}")
}

// The intentions of one Mass, as in "Tom Ng; Al Roy".
pub fn intention_list(intentions: [Text]) -> Text {
  one_line(intentions.map(unmarked_cell).join("; "))
}

// Only the row's id was typed. The number that a series puts after it wasn't.
fn id_of(request: Request) -> Text {
  number = request.id.strip_prefix(request.row_id()) else return request.id
  "{unmarked_cell(request.row_id())}{number}"
}

// A cell as it would have been read with no direction marks. One at its edge keeps the spaces
// beside it from being trimmed, and those would show before the punctuation that follows.
fn unmarked_cell(cell: Str) -> Text { trim_cell(without_marks(cell)) }
