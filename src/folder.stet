// The files of a parish's folder.
import io
import time { Date }
import ./book { Book, Parish }
import ./parish_file
import ./requests_file

// Something in a file, or between two of them, that a person has to mend.
pub data BadInput { message: Text }

fn read_parish(folder: Path) -> Parish {
  settings = io.read("{folder}/parish.json")
  rows = io.read_text("{folder}/requests.csv")
  var parish = parish_file.read(settings) catch e { fail BadInput { message: "parish.json: {e}" } }
  parish.requests = requests_file.read(rows) catch e {
    fail BadInput { message: "requests.csv: {e}" }
  }

  parish
}

pub fn plan(folder: Path, today: Date) -> Book {
  parish = read_parish(folder)
  book.plan(parish, today) catch e { fail BadInput { message: "{e}" } }
}
