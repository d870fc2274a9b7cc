// The files of a parish's folder.
import io
import time { Date }
import ./book { Book, Parish }
import ./parish_file
import ./promises_file { Record }
import ./requests_file

const release_hint = "Undo the change, or take the promise back with `intentions release`"

// Something in a file, or between two of them, that a person has to mend.
pub data BadInput { message: Text }

fn read_parish(folder: Path) -> Parish {
  settings = io.read("{folder}/parish.json")
  rows = io.read_text("{folder}/requests.csv")
  var parish = parish_file.read(settings) catch e { fail BadInput { message: "parish.json: {e}" } }
  parish.requests = requests_file.read(rows) catch e {
    fail BadInput { message: "requests.csv: {e}" }
  }

  parish
}

fn read_record(contents: [u8]?) -> Record {
  promises_file.read(contents) catch e { fail BadInput { message: "promises.json: {e}" } }
}

fn plan_with(take parish: Parish, record: Record, today: Date) -> Book {
  claim if succeeds { record.is_kept_by(result) }

  record.attach_to(edit parish.requests) catch e {
    fail BadInput {
      message: "request {e.id} has a promise, but isn't in requests.csv. {release_hint}",
    }
  }

  book.plan(parish, today) catch e {
    fail BadInput {
      message: if e is :broken_promise(_, _) { "{e}. {release_hint}" } else { "{e}" },
    }
  }
}

// Plans the book around the recorded promises, and saves nothing.
pub fn plan(folder: Path, today: Date) -> Book {
  claim never uses files except [files.read]

  parish = read_parish(folder)
  saved = io.read("{folder}/promises.json") catch io.Error { reason: :missing, .. } {
    return plan_with(parish, Record {}, today)
  }

  plan_with(parish, read_record(saved), today)
}

// The record with today's decisions added, and how many of them are new.
fn with_decisions(before: Record, parish: Parish, today: Date) -> (Record, Int) {
  // Recording again loses no promise, and changes none.
  claim if succeeds {
    every id, promise in before.promises { result.0.promises.get(id) == promise }
  }

  planned = plan_with(parish, before, today)
  (Record.of(planned), planned.unrecorded_count())
}

// Plans the book, and saves its decisions as promises. Returns how many of them are new.
pub fn record(folder: Path, today: Date) -> Int {
  parish = read_parish(folder)
  var new_promises = 0
  io.update("{folder}/promises.json", saved => {
    (after, count) = with_decisions(read_record(saved), parish, today)
    new_promises = count
    after.to_bytes()
  })

  new_promises
}

// Takes back one promise. This reads no other file, so it works when the book can't be planned.
pub fn release(folder: Path, id: Str) {
  io.update("{folder}/promises.json", saved => {
    var kept = read_record(saved)
    if not kept.release(id) { fail BadInput { message: "request {id} has no promise" } }
    kept.to_bytes()
  })
}
