// promises.json, where the command keeps the decisions that have been recorded.
import json { Json }
import ./book { Book }
import ./request { Promise, Request }

// Each promise is kept under its request's id.
pub data Record { promises: Map<Text, Promise> = Map() }

Record is Json { is_saved = true }

pub data MissingRequest { id: Text }

// A parish that has recorded nothing has no file.
pub fn read(contents: [u8]?) -> Record { json.decode_saved<Record>(contents else return Record {}) }

pub fn Record.to_bytes(self) -> List<u8> { "{json.pretty(json.encode(self))}\n".into_bytes() }

pub fn Record.of(book: Book) -> Record {
  var record = Record {}
  for at, request in book.parish.requests {
    if book.promise_for(at) is some(promise) { record.promises[request.id] = promise }
  }

  record
}

// Gives each request its promise. A promise with no request fails, since its row may have been
// deleted by mistake, and its Mass would go to someone else.
pub fn Record.attach_to(self, edit requests: List<Request>) {
  ids = Set.of(requests.map(request => request.id))
  for id, _ in @promises {
    if not ids.has(id) { fail MissingRequest { id } }
  }

  for edit request in requests { request.terms.promise = @promises.get(request.id) }
}
