// promises.json, where the command keeps the decisions that have been recorded.
import json { Json }
import ./book { Book }
import ./request { Promise, Request, Terms }

// Each promise is kept under its request's id.
pub data Record { promises: Map<Text, Promise> = Map() }

Record is Json { is_saved = true }

pub data MissingRequest { id: Text }

// A parish that has recorded nothing has no file.
pub fn read(contents: [u8]?) -> Record { json.decode_saved<Record>(contents else return Record {}) }

pub fn Record.to_bytes(self) -> List<u8> {
  // What is saved reads back the same.
  claim read(result) == self

  "{json.pretty(json.encode(self))}\n".into_bytes()
}

pub fn Record.of(book: Book) -> Record {
  // Every decision is under its own request's id, and nothing else is recorded.
  claim every at, request in book.parish.requests {
    result.promises.get(request.id) == book.promise_for(at)
  }

  claim every id, _ in result.promises {
    any request in book.parish.requests { request.id == id }
  }

  var record = Record {}
  for at, request in book.parish.requests {
    if book.promise_for(at) is some(promise) { record.promises[request.id] = promise }
  }

  record
}

// Gives each request its promise. A promise with no request fails, since its row may have been
// deleted by mistake, and its Mass would go to someone else.
pub fn Record.attach_to(self, edit requests: List<Request>) {
  claim succeeds == every id, _ in @promises {
    any request in old requests { request.id == id }
  }

  // Each request gets its own promise, and nothing else about it changes.
  claim requests.size == old requests.size
  claim if succeeds {
    every at, request in old requests {
      requests[at] == Request {
        ..request,
        terms: Terms { ..request.terms, promise: @promises.get(request.id) },
      }
    }
  }

  ids = Set.of(requests.map(request => request.id))
  for id, _ in @promises {
    if not ids.has(id) { fail MissingRequest { id } }
  }

  for edit request in requests { request.terms.promise = @promises.get(request.id) }
}

// Takes back one promise, or returns false if there's none to take back.
pub fn Record.release(edit self, id: Text) -> Bool {
  claim result == (old @promises).has(id) and not @promises.has(id)
  claim every other: Text {
    other == id or @promises.get(other) == (old @promises).get(other)
  }

  if not @promises.has(id) { return false }
  @promises.retain((each, _) => each != id)
  true
}

// The book has a request for each promise in this record, and its outcome is what was promised.
pub spec fn Record.is_kept_by(self, book: Book) -> Bool {
  every id, promise in @promises {
    any at, request in book.parish.requests {
      request.id == id and request.terms.promise == promise and match promise.decision {
        :mass(slot) => book.outcomes[at] == :placed(slot)
        :forwarding => book.outcomes[at] is :forwarded
      }
    }
  }
}
