import ../book { plan }
import ../samples { asks, march, mass, parish_of, sharing }
import ../series { Series }

test "each donor is told what became of the request" {
  expect confirmations(sample_book(), since: march(2)) == """
    Dear Donor 2,
    Thank you for your Mass request (2): Intention 2
    The Mass will be on Sunday, March 7, 2027 at 8:00 AM.

    ---

    Dear Donor 3,
    Thank you for your Mass request (3): Intention 3
    The Mass will be on Monday, March 8, 2027 at 8:00 AM.
    You asked for Sunday, March 7, 2027, and agreed that it could be moved.
    As you agreed, it may be offered for other intentions too.

    ---

    Dear Donor 4,
    Thank you for your Mass request (4): Intention 4
    We couldn't offer it here on Sunday, March 7, 2027.
    As you agreed, we are sending it to be offered elsewhere.
    We have noted your offering of 12.50.

    ---

    Dear Donor 5,
    Thank you for your Mass request (5): Intention 5
    You asked for Sunday, March 7, 2027.
    It is on our waiting list, because no Mass that was asked for has room.

    """
}

test "the letter for any Mass of a series is about them all, with the whole offering" {
  terms = Terms { ..asks("Ng", 7, :flexible(1)), may_share: true, may_forward: true }
  var parish =
    parish_of([mass(8), Mass { ..mass(14), reserved_for: "The parish" }], [terms], sharing(2))
  parish.requests[0].offering = 0.01
  parish.requests = Series { repeats: :weekly, masses: 3 }.requests_for(parish.requests[0])
  book = plan(parish, march(2))
  expect confirmation(book, each(0..3)) == confirmations(book)
  expect confirmations(book) == """
    Dear Donor 1,
    Thank you for your request for 3 Masses (1): Intention 1
    1. The Mass will be on Monday, March 8, 2027 at 8:00 AM. You asked for Sunday, March 7, 2027, and agreed that it could be moved. As you agreed, it may be offered for other intentions too.
    2. We couldn't offer it here on Sunday, March 14, 2027. As you agreed, we are sending it to be offered elsewhere.
    3. You asked for Sunday, March 21, 2027. It is on our waiting list, because there is no Mass at that date and time.
    We have noted your offering of 0.01.

    """
}

test "each donor gets one letter, which gives the outcome and names nobody else" (seed: u32) {
  for book in books_of(seed) {
    for since in dates_to_try(book) {
      var letters = confirmations(book, since).split_text("Dear ").list()
      _ = letters.remove(0)
      for at, request in book.parish.requests {
        outcome = book.outcomes[at]
        if outcome is not :waiting(_) and is_older(book, request, since) { continue }
        letter = letters.remove(0)
        expect letter.starts_with("{request.donor},\n") and letter.count("Donor") == 1
        expect letter.contains(": {request.intention}\n") and letter.count("Intention") == 1
        expect ["will be on", "elsewhere", "waiting list"].sum(words => letter.count(words)) == 1
        expect letter.contains(match outcome {
          :placed(slot) => "The Mass will be on {long_slot(slot)}.\n"
          :forwarded => "we are sending it to be offered elsewhere"
          :waiting(reason) => "waiting list, because {reason.words}"
        })

        // Nobody finds out from the bulletin that their Mass was moved, or is shared.
        :placed(slot) = outcome else continue
        is_as_asked =
          slot.date == request.terms.date and (request.terms.time else slot.time) == slot.time
        expect letter.contains("could be moved") != is_as_asked
        expect book.outcomes.count(other => other == outcome) == 1
          or letter.contains("other intentions too")
        expect request.terms.may_share or not letter.contains("other intentions too")
      }

      expect letters.is_empty()
    }
  }
}

test "a series' letter has just its current Masses, and isn't written for Later ones alone" (
  seed: u32,
) {
  for book in books_with_series(seed) {
    requests = book.parish.requests
    rows = List<Size>.filled_by(requests.size, at => at).chunks_by(at => requests[at].donor[..])
    for since in dates_to_try(book) {
      var letters = confirmations(book, since).split_text("Dear ").list()
      _ = letters.remove(0)
      for row in rows {
        current = row.filter(
          at => book.outcomes[at] is :waiting(_) or not is_older(book, requests[at], since)
        )
        if current.all(at => needs_no_attention(book, at)) { continue }
        text = letters.remove(0)
        expect text.starts_with("{requests[row[0]].donor},\n") and text.count("Intention") == 1
        whole = row.sum(at => requests[at].offering)
        expect text.contains("your offering of {whole}.\n") == (whole > 0)
        if row.size == 1 { continue }
        expect text.contains("for {row.size} Masses ({requests[row[0]].id}): ")
        expect text.lines().filter(line => line.get(1) == '.').join("\n")
          == current.map(at => "{at - row[0] + 1}. {sentences(book, at).join(" ")}").join("\n")
      }

      expect letters.is_empty()
    }
  }
}
