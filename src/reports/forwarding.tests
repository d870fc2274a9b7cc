test "the forwarding list passes on the offering and the donor's wishes" {
  expect forwarding_list(sample_book()) == """
    2 requests to send elsewhere

    1: Intention 1, from Donor 1
      Asked for Sunday, March 7, 2027
      Decided on 2027-03-01
      Offering: 0.00

    4: Intention 4, from Donor 4
      Asked for Sunday, March 7, 2027, an anniversary
      Decided on 2027-03-02
      Offering: 12.50
      The donor hasn't agreed to a shared Mass.

    """
}

test "the printed forwarding list has each forwarded request once" (seed: u32) {
  for book in books_of(seed) {
    for since in dates_to_try(book) {
      var entries = forwarding_list(book, since).split_text("\n\n").list()
      title = entries.remove(0)
      expect title.starts_with("{entries.size} request")
      for at, request in book.parish.requests {
        if book.outcomes[at] is not :forwarded or is_older(book, request, since) { continue }
        entry = entries.remove(0)
        expect entry.starts_with("{heading_of(request)}\n")
        expect entry.contains("hasn't agreed to a shared Mass") != request.terms.may_share
      }

      expect entries.is_empty()
    }
  }
}
