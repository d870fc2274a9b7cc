import ./book { plan }
import ./request { Promise }
import ./samples { asks, march, mass, parish_of, sharing }

// The first request was forwarded in an earlier plan, and the rest are decided on March 2.
fn sample_book() -> Book {
  sent_before = Promise { decision: :forwarding, made: march(1) }
  var parish = parish_of(
    [mass(7), mass(8)],
    [
      Terms { ..asks("Ito", 7), may_share: true, may_forward: true, promise: sent_before },
      asks("Ng", 7, :anniversary),
      Terms { ..asks("Roy", 7, :flexible(1)), may_share: true },
      Terms { ..asks("Diaz", 7, :anniversary), may_forward: true },
      asks("Kim", 7),
    ],
    sharing(2),
  )
  parish.requests[3].offering = 12.5
  plan(parish, march(2))
}

test "each donor is told what became of the request" {
  expect confirmations(sample_book(), since: march(2)) == """
    Dear Donor 2,
    Thank you for your Mass request (2): Intention 2
    The Mass will be on Sunday, March 7, 2027 at 8:00 AM.

    ---

    Dear Donor 3,
    Thank you for your Mass request (3): Intention 3
    The Mass will be on Monday, March 8, 2027 at 8:00 AM.
    You asked for Sunday, March 7, 2027, and agreed that it could be moved.
    As you agreed, it may be offered for other intentions too.

    ---

    Dear Donor 4,
    Thank you for your Mass request (4): Intention 4
    We couldn't offer it here on Sunday, March 7, 2027.
    As you agreed, we are sending it to be offered elsewhere.
    We have noted your offering of 12.50.

    ---

    Dear Donor 5,
    Thank you for your Mass request (5): Intention 5
    You asked for Sunday, March 7, 2027.
    It is on our waiting list, because no Mass that was asked for has room.

    """
}

test "the forwarding list passes on the offering and the donor's wishes" {
  expect forwarding_list(sample_book()) == """
    2 requests to send elsewhere

    1: Intention 1, from Donor 1
      Asked for Sunday, March 7, 2027
      Decided on 2027-03-01
      Offering: 0.00

    4: Intention 4, from Donor 4
      Asked for Sunday, March 7, 2027, an anniversary
      Decided on 2027-03-02
      Offering: 12.50
      The donor hasn't agreed to a shared Mass.

    """
}

test "a date leaves out what was decided before it, but not what is waiting" {
  expect forwarded(sample_book(), march(2)).map(request => request.id) == ["4"]
  expect forwarded(sample_book(), march(3)).is_empty()
  expect confirmations(sample_book(), march(3)) == confirmation(sample_book(), 4)
}

test "the overview shows every request once" {
  expect overview(sample_book()) == """
    Waiting: 1
      5: Intention 5, from Donor 5
        Waiting for Sunday, March 7, 2027: no Mass that was asked for has room

    Forwarded: 2
      1: Intention 1, from Donor 1
        To be sent elsewhere
      4: Intention 4, from Donor 4
        To be sent elsewhere

    Placed: 2
      2: Intention 2, from Donor 2
        Sunday, March 7, 2027 at 8:00 AM
      3: Intention 3, from Donor 3
        Monday, March 8, 2027 at 8:00 AM, moved from Sunday, March 7, 2027

    """
}
