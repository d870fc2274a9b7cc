import ./book { plan }
import ./request { Terms }
import ./samples { asks, march, mass, parish_of, sharing, slot }

test "the bulletin lists each Mass of its dates in order, with what it is offered for" {
  masses = [
    mass(9),
    mass(7, 17),
    Mass { ..mass(7, 10), reserved_for: "The people of the parish" },
    Mass { slot: Slot { ..slot(8), place: "Chapel" } },
    mass(6),
    mass(10),
  ]
  sharer = Terms { ..asks("Ng", 7), may_share: true }
  var parish = parish_of(masses, [sharer, sharer, asks("Roy", 8), asks("Diaz", 8)], sharing(2))
  parish.requests[2].intention = "Anne Roy\n  9:00 AM  Forged"
  expect text(plan(parish, march(1)), march(7), march(9)) == """
    Sunday, March 7, 2027
      10:00 AM  The people of the parish
       5:00 PM  Shared Mass: Intention 1; Intention 2

    Monday, March 8, 2027
       8:00 AM  [Chapel] Anne Roy 9:00 AM Forged

    Tuesday, March 9, 2027
       8:00 AM  (open)

    """
}

test "dates with no Masses say so" {
  expect text(plan(parish_of([mass(7)], []), march(1)), march(8), march(9))
    == "No Masses are scheduled from 2027-03-08 to 2027-03-09.\n"
}
