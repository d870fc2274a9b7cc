import ./samples { asks, date, in_march, march, mass, popular, sharer, sharing, strict }

fn ledger_of(masses: [Mass], policy: Policy, requests: [Terms]) -> Ledger {
  Ledger(
    Schedule { through: date("2027-12-31"), masses: copy masses },
    policy,
    date("2027-02-01"),
    requests,
  )
}

test "a Mass is refused if the donor doesn't want it, or if it is today or earlier" {
  masses = [mass(6), mass(7), mass(8), mass(9)]
  var ledger = Ledger(in_march(masses), strict(), march(7), [asks("Ng", 7, :flexible(1))])
  expect ledger.place(0, 0) == :past and ledger.place(0, 1) == :past
  expect ledger.place(0, 3) == :not_wanted and not ledger.is_placed(0)
  expect ledger.place(0, 2) is none and ledger.entries[0].mass == 2
}

test "sharing needs both donors and the policy" {
  first = each(true, false)
  second = each(true, false)
  is_allowed = each(true, false)
  var ledger = ledger_of([mass(7)], if is_allowed { sharing(2) } else { strict() }, [
    Terms { ..asks("Ng", 7), may_share: first },
    Terms { ..asks("Roy", 7), may_share: second },
  ])
  expect ledger.place(0, 0) is none
  expect ledger.place(1, 0) == if first and second and is_allowed { none } else { :no_room }
}

test "a shared Mass fills up" {
  requests = ["Ng", "Roy", "Diaz"].map(family => sharer(asks(family, 7)))
  var ledger = ledger_of([mass(7)], sharing(2), requests)
  expect ledger.place(0, 0) is none and ledger.place(1, 0) is none
  expect ledger.place(2, 0) == :no_room
}

test "a family's share covers only its own popular Masses in one period" {
  in_april = Mass {
    ..popular(7),
    slot: calendar.Slot { ..popular(7).slot, date: date("2027-04-04") },
  }

  any_day = asks("Ng", 14, :flexible(30))
  var ledger = ledger_of([popular(7), popular(14), mass(15), in_april], strict(), [
    any_day,
    any_day,
    any_day,
    asks("Roy", 14),
  ])
  expect ledger.place(0, 0) is none
  expect ledger.place(1, 1) == :family_limit
  expect ledger.place(1, 2) is none and ledger.place(2, 3) is none and ledger.place(3, 1) is none
}

test "a celebrated Mass may go over a share, but can't take a Mass to come over with it" {
  masses = [popular(7), popular(14), popular(21)]
  requests = masses.map(held => Terms {
    ..asks("Ng", held.slot.date.day),
    promise: request.Promise { decision: :mass(held.slot), made: march(1) },
  })

  var ledger = Ledger(in_march(masses), strict(), march(14), requests)
  expect ledger.place(0, 0) is none and ledger.place(1, 1) is none
  expect ledger.place(2, 2) == :family_limit

  ledger = Ledger(in_march(masses), strict(), march(14), requests)
  expect ledger.place(2, 2) is none and ledger.place(0, 0) == :family_limit
}

test "handing over a Mass frees the giver's share, and a refusal changes nothing" {
  requests = [asks("Ng", 7), asks("Roy", 7), asks("Ng", 14), asks("Ng", 7)]
  var ledger = ledger_of([popular(7), popular(14)], strict(), requests)
  expect ledger.place(0, 0) is none and ledger.place(2, 1) == :family_limit
  expect ledger.hand_over(0, 1) and ledger.place(2, 1) is none
  expect not ledger.hand_over(1, 3)
  expect ledger.entries.map(entry => entry.mass) == [none, 0, 1, none]
}
