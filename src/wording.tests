import ./samples { oclock, slot }

expect [0, 8, 12, 23].map(hour => clock(oclock(hour)))
  == ["12:00 AM", "8:00 AM", "12:00 PM", "11:00 PM"]

expect long_slot(Slot { ..slot(7), place: "Chapel" }) == "Sunday, March 7, 2027 at 8:00 AM, Chapel"
