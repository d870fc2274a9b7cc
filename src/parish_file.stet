// Reads parish.json, which has the Mass schedule as a weekly pattern, and the pastor's policies.
import json { Json }
import time { Date, TimeOfDay }
import ./book { Parish }
import ./calendar { Mass, Schedule, Slot, Weekday, weekday_of }
import ./input { Filled }
import ./names
import ./policy { FamilyLimit, Period, Policy, Sharing }
import ./request { Family }

data ParishFile is Json { schedule: Pattern, policy: PolicyEntry }

data Pattern {
  from: Date,
  through: Date,
  weekly: List<Weekly> = [],
  special: List<Special> = [],
  canceled: List<Cancellation> = [],
} where from <= through, "must not end before it begins"

// A Mass that repeats each week, or only between two dates, as a summer Mass does.
data Weekly {
  days: List<Weekday>,
  time: TimeOfDay,
  place: Text = "",
  popular: Bool = false,
  reserved_for: Filled? = none,
  from: Date? = none,
  through: Date? = none,
} where are_in_order(from, through), "must not end before it begins"

fn are_in_order(from: Date?, through: Date?) -> Bool {
  (from else return true) <= (through else return true)
}

// A Mass on one date. It replaces a weekly Mass at the same time and place.
data Special {
  date: Date,
  time: TimeOfDay,
  place: Text = "",
  popular: Bool = false,
  reserved_for: Filled? = none,
}

// Removes the weekly Masses of a date, or only those at one time or place.
data Cancellation { date: Date, time: TimeOfDay? = none, place: Text? = none }

data PolicyEntry { family_limit: LimitEntry, sharing: Sharing? = none }
data LimitEntry { popular_masses: Size, per: Period, exceptions: Map<Text, Size> = Map() }

pub type Mistake =
  | outside_schedule(Date)
  | needs_place(Date)
  | cancels_nothing(Date)
  | repeated_family(Text)

pub Mistake is Shown {
  fn text(self) -> Text {
    match self {
      :outside_schedule(date) => "the special Mass on {date} is outside the schedule's dates"
      :needs_place(date) =>
        "the special Mass on {date} needs a place, since the weekly Mass at that time has one"
      :cancels_nothing(date) => "the cancellation on {date} matches no weekly Mass"
      :repeated_family(name) => "the family {name} has two exceptions"
    }
  }
}

// Returns the parish with no requests. An unknown field is refused, since a misspelled one would
// quietly drop a policy.
pub fn read(contents: [u8]) -> Parish {
  file = json.decode_strict<ParishFile>(contents)
  Parish { schedule: file.schedule.expand(), policy: file.policy.to_policy(), requests: [] }
}

fn Weekly.is_held_on(self, date: Date) -> Bool {
  @days.has(weekday_of(date)) and (@from else date) <= date <= (@through else date)
}

fn Cancellation.covers(self, slot: Slot) -> Bool {
  @date == slot.date
    and (@time is none or @time == slot.time)
    and names.key(@place else slot.place) == names.key(slot.place)
}

fn Pattern.weekly_masses(self) -> List<Mass> {
  var masses = List<Mass>()
  for date in @from.through(@through) {
    for weekly in @weekly {
      if not weekly.is_held_on(date) { continue }
      slot = Slot { date, time: weekly.time, place: weekly.place }
      masses.push(Mass { slot, is_popular: weekly.popular, reserved_for: weekly.reserved_for })
    }
  }

  masses
}

fn Special.to_mass(self) -> Mass {
  Mass {
    slot: Slot { date: @date, time: @time, place: @place },
    is_popular: @popular,
    reserved_for: @reserved_for,
  }
}

// With no place, it would replace none of the weekly Masses at its hour, and so pass for another.
fn Special.needs_place(self, weekly: [Mass]) -> Bool {
  if @to_mass().slot.names_a_place() { return false }
  beside = weekly.filter(mass => mass.slot.date == @date and mass.slot.time == @time)
  not beside.is_empty() and beside.all(mass => mass.slot.names_a_place())
}

fn Pattern.expand(self) -> Schedule {
  var masses = @weekly_masses()

  // A mistyped cancellation would leave a Mass on offer that nobody will celebrate.
  for cancellation in @canceled {
    if not masses.any(mass => cancellation.covers(mass.slot)) {
      fail Mistake.cancels_nothing(cancellation.date)
    }
  }

  for special in @special {
    if not @from <= special.date <= @through { fail Mistake.outside_schedule(special.date) }
  }

  masses.retain(mass => not @canceled.any(cancellation => cancellation.covers(mass.slot)))
  for special in @special {
    if special.needs_place(masses) { fail Mistake.needs_place(special.date) }
  }

  specials = @special.map(special => special.to_mass())
  replaced = Set.of(specials.map(special => special.slot.key()))
  masses.retain(mass => not replaced.has(mass.slot.key()))
  Schedule { through: @through, masses: masses + specials }
}

fn PolicyEntry.to_policy(self) -> Policy {
  claim if succeeds {
    result.sharing == @sharing
      and result.family_limit.per == @family_limit.per
      and result.family_limit.popular_masses == @family_limit.popular_masses
  }

  // Each exception reaches its family, and no other family gets one.
  claim if succeeds {
    every name, share in @family_limit.exceptions {
      result.family_limit.share_of(Family(name)) == share
    }
  }

  claim if succeeds {
    every family, _ in result.family_limit.exceptions {
      any name, _ in @family_limit.exceptions { Family(name) == family }
    }
  }

  var limit = FamilyLimit { popular_masses: @family_limit.popular_masses, per: @family_limit.per }
  for name, share in @family_limit.exceptions {
    if limit.exceptions.has(Family(name)) { fail Mistake.repeated_family(name) }
    limit.exceptions[Family(name)] = share
  }

  Policy { family_limit: limit, sharing: @sharing }
}
