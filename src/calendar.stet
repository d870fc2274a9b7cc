// The Masses that a parish offers.
import time { Date, TimeOfDay }
import ./direction_marks { without_marks }
import ./names

pub table Weekday | title: Str {
  monday          | "Monday"
  tuesday         | "Tuesday"
  wednesday       | "Wednesday"
  thursday        | "Thursday"
  friday          | "Friday"
  saturday        | "Saturday"
  sunday          | "Sunday"
}

pub fn weekday_of(date: Date) -> Weekday {
  // Day 0 is January 1, 1970, which was a Thursday.
  claim result == match date.day_number().floor_mod(7) {
    0 => Weekday.thursday
    1 => :friday
    2 => :saturday
    3 => :sunday
    4 => :monday
    5 => :tuesday
    else => :wednesday
  }

  Weekday.all[date.weekday() - 1]
}

// When and where a Mass is celebrated, which is what tells one Mass from another. A parish with
// one church leaves the place empty.
pub data Slot { date: Date, time: TimeOfDay, place: Text = "" }

// Two slots with the same key are one Mass, even if its place was typed in two ways.
pub fn Slot.key(self) -> Slot { Slot { date: @date, time: @time, place: names.key(@place) } }

// Whether it names a place, as Masses are matched. Spaces and invisible characters name none.
pub fn Slot.names_a_place(self) -> Bool { not names.key(@place).is_empty() }

// The slot as if no direction marks had been typed in its place. Masses are printed and put in
// order by this.
pub fn Slot.unmarked(self) -> Slot {
  claim result.date == @date and result.time == @time

  Slot { date: @date, time: @time, place: without_marks(@place) }
}

// The place to print, if there is one. It can be only spaces, though those don't name a place.
pub fn Slot.printed_place(self) -> Text? {
  place = @unmarked().place
  if place.is_empty() { none } else { place }
}

// A Mass counts as celebrated from the start of its day.
pub fn Slot.is_celebrated(self, today: Date) -> Bool { @date <= today }

pub data Mass {
  slot: Slot,
  is_popular: Bool = false,    // It counts toward a family's share.
  reserved_for: Text? = none,  // The parish's own intention, which closes the Mass to requests.
}

// `masses` may be in any order. Nothing is known yet about the dates after `through`.
pub data Schedule { through: Date, masses: List<Mass> }
