// What a parishioner asks for.
import time { Date, TimeOfDay }
import ./calendar { Slot }
import ./names

// A family is known by its name, however that was typed.
pub type Family { key: Text }

pub fn Family.new(name: Str) -> Family { Family { key: names.key(name) } }

pub type Weeks = Int where 1 <= it <= 52

pub type Timing =
  | anniversary                // only the date that was asked for, and ahead of other requests
  | fixed                      // only the date that was asked for
  | flexible(days: Size)       // any Mass up to this many days before or after it
  | whole_weeks(weeks: Weeks)  // any Mass on its day of the week, up to this many weeks either way

pub type Decision = mass(Slot) | forwarding

// A decision that the donor may have been told, and that later plans therefore keep.
pub data Promise { decision: Decision, made: Date }

// All that the planner is told about a request. The offering must stay out of it.
pub data Terms {
  family: Family,
  received: Date,
  date: Date,
  time: TimeOfDay? = none,
  timing: Timing = :fixed,
  may_share: Bool = false,
  may_forward: Bool = false,
  promise: Promise? = none,
}

pub type Offering = Decimal(2) where it >= 0

pub type MassCount = Int where 2 <= it <= 120

// Which Mass of a series a request is, counting from 1. The id and the offering are the series'.
pub data InSeries { id: Text, number: Int, masses: MassCount, offering: Offering }

// A request for one Mass. series.stet makes those of a series.
pub data Request {
  id: Text,
  donor: Text,
  intention: Text,
  offering: Offering = 0,
  terms: Terms,
  in_series: InSeries? = none,
}

// The id of the row that asked for this Mass, which all the Masses of a series have in common.
pub fn Request.row_id(self) -> Str {
  if @in_series is some(series) { series.id } else { @id }
}

// Whether a request has neither of the things that put one first: a promise or an anniversary.
pub fn Terms.is_ordinary(self) -> Bool { @promise is none and @timing is not :anniversary }

// Whether a request was promised a Mass that has been celebrated.
pub fn Terms.is_celebrated(self, today: Date) -> Bool {
  @promise?.decision is some(:mass(slot)) and slot.is_celebrated(today)
}

pub fn Terms.days_from_wish(self, date: Date) -> Int { time.days_between(@date, date).abs() }

pub fn Terms.is_preferred_time(self, at: TimeOfDay) -> Bool { @time is none or @time == at }

// Whether the donor would be content with this Mass. A time binds unless the request may move.
pub fn Terms.accepts(self, slot: Slot) -> Bool {
  claim result == match @timing {
    :anniversary | :fixed => slot.date == @date and (@time is none or @time == slot.time)
    :flexible(days) => -days <= slot.date.day_number() - @date.day_number() <= days
    :whole_weeks(weeks) => any moved in -weeks..=weeks {
      slot.date.day_number() == @date.day_number() + 7 * moved
    }
  }

  match @timing {
    :anniversary | :fixed => slot.date == @date and @is_preferred_time(slot.time)
    :flexible(days) => @days_from_wish(slot.date) <= days
    :whole_weeks(weeks) => {
      days = @days_from_wish(slot.date)
      days <= 7 * weeks and days % 7 == 0
    }
  }
}

// How far the donor's first and last dates are from the one that was asked for.
pub fn Terms.days_to_move(self) -> Int {
  match @timing {
    :anniversary | :fixed => 0
    :flexible(days) => days
    :whole_weeks(weeks) => 7 * weeks
  }
}

// Whether some date that the donor would accept is later than this one.
pub fn Terms.reaches_past(self, date: Date) -> Bool {
  time.days_between(@date, date) < @days_to_move()
}

// Whether this is the last date that the donor would accept.
pub fn Terms.ends_on(self, date: Date) -> Bool { time.days_between(@date, date) == @days_to_move() }
