// How dates, times and Masses are worded in the reports.
import time { Date, TimeOfDay }
import ./calendar { Slot, weekday_of }
import ./printed { one_line }
import ./request { Terms }

pub fn long_date(date: Date) -> Text {
  "{weekday_of(date).title}, {time.month_names[date.month - 1]} {date.day}, {date.year}"
}

pub fn clock(at: TimeOfDay) -> Text {
  "{(at.hour + 11) % 12 + 1}:{at.minute.zero_pad(2)} {if at.hour < 12 { "AM" } else { "PM" }}"
}

pub fn long_slot(slot: Slot) -> Text {
  place = slot.printed_place().map(name => ", {one_line(name)}") else ""
  "{long_date(slot.date)} at {clock(slot.time)}{place}"
}

// The date that was asked for, with its time if there is one.
pub fn wish(terms: Terms) -> Text {
  at = terms.time else return long_date(terms.date)
  "{long_date(terms.date)} at {clock(at)}"
}
