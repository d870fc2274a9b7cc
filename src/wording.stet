// How dates, times and people's own text appear in the reports.
import printf
import time { Date, TimeOfDay }
import ./calendar { Slot, weekday_of }
import ./direction_marks { without_marks }
import ./input { trim_cell }
import ./request { Terms }

// Text from a web form may hold line breaks, which could pass for another line of a report.
pub fn one_line(text: Str) -> Text {
  printf.replace_control_chars(without_marks(text).words().list().join(" "))
}

// A cell of the request list, without the spaces that a direction mark kept from being trimmed.
pub fn trimmed(cell: Str) -> Text { trim_cell(without_marks(cell)) }

pub fn long_date(date: Date) -> Text {
  "{weekday_of(date).title}, {time.month_names[date.month - 1]} {date.day}, {date.year}"
}

pub fn clock(at: TimeOfDay) -> Text {
  "{(at.hour + 11) % 12 + 1}:{at.minute.zero_pad(2)} {if at.hour < 12 { "AM" } else { "PM" }}"
}

pub fn long_slot(slot: Slot) -> Text {
  place = slot.printed_place().map(name => ", {one_line(name)}") else ""
  "{long_date(slot.date)} at {clock(slot.time)}{place}"
}

// The date that was asked for, with its time if there is one.
pub fn wish(terms: Terms) -> Text {
  at = terms.time else return long_date(terms.date)
  "{long_date(terms.date)} at {clock(at)}"
}
