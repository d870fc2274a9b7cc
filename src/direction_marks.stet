// Text that is pasted from a phone may have invisible marks that set its direction. They are left
// in what is read, because a recorded promise has its id and its place exactly as they were typed.
// printed.stet leaves them out of the reports, and `Slot.unmarked` out of a Mass's place.

pub fn is_mark(char: Char) -> Bool {
  char is '\u{61c}' | '\u{200e}' | '\u{200f}' | '\u{202a}'..='\u{202e}' | '\u{2066}'..='\u{2069}'
}

pub fn without_marks(text: Str) -> Text {
  var kept = ""
  for char in text.chars {
    if not is_mark(char) { kept.push_char(char) }
  }

  kept
}
