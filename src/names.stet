// Compares names that people type, which seldom come out the same way twice.
import unicode

const dot_above = '\u{307}'

// Two names have the same key if they differ only in case, spacing, invisible characters or the
// shape of an apostrophe or a hyphen. Accents count, but i, I, ı and İ are one letter.
pub fn key(name: Str) -> Text {
  var visible = ""
  for char in name.chars {
    if not char.is_space() and not unicode.is_default_ignorable(char) { visible.push_char(char) }
  }

  // Once it's folded and decomposed, İ is an i with a dot among its accents.
  var plain = "", letter = ' '
  for char in unicode.nfd(unicode.name_key(visible)).chars {
    if unicode.category(char) is not :nonspacing_mark { letter = plain_form(char) }
    if letter != 'i' or char != dot_above { plain.push_char(plain_form(char)) }
  }

  plain
}

fn plain_form(char: Char) -> Char {
  match char {
    '`' | '\u{b4}' | '\u{2b9}' | '\u{2bb}' | '\u{2bc}' | '\u{2018}' | '\u{2019}' | '\u{201b}'
      | '\u{2032}' | '\u{ff07}' => '\''
    '\u{2010}'..='\u{2015}' | '\u{2212}' | '\u{ff0d}' => '-'
    'ı' => 'i'
    else => char
  }
}
