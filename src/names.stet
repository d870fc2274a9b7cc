// Compares names that people type, which seldom come out the same way twice.
import unicode

// Two names have the same key if they differ only in case, spacing, invisible characters or the
// shape of an apostrophe or a hyphen. Accents count.
pub fn key(name: Str) -> Text {
  var plain = ""
  for char in name.chars {
    if not char.is_space() and not unicode.is_default_ignorable(char) {
      plain.push_char(plain_form(char))
    }
  }

  unicode.name_key(plain)
}

fn plain_form(char: Char) -> Char {
  match char {
    '`' | '\u{b4}' | '\u{2bb}' | '\u{2bc}' | '\u{2018}' | '\u{2019}' | '\u{2032}' => '\''
    '\u{2010}'..='\u{2015}' => '-'
    else => char
  }
}
