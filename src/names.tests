// These compare families, which are known by the keys of their names.
import random { Rng }
import ./request { Family }
import ./samples { pick }

test "case and spacing don't make a new family" {
  expect Family("  de la  CRUZ ") == Family("De la Cruz")
  expect Family("NÚÑEZ") == Family("núñez")
  expect Family("Cruz") != Family("De la Cruz")
}

test "no kind of space makes a new family, since a web form may hold any of them" {
  space = each("\t", "\n", "\u{a0}", "\u{2009}", "\u{202f}", "\u{3000}", " \u{a0} ")
  expect Family("{space}De{space}la Cruz{space}") == Family("De la Cruz")
}

test "a name is one family however it was typed" {
  (plain, typed) = each(
    ("O'Brien", "O\u{2019}Brien"),
    ("McDonald", "Mc Donald"),
    ("Ng", "Ng\u{200b}"),
    ("Smith-Jones", "Smith \u{2013} Jones"),
  )
  expect Family(typed) == Family(plain)
}

// The ways in which keyboards, phones and pasted text write one letter or mark of a name.
const spellings: List<List<Text>> = [
  ["o", "O"],
  ["\u{e9}", "\u{c9}", "e\u{301}", "E\u{301}"],
  ["\u{f1}", "\u{d1}", "n\u{303}"],
  ["i", "I", "\u{131}", "\u{130}", "I\u{307}", "i\u{307}"],
  ["\u{ed}", "\u{cd}", "i\u{301}", "\u{131}\u{301}", "\u{130}\u{301}"],
  ["\u{1ecb}", "\u{1eca}", "\u{131}\u{323}", "\u{130}\u{323}"],
  ["z", "Z"],
  ["\u{17c}", "\u{17b}", "z\u{307}"],
  ["b", "B"],
  ["2"],
  [
    "'",
    "\u{2018}",
    "\u{2019}",
    "\u{2bb}",
    "\u{2bc}",
    "\u{2032}",
    "`",
    "\u{b4}",
    "\u{ff07}",
    "\u{201b}",
    "\u{2b9}",
  ],
  ["-", "\u{2010}", "\u{2011}", "\u{2013}", "\u{2014}", "\u{ff0d}", "\u{2212}"],
]

const gaps: List<Text> = [
  "",
  "",
  " ",
  "\t",
  "\u{a0}",
  "\u{ad}",
  "\u{200b}",
  "\u{200e}",
  "\u{2060}",
  "\u{feff}",
]

// A name is a list of positions in `spellings`.
fn typed_somehow(edit rng: Rng, name: [Int]) -> Text {
  var text = pick(edit rng, gaps)
  for mark in name {
    text.add(pick(edit rng, spellings[mark]))
    text.add(pick(edit rng, gaps))
  }

  text
}

test "two names are one family exactly when they have the same letters and marks" (seed: u32) {
  var rng = random.new(seed), name = List<Int>()
  for _ in 0..=rng.below(6) { name.push(rng.below(spellings.size)) }
  family = Family(typed_somehow(edit rng, name))
  expect Family(typed_somehow(edit rng, name)) == family

  // Nobody has to split a share with a family whose name is only similar.
  for at in 0..name.size {
    for mark in 0..spellings.size {
      other = name[..at] + [mark] + name[at + 1..]
      expect (Family(typed_somehow(edit rng, other)) == family) == (other == name)
    }

    expect Family(typed_somehow(edit rng, name[..at] + name[at + 1..])) != family
  }
}

test "no letter of any alphabet makes a new family by its case or its encoding" {
  var split = List<Text>()
  for code in 0..u32(0x20000) {
    char = Char.of(code) else continue
    name = "a{char}b"
    variants = [unicode.upper(name), unicode.lower(name), unicode.nfd(name)]
    if variants.any(other => Family(other) != Family(name)) { split.push("{char}") }
  }

  expect split == []
}
