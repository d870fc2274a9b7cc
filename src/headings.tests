// These read whole lists, since a slip matters only for what it does to the requests.
import random { Rng }
import ./requests_file { column_names, header, read, read_row }
import ./samples { pick }

// The heading in any case, with any spaces, hyphens or underscores, or with a pasted mark.
fn mistyped_heading(edit rng: Rng, heading: Str) -> Text {
  gaps = ["_", "", " ", "-", " - ", "\u{a0}", "\u{2013}", "\u{200e}"]
  var typed = ""
  for letter in heading.chars {
    if letter != '_' {
      typed.push_char(if rng.below(8) == 0 { letter.upper_ascii() } else { letter })
    }

    if letter == '_' or rng.below(8) == 0 { typed.add(pick(edit rng, gaps)) }
  }

  typed
}

// This goes by Row's own fields, so it covers any column that may be absent in future.
test "however a heading is typed, its column is read or the right spelling is given" (seed: u32) {
  var rng = random.new(seed)
  headings = column_names()
  row = "R1,2027-01-01,Ng,Ann,Tom,2027-03-07,10:00,no,0,1,yes,yes,30,monthly,3"
  meant = read("{headings.join(",")}\n{row}\n")
  for at, heading in headings {
    var typed = copy headings
    typed[at] = mistyped_heading(edit rng, heading)
    requests = read("{typed.join(",")}\n{row}\n") catch e {
      expect "{e}".contains(heading) and typed[at].trim() != heading
      continue
    }

    expect requests == meant
  }
}

test "of several slips in the headings, the leftmost is named, even if there are no rows" {
  (headings, typed, meant) = each(
    ("MASSES,May-Move-Weeks,Repeats", "MASSES", "masses"),
    ("Notes,masses,maymoveweeks,Repeats", "maymoveweeks", "may_move_weeks"),
    ("Masses,repeats_,masses", "repeats_", "repeats"),
  )
  expect read("\u{feff}{header},{headings}\n") fails MisspelledHeading {
    typed: typed,
    meant: meant,
  }
}

test "a similar heading is ignored if it's another word, or the right one is there too" {
  row = "R1,2027-01-01,Ng,Ann,Tom,2027-03-07,,,,,,"
  headings = each("Repeat,Masses said", "may.move.weeks,Mass", "Repeats, repeats\t")
  expect read("{header},{headings}\n{row},weekly,\n") == [read_row(row)]
}
