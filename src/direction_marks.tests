// Text that was pasted from a phone, with invisible direction marks wherever a sample has a ~.
import random { Rng }
import ./book { Parish }
import ./bulletin
import ./parish_file
import ./reports
import ./requests_file
import ./samples { march, pick }

const marks =
  "\u{61c}\u{200e}\u{200f}\u{202a}\u{202b}\u{202c}\u{202d}\u{202e}\u{2066}\u{2067}\u{2068}\u{2069}"

fn pasted(edit rng: Rng, sample: Str) -> Text {
  choices = marks.char_list()
  var text = ""
  for char in sample.chars {
    if char != '~' {
      text.push_char(char)
      continue
    }

    for _ in 0..rng.below(3) { text.push_char(pick(edit rng, choices)) }
  }

  text
}

const settings = `{"schedule": {"from": "2027-03-01", "through": "2027-03-14", "weekly": [`
  + `{"days": ["monday"], "time": "08:00", "place": "~"},`
  + `{"days": ["wednesday"], "time": "08:00", "place": "~St.~ ~Mary~ ~"},`
  + `{"days": ["wednesday"], "time": "08:00", "place": "~Chapel~"},`
  + `{"days": ["sunday"], "time": "08:00", "reserved_for": "~ ~The ~ parish~ ~"}]},`
  + `"policy": {"family_limit": {"popular_masses": 1, "per": "month"},`
  + `"sharing": {"max_intentions": 2, "days": ["monday"]}}}`

// A shared Mass, a choice of two churches, a series, and requests that wait or are forwarded.
const rows = """
  id,received,family,donor,intention,date,time,anniversary,may_move_days,may_share,may_forward,offering,repeats,masses
  ~ ~R1~ ~,2027-01-04,~Ng~,~ ~Ann ~ Ng~ ~,~ ~Tom ~ Ng~ ~,2027-03-01,,,,yes,,10,,
  R~2,2027-01-04,Roy,Jo Roy~,"~Al~\n~Roy\n~",2027-03-01,,,,yes,,10,,
  ~R3~ ~,2027-01-04,Kim,Su Kim,Jo Kim~\t~,2027-03-03,,,,,,30,weekly,3
  ~R4~ ~,2027-01-04,Ito,~Ai Ito ~,~Ken Ito ~,2027-03-07,,,,,yes,10,,
  R5~,2027-01-04,Diaz,Eva~\u{1b}~Diaz,~Luis Diaz ~,2027-03-07,,,,,,10,,

  """

fn reports_of(settings_text: Str, rows_text: Str) -> List<Text> {
  parish = Parish { ..parish_file.read(settings_text), requests: requests_file.read(rows_text) }
  planned = book.plan(parish, samples.date("2027-01-07"))
  [
    reports.overview(planned),
    reports.confirmations(planned),
    reports.forwarding_list(planned),
    bulletin.text(planned, march(1), march(14)),
  ]
}

test "every report is printed as if the direction marks hadn't been typed" (seed: u32) {
  var rng = random.new(seed)
  expect reports_of(pasted(edit rng, settings), pasted(edit rng, rows))
    == reports_of(settings.replace("~", ""), rows.replace("~", ""))
}

test "text that can't be blank is refused if it has only direction marks and spaces" (seed: u32) {
  var rng = random.new(seed)
  blank = pasted(edit rng, pick(edit rng, ["~", "~ ~", "~\u{a0}~"]))
  filled = pick(edit rng, ["R~2", "~Ng~", "Su Kim", "~Ken Ito ~", "~ ~The ~ parish~ ~"])
  answer = reports_of(settings.replace(filled, blank), rows.replace(filled, blank))
      .join("") catch e {
    "{e}"
  }

  expect answer.contains("can't be blank")
}
