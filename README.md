# The Parish Intention Book

A library, with a small command, that places requests for Mass intentions in a parish's calendar.
Anniversaries go first, flexible requests move to nearby dates or by whole weeks, and each family
gets a limited share of the popular Masses. A family can ask once for a Mass every week, month or
year. It writes bulletin listings, confirmations, and a list of the requests that may be sent
elsewhere. [NOTES.md](NOTES.md) has the finer rules.

## The command

Build it with `stet build`, which writes tmp/main. Then try it on a copy of the example parish:

    cp tmp/main tmp/intentions
    cp -r example tmp/parish
    tmp/intentions plan tmp/parish --today 2027-01-07
    tmp/intentions record tmp/parish --today 2027-01-07
    tmp/intentions bulletin tmp/parish --from 2027-03-07 --through 2027-03-13
    tmp/intentions confirmations tmp/parish --since 2027-01-07
    tmp/intentions forwarding tmp/parish --since 2027-01-07
    tmp/intentions release tmp/parish R1

`plan` shows what becomes of every request, with the waiting ones first. `record` saves those
decisions in the folder's promises.json, and later plans keep them. Until then, a report is headed
DRAFT. `release` takes back one promise, as when a Mass is canceled. `--since` leaves out what was
recorded before a date, and `--today` stands in for the machine's date.

The pastor can change a policy at any time. A promised Mass counts as celebrated once its date is
today or earlier, and then stands under any policy, though it still counts toward its family's
share. If a promise for a later Mass doesn't fit the new policy, the book is refused, and the
message names that promise. So it is if a change to the schedule or to a request breaks a promise.
Undo the change, or release the promise.

Text pasted from a phone can hold invisible direction marks: U+061C, U+200E, U+200F, U+202A to
U+202E, and U+2066 to U+2069. Every report is printed as if they hadn't been typed, and text that
can't be blank is refused if it has only these and spaces.

The exit code is 1 for a mistake in a file, 2 for a wrong command line or a file that can't be read
or saved, and 3 if output was lost.

### parish.json

See [the example](example/parish.json). Dates are written as 2027-03-07, and times as 17:00.

| Field | What it holds |
|-|-|
| `schedule.from`, `through` | The dates that the schedule covers |
| `schedule.weekly` | Masses with `days` and a `time`, and optionally their own `from` and `through` |
| `schedule.special` | Masses with a `date` and a `time`. One replaces a weekly Mass at its time and place |
| `schedule.canceled` | A `date` whose weekly Masses are off, or just those at a `time` or `place` |
| `policy.family_limit` | How many `popular_masses` a family may have `per` month, quarter or year, and any `exceptions` by family |
| `policy.sharing` | The `days` on which a Mass may have up to `max_intentions`. Without it, no Mass is shared |

A Mass may also be `popular`, have a `place`, or be `reserved_for` an intention of the parish's own.
A blank `reserved_for` is refused, and so is a `through` that comes before its `from`. So is a
special Mass with no `place` if, after cancellations, there are weekly Masses at its date and time
and all of them name a place.

Make the schedule cover the whole period of the family limit: through December 31, say, for a limit
by the year. An anniversary beyond the schedule holds no share, so its family's ordinary requests
could be promised all of it before the schedule reaches the anniversary. To extend the schedule,
move `through`, and leave `from` and the old rows alone.

### requests.csv

See [the example](example/requests.csv). It's UTF-8, and other columns are ignored. But if
`repeats`, `masses` or `may_move_weeks` is absent, a heading that differs from it only in case,
spaces, hyphens or underscores is refused, and the message gives the right spelling.

| Column | What it holds |
|-|-|
| `id`, `received` | A name for the request that is never reused, and the date that it came in |
| `family`, `donor`, `intention` | Whose share it counts toward, who gets the letter, and what the bulletin prints |
| `date`, `time` | The Mass that is wanted. An empty time means any Mass that day |
| `anniversary` | yes, if the date is an anniversary, which can't move |
| `may_move_days` | How many days earlier or later it may be, at any time of day. Empty means 0 |
| `may_move_weeks` | How many whole weeks earlier or later it may be, from 0 to 52, at any time of day. Empty or absent means 0 |
| `may_share`, `may_forward` | yes, if the donor agreed to a shared Mass, or to sending it elsewhere. Empty means no |
| `offering` | An amount such as 10.00, or empty. It's only printed |
| `repeats`, `masses` | For a series: weekly, monthly or yearly, and from 2 to 120. Otherwise both are empty or absent |

Don't use ditto marks ("), since in CSV two of them join their lines into one row. A quoted cell may
have several lines, but the list is refused if any cell, even in an ignored column, has a line
break, a date such as 2027-03-03 and at least as many commas as the heading line. The message names
the line where that row begins.

Names are one family if they differ only in case, spacing, invisible characters or the shape of an
apostrophe or a hyphen, and i, I, ı and İ count as one letter. Otherwise a family's name must be
spelled one way, or each spelling gets a share: Nunez isn't Núñez. The same goes for the exceptions
and the places in parish.json.

With `may_move_weeks` of 2, a request for a Sunday may have that Sunday, or the one that is one or
two weeks before or after it, and no day in between. A Saturday vigil isn't a Sunday. It works in
the same way for any day of the week. A row can't have both this and `may_move_days` above 0, and an
anniversary can have neither.

### A series

A row with `repeats` and `masses` asks for its first Mass on `date`, and the rest are counted from
that date. Each is a request of its own, named R1, R1/2, R1/3 and so on, and has an equal part of
the offering. `may_move_days` can be at most 3 in a weekly series, 13 in a monthly one and 182 in a
yearly one, and `may_move_weeks` at most 0, 1 and 26. In a monthly or yearly series, `time` is for
the first Mass alone, and a Mass that moves by weeks keeps the day of the week of its own date.

`plan` lists the Masses after the first that wait for the schedule to reach them in a last section,
Later. They need no attention, and are planned like any other once you extend the schedule. A series
gets one letter, with a line for each Mass. A promised request can become a series, and a series can
grow, but to shorten one past a promise you first have to release that Mass by its name.

When a series grows or shrinks, its offering is divided again, even if one part was already sent
elsewhere. The office has to settle that difference by hand.

## The library

`book.plan` takes a `Parish` and today's date, and returns a `Book` with an outcome for each
request. It reads no file and no clock. A module in src/ can use it like this:

```stet
import time { Date }
import ./book { Parish }
import ./bulletin
import ./parish_file
import ./requests_file

pub fn bulletin_for(settings: Str, rows: Str, today: Date, sunday: Date) -> Text {
  parish = Parish { ..parish_file.read(settings), requests: requests_file.read(rows) }
  bulletin.text(book.plan(parish, today), sunday, sunday)
}
```

You can also build a `Parish` from the types in `calendar`, `policy` and `request`.
`bulletin.listings` and `reports.forwarded` return data for a website to lay out, and
`reports.confirmation` writes one letter. Before you tell a donor anything, store
`Book.promise_for`, and pass it back in that request's `terms.promise` from then on.
The listings stop at `schedule.through`. `bulletin.text` says so if you ask for later days, and a
layout of your own should too. The data keeps its direction marks, which
`direction_marks.without_marks` removes.

For a request that may move by 1 to 52 whole weeks, set its `terms.timing`, as in `:whole_weeks(2)`.
One that may move by 0 is `:fixed`.

For a series, build the `Request` for its first Mass, with the whole offering, and pass it to
`requests_for`, as in `series.Series { repeats: :yearly, masses: 3 }.requests_for(request)`. That
returns a request for each Mass, or fails if they may move too far or would run past the year 9999.
Put them all in `parish.requests`, in order, in place of the one. Each has its own id and its own
promise. `promises_file.Record.attach_to` hands stored promises out by id, and fails if one has lost
its request, as when a series is shortened.

## What is proved, and what is tested

The proofs cover every run that ends without a panic. That the planner always ends, and has no
panic, is only tested. So is which spellings count as one family or one place.

### What a book never does

These are proved of every book that `book.plan` returns (src/rules.stet and src/book.stet):

- Each request has exactly one outcome: placed at a Mass of the schedule, forwarded or waiting.
- No Mass is in it twice, even under two spellings of its place.
- A request is forwarded only if its donor agreed.
- A Mass, past or future, is shared only if all of its donors agreed, and a reserved one takes no
  request. A Mass after today is shared only within the policy's days of the week and number.
- An anniversary or a fixed request is placed only on its date, and at its time if it names one. A
  flexible one is placed only within its days. A new placement is always after today, and is never
  made for a request whose own date is after the schedule's end.
- A request that allows only whole weeks is placed only on the day of the week that it asked for,
  and within those weeks.
- A family that has a popular Mass after today is within its share, or its exception, for that
  calendar month, quarter or year, counting its celebrated Masses.
- A promise that is passed in is kept.
- Changing the offerings changes no outcome.

### Who gets a Mass

These are proved too, of requests that have no promise yet (src/fairness.stet):

- Nobody goes without while a Mass after today could take them as the book stands. The exception is
  a request for a date after the schedule's end, which waits even if it could move to an open Mass.
- No ordinary request is in an anniversary's way. An anniversary goes without only if the promises
  and the other anniversaries, where they are in the book, leave no Mass open to it. The planner
  checks this on every call, and places the ordinary requests again if it isn't so.
- Requests take their turns: anniversaries, and then those that were received earliest. A request
  goes without only if the promises and the requests ahead of it could be arranged so as to leave it
  no Mass. Another arrangement may have had room, so it isn't proved that a later request never ends
  up with a Mass that an earlier one wanted.
- A request with no Mass is forwarded exactly when its donor agreed, its last date is after today
  and within the schedule, and it accepts some Mass after today. Every such Mass is then full,
  reserved or over its family's share. Otherwise it waits.
- A waiting request is given the reason that fits: its last date has passed, is today or is beyond
  the schedule, it accepts no Mass at all or none after today, or those that it accepts are full or
  over its family's share. Days before the schedule begins count as having no Mass.

It's also proved that when the planner looks for an open Mass, it finds the best by the order in
NOTES.md: alone before shared, then the nearest date, and then the ties. A request may be moved
from there to make room, and the move itself costs nobody a place.

The rest of making room is only tested, against a plain model and on examples: that moves are made
only when needed, whom they move, how much room they find, and that ordinary requests are placed
again only for an anniversary's sake.

### A series of Masses

Everything above holds of each Mass of a series, going by that Mass's own date. So a monthly or
yearly series that begins on a Sunday doesn't stay on Sundays, even if it allows only whole weeks.
These are proved too (src/series.stet):

- A series gives as many requests as it has Masses, each with its date and time, and with the row's
  family, date received, anniversary, days or weeks to move and consents.
- No book places two of them on the same day.
- The parts of the offering add up to it exactly. They differ by a cent at most, and the larger ones
  come first.
- Neither the offering nor the length of the series changes a Mass's name or what the planner is
  told about it.

How the names are spelled, and that a book is never refused over a promise just because a series has
grown, are only tested.

### When a book is refused

These are proved of `book.plan`:

- A parish gets a book unless it lists a Mass or an id twice, or no book could keep its promises
  within the rules above.
- Whatever the policy and the order of the rows, a refusal never names a celebrated promise whose
  Mass is still in the schedule, unreserved, asked for, and either its own or shared by consent.

That the promise which is named is a broken one, and the reason that is given, are only tested.

### From the files to the reports

| Proved | Only tested |
|-|-|
| Each row of requests.csv becomes one request, or those of its series, with its dates, anniversary, days or weeks to move and consents. Its offering has no part in what the planner sees | Splitting the file into rows and cells, finding each column, reading a date, time, amount or "yes", and which mistakes are refused, ditto marks and slips in a heading among them |
| The policy's limit, exceptions and sharing reach the planner as they were parsed | Parsing parish.json, and turning its weekly pattern into Masses, popular and reserved ones included, and refusing a special Mass that needs a place |
| Each decision is recorded under its request's id, and reads back the same. A plan made with that record keeps it, recording again changes no promise, and a release takes back just one | That the commands read and save promises.json, and that `record` survives a crash or another run beside it |
| `bulletin.listings` has each Mass of its dates once, with exactly the intentions that were placed there | The printed bulletin, its order, its line about the schedule's end, and that it names no donor or offering |
| Each row gets one letter. With `--since`, it gets none if all its Masses were decided earlier or are Later ones. `reports.forwarded` has each forwarded request once, unless `--since` rules it out | What a letter says, the printed forwarding list and the overview, and that direction marks change no report |

The tests plan random parishes that cross months, quarters and years, follow an office through a
season of arrivals, records, releases and new policies, and read the printed reports back. A year
with 5,000 requests is usually planned in a second or two. Making room is the slow part: with a
dozen intentions to every Mass, and half of the donors free to move all year, it takes about half a
minute. 400 series of 120 Masses each take about a second, and 5,000 take 10 to 30 seconds.
