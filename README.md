# The Parish Intention Book

Parishioners ask that a Mass be offered for someone, and many want the same Sunday. This program
gives each request a Mass, lists it to be sent elsewhere if its donor agreed, or shows that it is
waiting. Anniversaries go first, flexible requests move to nearby dates, and each family gets a
limited share of the popular Masses. It then writes the bulletin, the letters to the donors and the
list of requests to send elsewhere.

It is a command for the parish office, and a library for the parish website.
[NOTES.md](NOTES.md) has the finer rules.

## An example

A parish is a folder with two files. parish.json has the Mass schedule and the pastor's policies,
and requests.csv has a row for each request. Build the command, and plan a copy of the example
parish. `--today` stands in for the machine's date, so that you get the same answer on any day.

```sh
stet build
cp tmp/main tmp/intentions
cp -r example tmp/parish
tmp/intentions plan tmp/parish --today 2027-01-07
```

```text
DRAFT: 6 new decisions may change until you run `intentions record`.

Waiting: 1
  R4: In thanksgiving, from Ada Okafor
    Waiting for Sunday, March 7, 2027: no Mass that was asked for has room

Forwarded: 1
  R7: The Murphy family, from Kate Murphy
    To be sent elsewhere

Placed: 5
  R1: † John Murphy, from Kate Murphy
    Monday, March 8, 2027 at 8:00 AM, moved from Sunday, March 7, 2027 at 10:00 AM
  R2: † Minh Nguyen, from Lan Nguyen
    Sunday, March 7, 2027 at 10:00 AM
  R3: † Nora Murphy, from Sean Murphy
    Saturday, March 13, 2027 at 5:00 PM
  R5: For the health of Paolo Rossi, from Gina Rossi
    Wednesday, March 10, 2027 at 8:00 AM
  R6: † Maria Kowalska, from Jan Kowalski
    Wednesday, March 10, 2027 at 8:00 AM
```

R2 is an anniversary, so it has the Sunday Mass, and R1 moves to Monday as its donor allowed. R7 is
forwarded because R3 has used the Murphys' one popular Mass for March. R5 and R6 agreed to share.

## The office's routine

1. **Add requests.** Give each new request a row in requests.csv, and keep the old rows.
2. **Plan.** Run `plan`, as above, and see who is waiting. It saves nothing, so you can mend a row
   and run it again.
3. **Record.** `record` saves the decisions as promises in the folder's promises.json, and later
   plans keep them. Until then, every report is headed DRAFT.
4. **Print.** `bulletin` lists the Masses and their intentions, and names no donor or offering.
   `confirmations` writes the letters, and `forwarding` lists the requests to send elsewhere. With
   `--since`, those two leave out what was recorded before that date.

```sh
tmp/intentions record tmp/parish --today 2027-01-07
tmp/intentions bulletin tmp/parish --from 2027-03-07 --through 2027-03-10 --today 2027-01-07
```

```text
Recorded 6 new decisions.
Sunday, March 7, 2027
   8:00 AM  The people of the parish
  10:00 AM  † Minh Nguyen

Monday, March 8, 2027
   8:00 AM  † John Murphy

Wednesday, March 10, 2027
   8:00 AM  Shared Mass: For the health of Paolo Rossi; † Maria Kowalska
```

The other two reports are printed in the same way:

```sh
tmp/intentions confirmations tmp/parish --since 2027-01-07 --today 2027-01-07
tmp/intentions forwarding tmp/parish --since 2027-01-07 --today 2027-01-07
```

The exit code is 1 for a mistake in a file, 2 for a wrong command line or a file that can't be read
or saved, and 3 if output was lost.

### When something changes

If a change to the schedule, the policy or a request breaks a promise, as when a Mass is canceled,
the book is refused and the message names that promise. Undo the change, or take the promise back,
so that its request is planned afresh:

```sh
tmp/intentions release tmp/parish R1
```

A letter after a release doesn't mention the earlier promise, so tell the donor yourself. A
forwarded request stays forwarded when its date is edited, until it's released.

The pastor can change a policy at any time. A promised Mass counts as celebrated once its date is
today or earlier, and then stands under any policy, though it still counts toward its family's
share. A promise for a later Mass has to fit the new policy.

## The files

### parish.json

See [the example](example/parish.json). Dates are written as 2027-03-07, and times as 17:00.

| Field | What it holds |
|-|-|
| `schedule.from`, `through` | The dates that the schedule covers |
| `schedule.weekly` | Masses with `days` and a `time`, and optionally their own `from` and `through` |
| `schedule.special` | Masses with a `date` and a `time`. One replaces a weekly Mass at its time and place |
| `schedule.canceled` | A `date` whose weekly Masses are off, or just those at a `time` or `place` |
| `policy.family_limit` | How many `popular_masses` a family may have `per` month, quarter or year, and any `exceptions` by family |
| `policy.sharing` | The `days` on which a Mass may have up to `max_intentions`. Without it, no Mass is shared |

A Mass may also be `popular`, have a `place`, or be `reserved_for` an intention of the parish's own.
A blank `reserved_for` is refused, and so is a `through` that comes before its `from`. So is a
special Mass with no `place` if, after cancellations, there are weekly Masses at its date and time
and all of them name a place.

A special Mass takes neither the reservation nor the popularity of the one that it replaces, so
write those again if they still apply. An exception that matches no family is ignored.

Make the schedule cover the whole period of the family limit: through December 31, say, for a limit
by the year. An anniversary beyond the schedule holds no share, so its family's ordinary requests
could be promised all of it before the schedule reaches the anniversary. To extend the schedule,
move `through`, and leave `from` and the old rows alone.

### requests.csv

See [the example](example/requests.csv). It's UTF-8, and other columns are ignored. But if
`repeats`, `masses` or `may_move_weeks` is absent, a heading that differs from it only in case,
spaces, hyphens or underscores is refused, and the message gives the right spelling.

| Column | What it holds |
|-|-|
| `id`, `received` | A name for the request that is never reused, and the date that it came in |
| `family`, `donor`, `intention` | Whose share it counts toward, who gets the letter, and what the bulletin prints |
| `date`, `time` | The Mass that is wanted. An empty time means any Mass that day |
| `anniversary` | yes, if the date is an anniversary, which can't move |
| `may_move_days` | How many days earlier or later it may be, at any time of day. Empty means 0 |
| `may_move_weeks` | How many whole weeks earlier or later it may be, from 0 to 52, at any time of day. Empty or absent means 0 |
| `may_share`, `may_forward` | yes, if the donor agreed to a shared Mass, or to sending it elsewhere. Empty means no |
| `offering` | An amount such as 10.00, or empty. It's only printed |
| `repeats`, `masses` | For a series: weekly, monthly or yearly, and from 2 to 120. Otherwise both are empty or absent |

A yes/no cell also takes true and false.

Don't use ditto marks ("), since in CSV two of them join their lines into one row. A quoted cell may
have several lines, but the list is refused if any cell, even in an ignored column, has a line
break, a date such as 2027-03-03 and at least as many commas as the heading line. The message names
the line where that row begins.

With `may_move_weeks` of 2, a request for a Sunday may have that Sunday, or the one that is one or
two weeks before or after it, and no day in between. A Saturday vigil isn't a Sunday. It works in
the same way for any day of the week. A row can't have both this and `may_move_days` above 0, and an
anniversary can have neither.

### A series

A family can ask once for a Mass every week, month or year. A row with `repeats` and `masses` asks
for its first Mass on `date`, and the rest are counted from that date. Each is a request of its own,
named R1, R1/2, R1/3 and so on, and has an equal part of the offering. `may_move_days` can be at
most 3 in a weekly series, 13 in a monthly one and 182 in a yearly one, and `may_move_weeks` at most
0, 1 and 26. In a monthly or yearly series, `time` is for the first Mass alone, and a Mass that
moves by weeks keeps the day of the week of its own date. So a monthly or yearly series that begins
on a Sunday doesn't stay on Sundays.

`plan` has a last section, Later, for the Masses after the first that wait because the schedule
doesn't reach all their dates. They need no attention, and are planned like any other once you
extend the schedule. A series gets one letter, with a line for each Mass. A promised request can
become a series, and a series can grow, but to shorten one past a promise you first have to release
that Mass by its name.

When a series grows or shrinks, its offering is divided again, even if one part was already sent
elsewhere. The office has to settle that difference by hand.

### Names and pasted text

Names are one family if they differ only in case, spacing, invisible characters or the shape of an
apostrophe or a hyphen, and i, I, ı and İ count as one letter. Otherwise a family's name must be
spelled one way, or each spelling gets a share: Nunez isn't Núñez. The same goes for the exceptions
and the places in parish.json.

Text pasted from a phone can hold invisible direction marks: U+061C, U+200E, U+200F, U+202A to
U+202E, and U+2066 to U+2069. Every report is printed as if they hadn't been typed, and text that
can't be blank is refused if it has only these and spaces.

## The library

`book.plan` takes a `Parish` and today's date, and returns a `Book` with an outcome for each
request. It reads no file and no clock. A module in src/ can use it like this:

```stet
import time { Date }
import ./book { Parish }
import ./bulletin
import ./parish_file
import ./requests_file

pub fn bulletin_for(settings: Str, rows: Str, today: Date, sunday: Date) -> Text {
  parish = Parish { ..parish_file.read(settings), requests: requests_file.read(rows) }
  bulletin.text(book.plan(parish, today), sunday, sunday)
}
```

You can also build a `Parish` from the types in `calendar`, `policy` and `request`.
`bulletin.listings` and `reports.forwarded` return data for a website to lay out, and
`reports.confirmation` writes one letter. Before you tell a donor anything, store
`Book.promise_for`, and pass it back in that request's `terms.promise` from then on.
The listings stop at `schedule.through`. `bulletin.text` says so if you ask for later days, and a
layout of your own should too. The data keeps its direction marks, which
`direction_marks.without_marks` removes.

For a request that may move by 1 to 52 whole weeks, set its `terms.timing`, as in `:whole_weeks(2)`.
One that may move by 0 is `:fixed`.

For a series, build the `Request` for its first Mass, with the whole offering, and pass it to
`requests_for`, as in `series.Series { repeats: :yearly, masses: 3 }.requests_for(request)`. That
returns a request for each Mass, or fails if they may move too far or would run past the year 9999.
Put them all in `parish.requests`, in order, in place of the one. Each has its own id and its own
promise. `promises_file.Record.attach_to` hands stored promises out by id, and fails if one has lost
its request, as when a series is shortened.

## What is proved, and what is only tested

`stet prove` checks the proofs, and `stet test --scripts` runs the tests. These things are proved of
every book that the planner returns:

- Each request is placed at one Mass, forwarded with its donor's permission, or waiting.
- A request is placed only at a Mass that its donor accepts, and never at a reserved one. No two
  Masses of a series are on the same day.
- A Mass is shared only if all its donors agreed. Masses after today keep to the policy on sharing
  and to each family's share.
- Every promise is kept, and the offerings change no outcome.

These are proved of the requests that have no promise yet:

- A request goes without only if no Mass after today is open to it, or its date is beyond the
  schedule. If it waits, it's given the reason that fits.
- An anniversary goes without only if the promises and the other anniversaries leave no Mass open to
  it. The planner checks this on every call, and places the other requests again if it isn't so.
- Requests take their turns. One goes without only if the promises and the requests ahead of it
  could be arranged so as to leave it no Mass, though another arrangement may have had room.

It's also proved that the planner refuses a parish only if it lists a Mass or an id twice or its
promises can't all be kept, that the parts of a series' offering add up exactly, and that recording
again changes no promise. `stet prove --list-claims` lists these claims and the smaller ones.

The proofs say nothing of a run that panics or never ends, and it's only tested that there is none.
These things are only tested too:

- Parsing parish.json and requests.csv, refusing their mistakes, and turning the weekly pattern into
  Masses.
- Which spellings are one family or one place.
- That requests are moved to make room only when needed, which ones move, and how much room is
  found.
- Which promise a refusal names, and the reason that it gives.
- The printed text of every report.
- Reading and saving promises.json, even through a crash or with another run beside it.

## Limits

A year with 5,000 requests is usually planned in a second or two. Making room is the slow part: with
a dozen intentions to every Mass, and half of the donors free to move all year, it takes about half
a minute. 400 series of 120 Masses each take about a second, and 5,000 take 10 to 30 seconds.
