# The Parish Intention Book

A library, with a small command, that places requests for Mass intentions in a parish's calendar.
Anniversaries go first, flexible requests move to nearby dates, and each family gets a limited share
of the popular Masses. It writes bulletin listings, confirmations, and a list of the requests that
may be sent elsewhere. [NOTES.md](NOTES.md) has the finer rules.

## The command

Build it with `stet build`, which writes tmp/main. Then try it on a copy of the example parish:

    cp tmp/main tmp/intentions
    cp -r example tmp/parish
    tmp/intentions plan tmp/parish --today 2027-01-07
    tmp/intentions record tmp/parish --today 2027-01-07
    tmp/intentions bulletin tmp/parish --from 2027-03-07 --through 2027-03-13
    tmp/intentions confirmations tmp/parish --since 2027-01-07
    tmp/intentions forwarding tmp/parish --since 2027-01-07
    tmp/intentions release tmp/parish R1

`plan` shows what becomes of every request, with the waiting ones first. `record` saves those
decisions in the folder's promises.json, and later plans keep them. Until then, a report is headed
DRAFT. `release` takes back one promise, as when a Mass is canceled. `--since` leaves out what was
recorded before a date, and `--today` stands in for the machine's date.

The exit code is 1 for a mistake in a file, 2 for a wrong command line or a file that can't be read
or saved, and 3 if output was lost.

### parish.json

See [the example](example/parish.json). Dates are written as 2027-03-07, and times as 17:00.

| Field | What it holds |
|-|-|
| `schedule.from`, `through` | The dates that the schedule covers |
| `schedule.weekly` | Masses with `days` and a `time`, and optionally their own `from` and `through` |
| `schedule.special` | Masses with a `date` and a `time`. One replaces a weekly Mass at its time and place |
| `schedule.canceled` | A `date` whose weekly Masses are off, or just those at a `time` or `place` |
| `policy.family_limit` | How many `popular_masses` a family may have `per` month, quarter or year, and any `exceptions` by family |
| `policy.sharing` | The `days` on which a Mass may have up to `max_intentions`. Without it, no Mass is shared |

A Mass may also be `popular`, have a `place`, or be `reserved_for` an intention of the parish's own.

### requests.csv

See [the example](example/requests.csv). It's UTF-8, and other columns are ignored.

| Column | What it holds |
|-|-|
| `id`, `received` | A name for the request that is never reused, and the date that it came in |
| `family`, `donor`, `intention` | Whose share it counts toward, who gets the letter, and what the bulletin prints |
| `date`, `time` | The Mass that is wanted. An empty time means any Mass that day |
| `anniversary` | yes, if the date is an anniversary, which can't move |
| `may_move_days` | How many days earlier or later it may be, at any time of day. Empty means 0 |
| `may_share`, `may_forward` | yes, if the donor agreed to a shared Mass, or to sending it elsewhere. Empty means no |
| `offering` | An amount such as 10.00, or empty. It's only printed |

## The library

`book.plan` takes a `Parish` and today's date, and returns a `Book` with an outcome for each
request. It reads no file and no clock. A module in src/ can use it like this:

```stet
import time { Date }
import ./book { Parish }
import ./bulletin
import ./parish_file
import ./requests_file

pub fn bulletin_for(settings: Str, rows: Str, today: Date, sunday: Date) -> Text {
  parish = Parish { ..parish_file.read(settings), requests: requests_file.read(rows) }
  bulletin.text(book.plan(parish, today), sunday, sunday)
}
```

You can also build a `Parish` from the types in `calendar`, `policy` and `request`.
`bulletin.listings` and `reports.forwarded` return data for a website to lay out, and
`reports.confirmation` writes one letter. Before you tell a donor anything, store
`Book.promise_for`, and pass it back in that request's `terms.promise` from then on.

## What is proved, and what is tested

These are proved of every book that `book.plan` returns (src/rules.stet and src/book.stet):

- Each request has exactly one outcome: placed at a Mass of the schedule, forwarded or waiting.
- A request is forwarded only if its donor agreed.
- A Mass is shared only if all of its donors agreed, and within the policy's days and number. A
  reserved Mass takes no request.
- An anniversary or a fixed request is placed only on its date, and at its time if it names one. A
  flexible one is placed only within its days. A new placement is always after today.
- No family has more than its share of a period's popular Masses. Matching family names, looking up
  a family's share, and working out a date's period and weekday are only tested.
- A promise that is passed in is kept.
- Changing the offerings changes no outcome.

It is checked on every run that no request goes without while a Mass could take it as things stand.

The rest is only tested: that a valid parish gets a book at all, that anniversaries and then earlier
requests have priority, the choice of the nearest date, moving others to make room, reading the
files, the reports, and that `record` survives a crash or another run beside it. A year with 5,000
requests is planned in a few seconds at most.
