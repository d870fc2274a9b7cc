# Notes

## Open questions about the spec
- Should direction marks be ignored in reading too? The ticket asks only about what is printed. So a
  date with one is refused, and an id with one prints as R1 but isn't R1 to `release`.

## Rules that must always hold
1. My request is placed once, forwarded, or shown as waiting. It is never lost or doubled.
2. My request is sent elsewhere only if I agreed.
3. My intention shares a Mass, past or future, only if every donor at it agreed.
4. My Mass is on the date that I asked for, or as near as I said that it could be. An anniversary
   never moves to another date, and is placed before other requests.
5. Every Mass after today keeps to the present policy on sharing and on the popular Masses, with a
   family's celebrated Masses counted toward its share.
6. The size of an offering never affects who gets which Mass.
7. A Mass that has been promised to me stays mine.
8. No change of policy makes the book refuse or forget a Mass that has been celebrated, which is a
   promised Mass whose date is today or earlier.
9. Every Mass of my series is placed once, forwarded with my permission or shown as waiting, and no
   two are placed on the same day.
10. The parts of my offering add up to exactly what I gave, and never affect who gets which Mass.
11. Lengthening a series takes away nobody's promised Mass.
12. If I allow only whole weeks, my Mass is on the day of the week that I asked for, and within
    those weeks.
13. Every request that I typed is in the plan, or the list is refused with a message that leads me
    to the slip.
14. A family gets no second share by writing its name in capitals.

## Other rules
- After anniversaries, requests go by the date received, and then by their order in the list.
- A recorded decision is a promise, and not even a new anniversary displaces it.
- A Mass alone on a nearby date comes before a shared one on the date that was asked for.
- Otherwise a request gets the nearest date that is open. Ties go to the time that was asked for,
  then to a Mass that isn't popular, and then to the earlier Mass.
- A request that may move by whole weeks is a flexible one with fewer dates. Its last date is that
  many weeks after the one that was asked for.
- An anniversary that may move is refused, whether by days or by weeks.
- A request with no promise yet may be moved, within its donor's wishes, for a later one that would
  otherwise get nothing. Of several who could move, the last to ask is tried first. Only an ordinary
  request can lose its place altogether, and only when a move lets a waiting anniversary in.
- Room is made by moving one request out of a Mass for one coming in. Nobody changes hour or date
  just to free a family's share or to empty a shared Mass, even for an anniversary.
- If one request can step aside at a later one's turn, it does. Under a family limit or sharing, a
  way that needs several to move may be missed.
- A request that was turned away has first claim on a Mass that a later move opens to it. But nobody
  is moved for an ordinary request once its turn has passed. So if a move frees a share or a Mass
  after that, a later ordinary request that has the Mass by then keeps it.
- Forwarding is a last resort. A request is forwarded only if its Masses are full or reserved, or
  its family's share is used up. It waits if its dates have passed, have no such Mass, or run past
  the end of the schedule.
- A request for a date beyond the schedule isn't moved to an earlier Mass. It waits for that date.
- An anniversary counts toward its family's share, and is refused a popular Mass once that is used
  up. One that is beyond the schedule holds no share, so an ordinary request may be promised it
  first.
- Each intention at a popular Mass counts toward its family's share, even if the Mass is shared.
  Periods follow the civil calendar, and a vigil Mass belongs to its own date.
- Family names are one family if they differ only in case, spacing, invisible characters or the
  shape of an apostrophe or a hyphen. So "Mc Donald" is "McDonald", but "Nunez" isn't "Núñez".
  U+FF07, U+201B and U+02B9 are among the apostrophes, and U+FF0D and U+2212 among the hyphens.
- If two spellings of a family were each promised a share, a later Mass that is over the share is a
  broken promise. The office releases it, or the pastor gives the family an exception.
- The schedule's places are compared in the same way. A promise keeps its place as it was spelled
  then, so respelling a place breaks the promises there.
- A place with only spaces or invisible characters is no place.
- A celebrated Mass counts toward a share if it's marked popular now, whatever it was on its day. A
  family that is at or over its share gets no further popular Mass in that period.
- If a change to the schedule, the policy or a request breaks a promise, the book is refused until
  the change is undone or the promise is released. Of several broken promises, the message names the
  first in the list. Where two clash, the broken one is the one still to come, or else the one in
  the later row.
- A celebrated promise is broken only if its Mass is gone or reserved, its request no longer asks
  for it, or a donor who shared it hasn't agreed to. So extend a schedule by moving `through`, and
  leave `from` and the old rows alone.
- Releasing a celebrated promise treats its Mass as not offered. It no longer counts toward a share,
  and the request waits or is given another Mass.
- A donor who agreed to share is told that the Mass may be shared if the policy allows that now, or
  if it was celebrated as a shared Mass.
- A request that is waiting gets a letter whatever `--since` says, unless it's a Later Mass. A
  series' letter lists the Masses that are waiting or were decided since then, and isn't written if
  those are all Later ones.
- `--since` goes by whole days, so after two records in one day, the second list repeats the first.
- Today's Masses aren't given out. A request whose last date is today waits, isn't forwarded, and is
  told that a Mass can't be booked on the day itself. From the next day, its date has passed.
- A request whose dates after today have no Mass is told that "its remaining dates have no Mass" if
  it accepts one of the schedule's Masses today or earlier, even a full or reserved one. It waits.
- The bulletin names no donor and no offering. It leaves out days that the schedule doesn't cover.
  If some are after the schedule's end, its last line says so, and gives that date.
- Each Mass of a series is a request of its own under all of these rules. They take their turns in
  order, at the row's place in the list.
- A series' dates are all counted from the first, and a month that lacks the day uses its last. Only
  a weekly series asks for its time after the first Mass.
- A Mass of a series may move no weeks if weekly, 1 if monthly and 26 if yearly, so that the Masses
  keep their order. More is refused.
- A series is refused if it would run past the year 9999, where the calendar ends.
- A Mass's name, such as R1/2, is its id. So `release R1` takes back only the first Mass, a name
  that is another row's id is refused, and so is shortening a series past a promise.
- A Later Mass is one after the first that waits because the schedule doesn't reach all its dates.
- A series' offering is divided equally in cents, and the earliest Masses get one odd cent each.
  It's divided again when the series grows or shrinks, even if a part was already sent elsewhere.
- Several ditto marks on a line can spread a lost row over several cells. So a row's cells that both
  begin and end with a comma or a line break also count as one, for README's limit on a cell.
- A ditto mark that runs on to a later line's quoted cell is refused with its own line.
- An invisible character in a heading is a slip too. Of several slips, the leftmost is named.
- A direction mark isn't printed, but it's still part of an id, and of a promise's place, so that
  recorded promises open. `release` needs the id as it is in requests.csv, mark and all.
- A date, a time, a number or a "yes" with a direction mark in it is refused, with its line.
- A report shows any other control character as U+FFFD, and a tab or a line break as a space.
