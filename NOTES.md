# Notes

## Rules that must always hold
1. Every Mass that I ask for, by itself or in a series, is placed once, forwarded or shown as
   waiting, or else the list is refused with a message that leads me to the slip. It is never lost
   or doubled, and no two Masses of my series are placed on the same day.
2. My request is sent elsewhere only if I agreed.
3. My intention shares a Mass, past or future, only if every donor at it agreed.
4. My Mass is on the date that I asked for, or as near as I said that it could be. If I allow only
   whole weeks, it's on the same day of the week. An anniversary never moves to another date, and is
   placed before other requests.
5. Every Mass after today keeps to the present policy on sharing and on the popular Masses. A
   family's celebrated Masses count toward its share, and it gets no second share by writing its
   name in capitals.
6. The size of an offering never affects who gets which Mass, and the parts of a series' offering
   add up to exactly what I gave.
7. A Mass that has been promised to me stays mine, even against a new anniversary or a series that
   is lengthened. Once it has been celebrated, no change of policy makes the book refuse or forget
   it.

## Other rules

### Who gets which Mass
- After anniversaries, requests go by the date received, and then by their order in the list.
- A Mass alone on a nearby date comes before a shared one on the date that was asked for.
- Otherwise a request gets the nearest date that is open, whether it moves by days or by weeks. Ties
  go to the time that was asked for, then to a Mass that isn't popular, and then to the earlier one.
- A request with no promise yet may be moved, within its donor's wishes, for a later one that would
  otherwise get nothing. Of several who could move, the last to ask is tried first. Only an ordinary
  request, one that is neither promised nor an anniversary, can lose its place altogether, and only
  when a move lets a waiting anniversary in.
- Room is made by moving one request out of a Mass for one coming in. Nobody changes hour or date
  just to free a family's share or to empty a shared Mass, even for an anniversary.
- If one request can step aside at a later one's turn, it does. Under a family limit or sharing, a
  way that needs several to move may be missed.
- A request that was turned away has first claim on a Mass that a later move opens to it. But nobody
  is moved for an ordinary request once its turn has passed. So if a move frees a share or a Mass
  after that, a later ordinary request that has the Mass by then keeps it.

### Waiting and forwarding
- Forwarding is a last resort. A request is forwarded only if its Masses are full or reserved, or
  its family's share is used up. It waits if its dates have passed, have no such Mass, or run past
  the end of the schedule. Days before the schedule begins count as having no Mass.
- A request's last date is as many days or weeks after the one that was asked for as it may move.
- A request for a date beyond the schedule isn't moved to an earlier Mass. It waits for that date.
- Today's Masses aren't given out. A request whose last date is today waits, and is told that a Mass
  can't be booked on the day itself. From the next day, its date has passed.
- A request whose dates after today have no Mass is told that "its remaining dates have no Mass" if
  it accepts one of the schedule's Masses today or earlier, even a full or reserved one.

### A family's share
- Each intention at a popular Mass counts toward its family's share, even if the Mass is shared.
  Periods follow the civil calendar, and a vigil Mass belongs to its own date.
- An anniversary counts too, and is refused a popular Mass once the share is used up.
- A celebrated Mass counts if it's marked popular now, whatever it was on its day. A family that is
  at or over its share gets no further popular Mass in that period.

### Promises
- Of several broken promises, the message names the first in the list. Where two clash, the broken
  one is the one still to come, or else the one in the later row.
- A celebrated promise is broken only if its Mass is gone or reserved, its request no longer asks
  for it, or a donor who shared it hasn't agreed to.
- Releasing a celebrated promise treats its Mass as not offered. It no longer counts toward a share,
  and the request waits or is given another Mass.
- If two spellings of a family were each promised a share, a later Mass that is over the share is a
  broken promise. The office releases it, or the pastor gives the family an exception.
- A promise keeps its place as it was spelled then, so respelling a place breaks the promises there.

### A series
- The Masses of a series take their turns in order, at the row's place in the list.
- A month that lacks the first Mass's day uses its last day.
- A series is refused if it would run past the year 9999, where the calendar ends.
- A Mass's name, such as R1/2, is its id. So `release R1` takes back only the first Mass, and a name
  that is another row's id is refused.
- The offering is divided in cents, and the earliest Masses get one odd cent each.

### Reports
- A donor who agreed to share is told that the Mass may be shared if the policy allows that now, or
  if it was celebrated as a shared Mass.
- A request that is waiting gets a letter whatever `--since` says, unless it's a Later Mass. A
  series' letter lists the Masses that are waiting or were decided since then, and isn't written if
  those are all Later ones.
- `--since` goes by whole days, so after two records in one day, the second list repeats the first.
- The bulletin leaves out days that the schedule doesn't cover. If some are after the schedule's
  end, its last line says so, and gives that date.
- A report shows a tab or a line break as a space, and any other control character as U+FFFD.

### How things are typed
- In a name, U+FF07, U+201B and U+02B9 are among the apostrophes, and U+FF0D and U+2212 among the
  hyphens. "Mc Donald" is "McDonald".
- A place with only spaces or invisible characters is no place when Masses are matched. But it's
  still printed as one, unless it has only direction marks, so the bulletin prints `[ ]` for a place
  of only spaces.
- Direction marks are left out in printing, and not in reading. So a mark is part of an id and of a
  promise's place, and `release` needs the id as it is in requests.csv, mark and all. A date, a
  time, a number or a "yes" with one in it is refused, with its line.
- Several ditto marks on a line can spread a lost row over several cells. So a row's cells that both
  begin and end with a comma or a line break also count as one, for README's limit on a cell.
- A ditto mark that runs on to a later line's quoted cell is refused with its own line.
- An invisible character in a heading is a slip too. Of several slips, the leftmost is named.
