# Reviews

## 2027-01-07, at 0871896 (after `may_move_weeks`)

**No bug was found.**

### What was tried, on the built program
- 12,000 random books with anniversaries, days, weeks, sharing, family limits and recorded promises,
  against a separate checker of the rules. With no limit or sharing, the same requests were placed
  as by a best matching in order of priority.
- 500 lists that don't use weeks, on the builds before and after that column. The plans, letters and
  forwarding lists were the same.
- The edges of weeks, days, times, offerings and dates; series with weeks; a byte order mark, blank
  and short rows, repeated columns, stray quotes and control characters.
- A promises.json that is empty, cut short, doubled, another file or a link, and 12 releases at
  once. No promise or release was lost. If it's a link to nothing, reports start afresh under DRAFT,
  and `record` is refused.
- Size: 5,000 requests with weeks took under a second, 5,000 series 19 s, and 400 series on a
  ten-year schedule 22 s. 400 requests on a schedule through the year 9999 took 68 s.

### For the owner to decide
None of these breaks a written rule, but each could hurt someone. The cases use example/parish.json
(March 1 to April 30, one popular Mass a month) and `--today 2027-01-07`.

1. **An optional column with a slip in its heading is ignored without a word.** Headed
   `May_Move_Weeks`, a request for a full March 7 with 1 week and `may_forward` is sent elsewhere,
   though March 14 is open. Headed `Repeats,Masses`, a series of 3 becomes one Mass. `record` would
   make either a promise. Should a near miss be refused?
2. **A monthly or yearly series with weeks doesn't stay on Sunday.** Sunday, March 7, monthly, with
   1 week gets its second Mass on Wednesday, April 7, at 8:00 AM. README says so, but a family that
   can only come on Sundays would read "the day of the week that I asked for" otherwise. A weekly
   series with any weeks is refused, which is the open question in NOTES.md.
3. **Days before the schedule begins are treated as having no Mass.** A request for Sunday, February
   28 is told "there is no Mass at that date and time". With 1 week and `may_forward`, it's sent
   elsewhere once March 7 is taken, though nothing is known of its other two Sundays. The bulletin
   for February 27 to March 2 leaves out the weekend with no line to say so. Days after the
   schedule's end are handled in all three places.
4. **A forwarded request stays forwarded when its date is changed.** Record one as forwarded for
   March 7, and change its date to March 14. The letter says "We couldn't offer it here on Sunday,
   March 14", though that Mass is open. A promised Mass would be refused until it was released.
5. **The forwarding list can repeat a request that was sent.** After two records in one day,
   `forwarding --since` that day lists the first one's requests again, with their offerings and no
   mark, so the office could send them twice.
6. **Under a family limit or sharing, a way to make room is now and then missed,** as NOTES.md says.
   In 6 of 15,000 small random books, the last request could have had a Mass if two or three others
   had moved. One of the six was forwarded.

These were seen too, and the owner has already settled them:
- Nobody moves just to free a share. A family asks for March 28 with 1 week, and then for March 14
  with `may_forward`. The second is sent elsewhere, though April 4 and March 14 would serve both.
  Weeks make this likelier, since every Sunday that can be had may be popular.
- An anniversary can go without because of an earlier promise, whether that took its Mass or, while
  it was beyond the schedule, its family's share.
- A forwarded 30.00 is listed as 10.00 once its request becomes a series of 3.

## 2027-01-07, at df081a1 (a second look, where the first didn't)

**One small bug was found.** The cases use example/parish.json and `--today 2027-01-07`.

### The bug: a name in capitals can be a second family, with a second share

    id,received,family,donor,intention,date,time,anniversary,may_move_days,may_share,may_forward,offering
    R1,2027-01-04,Yılmaz,Ayşe Yılmaz,† Ali Yılmaz,2027-03-07,10:00,,,,,10
    R2,2027-01-05,YILMAZ,Ayşe Yılmaz,† Can Yılmaz,2027-03-14,10:00,,,,,10
    R3,2027-01-06,Rossi,Gina Rossi,† Paolo Rossi,2027-03-14,10:00,,,,yes,10

- **The right answer:** R2 waits and R3 has March 14, as happens when R2's family is typed `yılmaz`.
  YILMAZ is Yılmaz in capitals, NOTES.md makes names that differ only in case one family, and a
  family may have one popular Mass a month.
- **What `plan` did:** it gave the family both Sundays and forwarded R3, with no warning.
- These pairs are two families too, though NOTES.md also sets aside the shape of an apostrophe or a
  hyphen: `İpek` and `ipek`; `O'Neil` with `'` and with U+FF07, U+201B or U+02B9; and `A-B` with `-`
  and with U+FF0D or U+2212. Weiß and WEISS are one, and so are the two encodings of Núñez.

### What else was tried
- 1,500 random offices through 8 recording days each, with series that grow, two churches, seasonal,
  special and canceled Masses, a schedule that is extended, new policies and releases. A separate
  checker read only what was printed. Each decision was in one letter, each forwarded part was
  listed once with the right amount, nobody was passed over for an open Mass, and the plan and the
  bulletin agreed with the letters.
- 200 runs of `record`, with a kill sent partway. promises.json was always the old one or the new.
- Other encodings and line endings, a list pasted twice, odd ids, repeated JSON names, time zones, a
  linked folder, a parish inside another, and output to a full disk. A requests.csv that links out
  of its folder is refused.
- 14 crowded books of up to 9,600 Masses asked for, over one to five years. The slowest took 5 s.
- The library from a caller of its own: README's example compiles, and a series keeps its promises.

### For the owner to decide
1. **Ditto marks can swallow a request.** In a list typed by hand, put `"` as the donor of R2 and of
   R3 on the next line. CSV reads the two lines as one row, so R2 gets R3's intention and date, and
   R2's own Mass is nowhere. The exit code is 0, and the only sign is a garbled donor. Should a cell
   that holds what looks like another row be refused?
2. **A special Mass drops the reservation and the popularity of the one that it replaces.** Add
   `{"date": "2027-03-28", "time": "08:00", "popular": true}` for Easter, and a donor gets the Mass
   for "The people of the parish". One at 10:00 without `popular` counts toward nobody's share.
3. **A special Mass with no `place` replaces nothing if the weekly ones name theirs.** Reserve March
   28 at 10:00 in that way, and a donor is still given 10:00 at St. Mary. The bulletin lists two
   Masses at that hour. In a cancellation, no `place` means every place.
4. **An exception whose family matches no request is ignored without a word.** With "Altar Soc." for
   the Altar Society, its second Sunday in March is forwarded.
5. **An invisible direction mark is printed as �.** Text pasted from a phone can carry one. With
   U+200E after it, the bulletin prints "† John Murphy�", and letters do the same to a donor's name.
6. **After a release, nothing says that there was an earlier decision.** A donor whose Mass was
   canceled gets a letter with the new date, and no word that the old one is off. A forwarded
   request that is released and forwarded again is listed as new, so it could be sent twice.
7. **A reused id inherits the promise.** README forbids reuse, but nothing notices it. Type another
   family's request for the same Mass over a recorded R1. It has that Mass with no DRAFT line, and
   `--since` a later day writes it no letter.
8. **In the library, a `Schedule` may hold Masses after its `through`.** With `through` March 10 and
   a Mass on March 14, a request for March 14 waits while one for a full March 7 is moved there. The
   bulletin lists that Mass, and then says that later days aren't listed. The command can't do this.
