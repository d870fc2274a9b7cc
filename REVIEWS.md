# Reviews

## 2027-01-07, at 0871896 (after `may_move_weeks`)

**No bug was found.**

### What was tried, on the built program
- 12,000 random books with anniversaries, days, weeks, sharing, family limits and recorded promises,
  against a separate checker of the rules. With no limit or sharing, the same requests were placed
  as by a best matching in order of priority.
- 500 lists that don't use weeks, on the builds before and after that column. The plans, letters and
  forwarding lists were the same.
- The edges of weeks, days, times, offerings and dates; series with weeks; a byte order mark, blank
  and short rows, repeated columns, stray quotes and control characters.
- A promises.json that is empty, cut short, doubled, another file or a link, and 12 releases at
  once. No promise or release was lost. If it's a link to nothing, reports start afresh under DRAFT,
  and `record` is refused.
- Size: 5,000 requests with weeks took under a second, 5,000 series 19 s, and 400 series on a
  ten-year schedule 22 s. 400 requests on a schedule through the year 9999 took 68 s.

### For the owner to decide
None of these breaks a written rule, but each could hurt someone. The cases use example/parish.json
(March 1 to April 30, one popular Mass a month) and `--today 2027-01-07`.

1. **An optional column with a slip in its heading is ignored without a word.** Headed
   `May_Move_Weeks`, a request for a full March 7 with 1 week and `may_forward` is sent elsewhere,
   though March 14 is open. Headed `Repeats,Masses`, a series of 3 becomes one Mass. `record` would
   make either a promise. Should a near miss be refused?
2. **A monthly or yearly series with weeks doesn't stay on Sunday.** Sunday, March 7, monthly, with
   1 week gets its second Mass on Wednesday, April 7, at 8:00 AM. README says so, but a family that
   can only come on Sundays would read "the day of the week that I asked for" otherwise. A weekly
   series with any weeks is refused, which is the open question in NOTES.md.
3. **Days before the schedule begins are treated as having no Mass.** A request for Sunday, February
   28 is told "there is no Mass at that date and time". With 1 week and `may_forward`, it's sent
   elsewhere once March 7 is taken, though nothing is known of its other two Sundays. The bulletin
   for February 27 to March 2 leaves out the weekend with no line to say so. Days after the
   schedule's end are handled in all three places.
4. **A forwarded request stays forwarded when its date is changed.** Record one as forwarded for
   March 7, and change its date to March 14. The letter says "We couldn't offer it here on Sunday,
   March 14", though that Mass is open. A promised Mass would be refused until it was released.
5. **The forwarding list can repeat a request that was sent.** After two records in one day,
   `forwarding --since` that day lists the first one's requests again, with their offerings and no
   mark, so the office could send them twice.
6. **Under a family limit or sharing, a way to make room is now and then missed,** as NOTES.md says.
   In 6 of 15,000 small random books, the last request could have had a Mass if two or three others
   had moved. One of the six was forwarded.

These were seen too, and the owner has already settled them:
- Nobody moves just to free a share. A family asks for March 28 with 1 week, and then for March 14
  with `may_forward`. The second is sent elsewhere, though April 4 and March 14 would serve both.
  Weeks make this likelier, since every Sunday that can be had may be popular.
- An anniversary can go without because of an earlier promise, whether that took its Mass or, while
  it was beyond the schedule, its family's share.
- A forwarded 30.00 is listed as 10.00 once its request becomes a series of 3.
