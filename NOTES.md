# Notes

## Open questions about the spec
- Does an anniversary count toward its family's share of the popular Masses? Here it does, and it is
  refused once the share is used up. The pastor can give one family a larger share.
- The spec doesn't say what happens when the book is planned again after confirmations have gone
  out. Here a recorded decision is a promise, and not even a new anniversary displaces it.
- Is a request forwarded as soon as its donor allows it? Here it is forwarded only when the parish
  has no place for it.

## Rules that must always hold
1. My request is placed once, forwarded, or shown as waiting. It is never lost or doubled.
2. My request is sent elsewhere only if I agreed.
3. My intention shares a Mass only if every donor at that Mass agreed, and the policy allows it.
4. My Mass is on the date that I asked for, or as near as I said that it could be. An anniversary
   never moves to another date, and is placed before other requests.
5. No family gets more than its share of the popular Masses.
6. The size of an offering never affects who gets which Mass.
7. A Mass that has been promised to me stays mine.
