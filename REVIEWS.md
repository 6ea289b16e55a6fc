# Reviews

## 2027-01-06, of 77132ff (reset codes)

**No bug found.**

### What was tried

All of it was on the built server, except the clock, which was moved in scenes that aren't committed.

- Edges: dates from the year 0, isolation of 249.99 and 249.999, nulls and repeated fields, the longest
  names, odd Unicode in names and passwords, and each list with other lists' cursors.
- Resets: names compared with login and passwords with joining, stale tokens, suspensions, a replaced
  head curator, and the log after malformed requests that held a code.
- Repeats and races: idempotency keys across logins, resets and a kill, 64 borrowers at a reserve, and
  16 resets with one code.
- 6,000 random lots, tests, changed standards, loans and releases, which all agreed with a new model.
- Size: 100,000 loans and 30,000 lots of one variety, where the slowest request that was timed took
  81 ms, and a lineage of 601 lots. A kill while lending lost no acknowledged loan, and the books added up.
- Files: a second server on the same data is refused, and so is data that was cut short after a clean
  stop. If it's cut short after a kill, the server logs a torn write and serves what's left.

### For the owner to decide

Each of these was seen. None is counted as a bug, since it's documented, asked for, or the server
library's default. The most harmful come first.

1. **A curator can keep a member's account.** cora made a code for ann, used it herself, and closed
   ann's loan as a failed crop, which can't be undone and is recorded as ann's doing. After cora was
   suspended, her token and password for ann's account still worked. Should a member, or the head
   curator, be able to see who has reset an account? Today only the log shows it.
2. **A member's harvest date can't be corrected.** Kale had 5 old packets and a reserve of 4. ann borrowed
   1, and reported a harvest on the day of the loan, which a curator counted as 4 packets. Those became
   the reserve, and she was lent all 4 original packets. A count checks the number but not the date, so
   old seed can pass as the freshest until it's tested. Should a curator be able to set the date?
3. **A loan that never comes back can't be closed.** A stranger joined and borrowed all 495 packets above
   a reserve in one request. Once they were suspended, the head curator got 404 for returning the loan
   and 409 for counting it. Should there be a limit on a loan, or a way to cancel one?
4. **A reset can be refused after it has worked.** Just after 60 wrong logins were sent at once for a
   member's name, from the member's own address, their reset with a good code got 429 `too_many`, "Wait
   a little". But the code was spent, the password changed and the old token ended, and trying again got
   403 `bad_code`. The new password worked from another address. NOTES.md allows this, and README.md
   only warns of getting no reply. It matters most where members share an address, as at the desk.
5. **Two members' names can look the same.** "аnn", with a Cyrillic а, joined beside "ann". A curator picks
   from `GET /members` by name, so a release could go to the wrong one. "Kale" with a zero-width space
   after it is also a second variety, with standards and a reserve of its own.
6. **A code that's been refused can work again.** An expired one worked once the clock was set back, and a
   suspended member's once the suspension was lifted. NOTES.md allows both.
7. **Two limits aren't written down.** An `Idempotency-Key` lasts about a day: a loan that was sent again
   after 23 hours was the same loan, and after 26 hours was a second one. And a member keeps only 20
   tokens, so 20 more logins ended one well within its 30 days.
