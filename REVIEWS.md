# Reviews

## 2027-01-06, of 77132ff (reset codes)

**No bug found.**

### What was tried

All of it was on the built server, except the clock, which was moved in scenes that aren't committed.

- Edges: dates from the year 0, isolation of 249.99 and 249.999, nulls and repeated fields, the longest
  names, odd Unicode in names and passwords, and each list with other lists' cursors.
- Resets: names compared with login and passwords with joining, stale tokens, suspensions, a replaced
  head curator, and the log after malformed requests that held a code.
- Repeats and races: idempotency keys across logins, resets and a kill, 64 borrowers at a reserve, and
  16 resets with one code.
- 6,000 random lots, tests, changed standards, loans and releases, which all agreed with a new model.
- Size: 100,000 loans and 30,000 lots of one variety, where the slowest request that was timed took
  81 ms, and a lineage of 601 lots. A kill while lending lost no acknowledged loan, and the books added up.
- Files: a second server on the same data is refused, and so is data that was cut short after a clean
  stop. If it's cut short after a kill, the server logs a torn write and serves what's left.

### For the owner to decide

Each of these was seen. None is counted as a bug, since it's documented, asked for, or the server
library's default. The most harmful come first.

1. **A curator can keep a member's account.** cora made a code for ann, used it herself, and closed
   ann's loan as a failed crop, which can't be undone and is recorded as ann's doing. After cora was
   suspended, her token and password for ann's account still worked. Should a member, or the head
   curator, be able to see who has reset an account? Today only the log shows it.
2. **A member's harvest date can't be corrected.** Kale had 5 old packets and a reserve of 4. ann borrowed
   1, and reported a harvest on the day of the loan, which a curator counted as 4 packets. Those became
   the reserve, and she was lent all 4 original packets. A count checks the number but not the date, so
   old seed can pass as the freshest until it's tested. Should a curator be able to set the date?
3. **A loan that never comes back can't be closed.** A stranger joined and borrowed all 495 packets above
   a reserve in one request. Once they were suspended, the head curator got 404 for returning the loan
   and 409 for counting it. Should there be a limit on a loan, or a way to cancel one?
4. **A reset can be refused after it has worked.** Just after 60 wrong logins were sent at once for a
   member's name, from the member's own address, their reset with a good code got 429 `too_many`, "Wait
   a little". But the code was spent, the password changed and the old token ended, and trying again got
   403 `bad_code`. The new password worked from another address. NOTES.md allows this, and README.md
   only warns of getting no reply. It matters most where members share an address, as at the desk.
5. **Two members' names can look the same.** "аnn", with a Cyrillic а, joined beside "ann". A curator picks
   from `GET /members` by name, so a release could go to the wrong one. "Kale" with a zero-width space
   after it is also a second variety, with standards and a reserve of its own.
6. **A code that's been refused can work again.** An expired one worked once the clock was set back, and a
   suspended member's once the suspension was lifted. NOTES.md allows both.
7. **Two limits aren't written down.** An `Idempotency-Key` lasts about a day: a loan that was sent again
   after 23 hours was the same loan, and after 26 hours was a second one. And a member keeps only 20
   tokens, so 20 more logins ended one well within its 30 days.

## 2027-01-06, of 1a33be8 (a second look at the same code)

**No bug found.**

### What was tried

All of it was on the built server, except the fast clock and the full disk, which were in scenes that
aren't committed.

- Upgrades: data that builds of 3378536 and 7e44c30 wrote before a kill opened with the same lots, loans,
  tokens and idempotency key. No old accepted return could be counted again. An older build refused to
  start on data that it would have lost.
- Files: writes get 503 if the data is replaced, overwritten or deleted while in use. A flipped bit or a
  missing state.1 stops the start. A linked folder works, and is still locked against a second server.
  A reset on a full disk gets 507, and its code works once there's room.
- Input: 27 odd `PATCH` bodies, 25 spellings of a return's numbers and date, odd methods and paths, 20 sets
  of headers on a reset, and starts with a missing, taken, odd or reused `CURATOR_NAME`.
- Races: an ended token was refused at once on 32 connections, after a logout, a reset and a suspension.
  Logins with the old password that raced 25 resets left no token that worked. Of 10,040 loans asked for
  by one member, 32 at a time, just 10,000 were made.
- Size: with 30,000 varieties and 90,000 lots, the slowest page of grow-outs that was timed took 357 ms,
  and all 14,100 came in order. With 20,000 racing tests of one lot, the first in its list decided.

### For the owner to decide

Each of these was seen, and none is in the list above. None is counted as a bug, since it follows the
ticket or NOTES.md, or is the server library's way. The most harmful come first.

1. **A curator's stolen token does harm after it's been ended.** A code for ann was made with cora's token,
   and cora then changed her password. The code still took ann's account. So did one that was made before
   the head curator gave cora's account back. Her token also made another account a curator, which
   released a whole reserve to itself after cora was suspended. Should a new password end the codes that
   its account has made? Should making a code, or appointing a curator, need the password?
2. **A slip in a return throws good seed away for good.** Kale's last 5 packets were released to ann, who
   returned 40 but left out `isolation_meters`. That's rightly rejected, but sending it again with the
   distance got 409, and Kale had no seed left. A count mistyped as 0 is as final, and so is a rejection
   under a `min_plants` that was mistyped as 200 after the loan. The only way back is as outside seed,
   with no parent. Should a curator be able to reopen a return?
3. **A pass that's recorded on the wrong lot can't be taken back.** It moved a lot's last 10 days out to a
   year, and took its variety off `GET /grow-outs?within=30`. An earlier test changed nothing, and a failed
   one ended the lot at once, so the true date couldn't be had again. Should a curator be able to void a test?
4. **The grow-out list can leave out the most urgent variety.** With A, B and C all on it, a page of two
   showed A and B. C's only lot then failed a test, and the next page was empty. And a variety with a
   reserve of 0 wasn't listed, though its last seed expired the next day. NOTES.md allows both.
5. **A wrong clock does harm after it's put right.** A pass, a loan and a code were made while it was a year
   fast. Six months after it was corrected, the loan's return got 400 `bad_harvest_date`, the code still
   worked, and the lot was lent just after a test in which 0 of 10 sprouted, since the pass still decided.
6. **Restoring a backup revives a spent code.** The data was copied between making a code and using it, and
   the code worked again on the copy. It matters only within the code's 24 hours.
7. **`GET /healthz` gets 200 while nothing can be saved,** as with a full disk or a deleted data folder.
   After the deletion, a restart served an empty library, with only a warning in the log. That warning says
   that `DATA_THERE=1` would refuse such a start, but README.md mentions neither it nor backups.
