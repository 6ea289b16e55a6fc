# Notes

There are no open questions about the spec.

## Rules that must always hold

1. Only a curator can take a variety's viable seed, as it stands on the books, below its reserve, today
   or on any later day, however many members borrow at the same moment. So nothing that a member does
   brings a `short_on` nearer.
2. Seed that has expired, or whose deciding test failed, never counts toward a reserve, and is never
   lent, even by a release.
3. No packet is lent twice or goes missing from the books, even after a crash.
4. Seed grown from too few plants, with too little isolation, or with no record of either, never
   joins the stock, and its grower is told every reason why.
5. A return joins the stock only when a curator counts it. It then becomes exactly one new lot, even if
   counts race, which can always be traced to its parent. Only a count of 0 is ever replaced.
6. Only a curator sets a variety's standards, brings in seed from outside, or records or voids a
   germination test.
7. A germination test is never removed, or changed except by being voided. A void test decides nothing.
8. The grow-out list misses no variety that will be short within the days asked, and holds no other.
9. A loan is seen only by its borrower and the curators, and returned only by its borrower.
10. A suspended member can change nothing, and is lent nothing.
11. No request makes or unmakes a head curator.
12. A reset code works at most once, even if two requests race, and only for the account that it was
    made for.
13. A reset code is shown only to the curator who made it, and is never written to the log.
14. No reset code outlasts its maker's password, with one exception. Older data doesn't say whether a
    maker had a new password, or a suspension that was lifted, before the upgrade. Its codes are kept, so
    such a code can last out its 24 hours.
15. A reset that sets the password gets 200, unless the server crashes or its disk fails. One that gets
    a 4xx has changed nothing.

## Other rules

These are the ones that neither SPEC.md nor README.md gives.

### Varieties and lots

- Days are in UTC, by the server's clock. A lot is no longer viable on its `expires_on`, so seed with
  `viable_days` of 10 that was harvested on the 1st is viable through the 10th, unless it's tested.
- A change to `viable_days` or `retest_days` applies at once to every lot.
- Seed from outside isn't judged, and its harvest date can't be in the future.
- A twin in older data keeps its name only if that's left exactly as it is. Even a change of case gets
  409 `name_taken`, until the other twin is renamed.
- Varieties and accounts are never deleted, and a write-off can't be undone.

### Loans and returns

- The reserve is the viable packets of a variety that expire last. A loan is refused if it would take
  those, even when enough seed that expires sooner would be left.
- A curator's ordinary loan keeps the reserve too. Taking from it needs a release, and the loan
  records which curator made it.
- Loans have no due date. A member can have 10,000 loans on record, including returned ones.
- A reserve of 0 protects nothing. The variety has no `short_on` in its replies, and is never on the
  grow-out list.
- Seed that's on loan or waiting for its count is left out of the reserve, `short_on` and `lost_on`.
- A return's harvest date is between its loan and today. One with any other date, an unknown field or
  a number out of range gets 400, and the loan stays open.
- The minimums on the day of a return judge it for good, and meeting one exactly is enough. Both records
  are needed even if the minimum isolation is 0, and a missing one can't be supplied later.
- A failed crop is returned as 0 packets, which is rejected and closes the loan.
- A count makes its lot even if the seed has since expired. A return waits for its count, or for a 0 to
  be replaced, as long as it takes, and a curator may count their own.

### Germination tests

- A test is judged for good by the minimum when it's recorded, even if it's dated earlier. Any curator
  may void any test, whatever its date.
- A lot whose deciding test failed isn't viable even if the clock is set back to before that test. Its
  packets are among the variety's `expired_packets`.
- A test affects only its own lot, which may be expired or used up. Loans from a lot that has failed
  can still be returned and counted, and their new lots start untested.

### Accounts

- Any curator can appoint a curator, but only a head curator can dismiss one.
- `CURATOR_NAME` is compared with the accounts' names ignoring case. If it's new but joining would
  refuse it, or its password is missing or weak, no role changes. The server logs a warning and
  serves, unless it has no accounts yet.
- A replaced head curator keeps their password, tokens and loans, as a member. If an older version
  left several head curators, they all stay until a start with a new name.
- A password has at least 8 characters and at most 4,096 bytes, and can't be the member's name or a
  well-known one. A new one may equal the old.
- Anyone may join, so a suspension stops an account, and not a person. A suspended member keeps their
  name, role and loans. Their waiting returns can be counted, and a loan that's out stays out.

### Reset codes

- A code is 32 hex digits, and has to be sent exactly. Its `expires_at` is rounded down to the second,
  and goes by the server's clock as it is then.
- Asking for a code for anyone but a lower role gets 403 `outranked`. One can be made for a suspended
  member.
- A code gets `bad_code` while its maker no longer has a higher role than the member. It works again
  if that ends in time.
- A bad code gets 403 whatever the `new_password` is. A reset with an unknown field gets 400.
- A reset saves the new password, and then logs in with it. After wrong passwords, that login may wait
  its turn, and so may the reply.

### Lists, ids and sizes

- A lineage's `from` gets 404 unless it's that lot or one of its ancestors. Any other list starts
  again from its first page if `from` isn't its own.
- Each page of the grow-out list goes by the stock and the day as they are then, so a variety whose
  place changes between two pages may be on both or on neither.
- An empty `status` lists every loan, and an empty `within` gets 400.
- An id shows when it was made.
- Counts and distances go up to 1,000,000, distances have two decimal places, and a name or a source
  has up to 200 characters.
