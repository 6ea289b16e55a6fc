# Notes

## Open questions about the spec

None.

## Rules that must always hold

1. Only a curator can take a variety's viable seed, as it stands on the books, below its reserve,
   however many members borrow at the same moment.
2. Expired seed never counts toward the reserve, and is never lent, even by a release.
3. Seed grown from too few plants, with too little isolation, or with no record of either, never
   joins the stock, and its grower is told every reason why.
4. An accepted return becomes exactly one new lot, which can always be traced to its parent.
5. No packet is lent twice or goes missing from the books, even after a crash.
6. Only curators set a variety's standards, or bring in seed from outside.
7. A loan is seen only by its borrower and the curators, and returned only by its borrower.
8. No returned packet is lent, or counts toward a reserve, until a curator has counted it, and no
   return is counted twice. Returns that were accepted before counting began keep their lots.
9. A suspended member can change nothing, and is lent nothing.
10. No request makes or unmakes a head curator.
11. Seed whose deciding test failed is never lent, even by a release, and never counts toward a
    reserve.
12. Only a curator records a germination test, and none is ever changed or removed.
13. The grow-out list misses no variety that will be short within the days asked, and holds no other.
14. Nothing that a member does brings a variety's `short_on` nearer, with tested lots as without.

## Other rules

- The reserve is the viable packets of a variety that expire last. A loan is refused if it would take
  those, even when enough seed that expires sooner would be left.
- A curator's ordinary loan keeps the reserve too. Taking from it needs a release, and the loan
  records which curator made it. A reserve of 0 protects nothing.
- Days are in UTC, by the server's clock. Seed with `viable_days` of 10 that was harvested on the 1st
  is viable through the 10th, unless it's tested. A change to `viable_days` or `retest_days` applies
  at once to every lot.
- A test is judged for good by the minimum when it's recorded, even if it's dated earlier. A mistyped
  one is overruled by recording another, with the same date or a later one.
- A lot whose deciding test failed isn't viable even if the clock is set back to before that test. Its
  packets are among the variety's `expired_packets`.
- A test affects only its own lot, which may be expired or used up. Loans from a lot that has failed
  can still be returned and counted, and their new lots start untested.
- `short_on` and `lost_on` leave out seed that's on loan or waiting for its count. With a reserve of
  0, `short_on` is left out of the reply, and the variety is never on the grow-out list.
- Each page of the grow-out list goes by the stock and the day as they are then, so a variety whose
  place changes between two pages may be on both or on neither. An empty `within` gets 400.
- A harvest date can't be in the future, or before its loan. A return with such a date, an unknown
  field or a number out of range gets 400, and the loan stays open.
- The minimums on the day of a return judge it. A missing record can't be supplied later.
- A count makes its lot even if the seed has since expired, or a minimum has risen. A return waits for
  its count as long as it takes, and a curator may count their own.
- Meeting a minimum exactly is enough. Both records are needed even if the minimum isolation is 0.
- A failed crop is returned as 0 packets, which is rejected and closes the loan. Loans have no due
  date, and seed that's out on loan doesn't count toward the reserve.
- Raising a minimum doesn't affect the lots that were already accepted. Seed from outside isn't judged.
- Every member can see how much has been lent from a lot. They also see an accepted return's counted
  packets, harvest date and loan id on its lot, but not who grew it. An id shows when it was made.
- A lineage's `from` gets 404 unless it's that lot or one of its ancestors. Any other list starts
  again from its first page if `from` isn't its own.
- An empty `status` lists every loan.
- No two varieties have the same name, ignoring case. Varieties, lots, loans and accounts are never
  deleted, and a write-off can't be undone.
- Any curator can appoint a curator, but only a head curator can dismiss one. A token lasts 30 days.
- `CURATOR_NAME` is compared with the accounts' names ignoring case. If it's new but joining would
  refuse it, or its password is missing or weak, no role changes. The server logs a warning and
  serves, unless it has no accounts yet.
- A replaced head curator keeps their password, tokens and loans, as a member. If an older version
  left several head curators, they all stay until a start with a new name.
- A password has at least 8 characters and at most 4,096 bytes, and can't be the member's name or a
  well-known one. A new one may equal the old.
- A change of password needs the old one, so an account whose password is lost can only be suspended.
  The owner wants a way to give it back, and will ask for that separately.
- Anyone may join, so a suspension stops an account, and not a person. A suspended member keeps their
  name, role and loans. Their waiting returns can be counted, and a loan that's out stays out.
- Counts and distances go up to 1,000,000, distances have two decimal places, and a name or a source
  has up to 200 characters. A member can have 10,000 loans on record, including returned ones.
