# Notes

## Open questions about the spec

- Should an upgrade end every reset code that an older version made? That data doesn't say whether a
  code's maker has since had a new password, or a suspension that was lifted, so such a code can last
  out its 24 hours despite rule 17. The codes are kept, since existing data has to open as before.

## Rules that must always hold

1. Only a curator can take a variety's viable seed, as it stands on the books, below its reserve,
   however many members borrow at the same moment.
2. Expired seed never counts toward the reserve, and is never lent, even by a release.
3. Seed grown from too few plants, with too little isolation, or with no record of either, never
   joins the stock, and its grower is told every reason why.
4. An accepted return becomes exactly one new lot, which can always be traced to its parent.
5. No packet is lent twice or goes missing from the books, even after a crash.
6. Only curators set a variety's standards, or bring in seed from outside.
7. A loan is seen only by its borrower and the curators, and returned only by its borrower.
8. No returned packet is lent, or counts toward a reserve, until a curator has counted it. A
   return makes at most one lot, even if counts race, and only a count of 0 is ever replaced. Returns
   that were accepted before counting began keep their lots.
9. A suspended member can change nothing, and is lent nothing.
10. No request makes or unmakes a head curator.
11. Seed whose deciding test failed is never lent, even by a release, and never counts toward a
    reserve.
12. Only a curator records or voids a germination test, and none is ever removed or otherwise changed.
    A void test decides nothing.
13. The grow-out list misses no variety that will be short within the days asked, and holds no other.
14. Nothing that a member does brings a variety's `short_on` nearer, with tested lots as without.
15. A reset code works at most once, even if two requests race, and only for the account that it was
    made for.
16. A reset code is shown only to the curator who made it, and is never written to the log.
17. No reset code outlasts its maker's password.
18. A reset that sets the password gets 200, unless the server crashes or its disk fails. One that gets
    a 4xx has changed nothing.

## Other rules

- The reserve is the viable packets of a variety that expire last. A loan is refused if it would take
  those, even when enough seed that expires sooner would be left.
- A curator's ordinary loan keeps the reserve too. Taking from it needs a release, and the loan
  records which curator made it. A reserve of 0 protects nothing.
- Days are in UTC, by the server's clock. Seed with `viable_days` of 10 that was harvested on the 1st
  is viable through the 10th, unless it's tested. A change to `viable_days` or `retest_days` applies
  at once to every lot.
- A test is judged for good by the minimum when it's recorded, even if it's dated earlier. Any curator
  may void any test, whatever its date.
- A lot whose deciding test failed isn't viable even if the clock is set back to before that test. Its
  packets are among the variety's `expired_packets`.
- A test affects only its own lot, which may be expired or used up. Loans from a lot that has failed
  can still be returned and counted, and their new lots start untested.
- `short_on` and `lost_on` leave out seed that's on loan or waiting for its count. With a reserve of
  0, `short_on` is left out of the reply, and the variety is never on the grow-out list.
- Each page of the grow-out list goes by the stock and the day as they are then, so a variety whose
  place changes between two pages may be on both or on neither. An empty `within` gets 400.
- A harvest date can't be in the future, or before its loan. A return with such a date, an unknown
  field or a number out of range gets 400, and the loan stays open.
- The minimums on the day of a return judge it. A missing record can't be supplied later.
- A count makes its lot even if the seed has since expired, or a minimum has risen. A return waits for
  its count, or for a 0 to be replaced, as long as it takes, and a curator may count their own.
- Meeting a minimum exactly is enough. Both records are needed even if the minimum isolation is 0.
- A failed crop is returned as 0 packets, which is rejected and closes the loan. Loans have no due
  date, and seed that's out on loan doesn't count toward the reserve.
- Raising a minimum doesn't affect the lots that were already accepted. Seed from outside isn't judged.
- Every member can see how much has been lent from a lot. They also see an accepted return's counted
  packets, harvest date and loan id on its lot, but not who grew it. An id shows when it was made.
- A lineage's `from` gets 404 unless it's that lot or one of its ancestors. Any other list starts
  again from its first page if `from` isn't its own.
- An empty `status` lists every loan.
- A twin in older data keeps its name only if that's left exactly as it is. Even a change of case gets
  409 `name_taken`, until the other twin is renamed.
- Varieties, lots, loans and accounts are never deleted, and a write-off can't be undone.
- Any curator can appoint a curator, but only a head curator can dismiss one. A token lasts 30 days.
- `CURATOR_NAME` is compared with the accounts' names ignoring case. If it's new but joining would
  refuse it, or its password is missing or weak, no role changes. The server logs a warning and
  serves, unless it has no accounts yet.
- A replaced head curator keeps their password, tokens and loans, as a member. If an older version
  left several head curators, they all stay until a start with a new name.
- A password has at least 8 characters and at most 4,096 bytes, and can't be the member's name or a
  well-known one. A new one may equal the old.
- A change of password needs the old one, or a reset code. A code is 32 hex digits, and has to be sent
  exactly. Its `expires_at` is rounded down to the second, and goes by the server's clock as it is then.
- Asking for a code for anyone but a lower role gets 403 `outranked`.
- A code gets `bad_code` while its member is suspended (rule 9), and while its maker no longer has a
  higher role than the member. It works again if that ends in time. One can be made for a suspended
  member.
- A bad code gets 403 whatever the `new_password` is. A reset with an unknown field gets 400.
- A reset saves the new password, and then logs in with it. After wrong passwords, that login may wait
  its turn, and so may the reply.
- Anyone may join, so a suspension stops an account, and not a person. A suspended member keeps their
  name, role and loans. Their waiting returns can be counted, and a loan that's out stays out.
- Counts and distances go up to 1,000,000, distances have two decimal places, and a name or a source
  has up to 200 characters. A member can have 10,000 loans on record, including returned ones.
