# Notes

## Open questions about the spec

- **Does anyone check a member's report?** The spec has no inspection, so a report is taken at its
  word. A member who overstates the packets that they bring back makes the stock look larger than it
  is, and real reserve seed can then be lent. A curator can write off what isn't there. Should a
  return wait for a curator's count?
- **Who may become a member?** Here anyone who can reach the service may join, and then borrow.
- **Which minimums judge a return, if they changed during the loan?** Here the ones in force on the
  day of the return, so that nothing joins the stock below today's standard.
- **May a missing record be supplied later?** Here it may not. A rejection closes the loan, since
  otherwise the same seed could be sent again with better numbers.
- **May a curator release expired seed, to try to rescue a variety?** Here expired seed is never
  lent. If it still sprouts, a curator can lengthen the variety's viability.

## Rules that must always hold

1. Only a curator can take a variety's viable seed below its reserve, however many members borrow at
   the same moment.
2. Expired seed never counts toward the reserve, and is never lent.
3. Seed grown from too few plants, with too little isolation, or with no record of either, never
   joins the stock, and its grower is told every reason why.
4. An accepted return becomes exactly one new lot, which can always be traced to its parent.
5. No packet is lent twice or goes missing from the books, even after a crash.
6. Only curators set a variety's standards, or bring in seed from outside.
7. A loan is seen only by its borrower and the curators, and returned only by its borrower.
