// The stored loans, and the rules on making one and on the steps that it goes through. What becomes
// of a return is in returns.stet, beside this file.
part of state

// It's stored as a Private row, whose owner is the borrower.
pub data Loan {
  variety: Text,
  lot: Text,
  packets: SomePackets,
  lent_on: Date,
  released_by: Text? = none,  // The curator who let it take from the reserve.
  returned: Return? = none,
}

pub data LoanIndexes { member: store.Index<Text> }

pub LoanIndexes is store.Indexes<Text, Private<Loan>> {
  fn add_keys(edit self, _id: Text, stored: Private<Loan>) { @member.add(stored.owner) }
}

fn keep_loan_rules(before: State, after: State, edit tx: Tx) {
  State { varieties, lots, loans, .. } = after
  (by_curator, today) = (access.is_curator(tx.role), time.date(tx.now))

  viable_and_allowed = loans.all_changes(before.loans, (_, was, now) => {
    (none, some(stored)) = (was, now) else return true
    loan = loan_in(stored)
    is_allowed = if loan.released_by is some(curator) {
      by_curator and curator == tx.user_id
    } else {
      stored.owner == tx.user_id
    }

    is_allowed and loan.returned is none and after.is_of_viable_seed(loan, today)
  })

  kept_viable_and_allowed = tx.keeps_rule(
    "a loan is of viable seed, asked for or released by a curator",
    viable_and_allowed,
  )
  proved require kept_viable_and_allowed

  // The reserve is the seed that expires last, so all of it has to be left in lots that expire no
  // sooner than the one that was lent.
  reserve_left = loans.all_changes(before.loans, (_, was, now) => {
    (none, some(stored)) = (was, now) else return true
    loan = loan_in(stored)
    if loan.released_by is not none { return true }
    lot = lots.get(loan.lot) else return false
    after.has_reserve_lasting_as_long_as(lot, varieties.get(lot.variety) else return false)
  })

  kept_reserve_left = tx.keeps_rule("only a release takes from the reserve", reserve_left)
  proved require kept_reserve_left

  steps_in_order = loans.all_changes(before.loans, (_, was, now) => {
    earlier = was else return true
    stored = now else return false
    is_return = earlier.owner == tx.user_id and loan_in(stored).is_return_of(loan_in(earlier))
    is_count = by_curator and loan_in(stored).is_count_of(loan_in(earlier))
    stored.owner == earlier.owner and (is_return or is_count)
  })

  kept_steps_in_order = tx.keeps_rule(
    "a loan is returned once by its borrower, and a curator's count is final unless it's 0",
    steps_in_order,
  )
  proved require kept_steps_in_order

  // A harvest's date sets how long its seed counts toward the reserve.
  steps_dated = loans.all_changes(before.loans, (_, _, now) => {
    loan = loan_in(now else return true)
    match loan.returned {
      none => loan.lent_on == today
      some(Return { count: some(count), .. }) => count.on == today
      some(returned) =>
        returned.on == today and loan.lent_on <= returned.report.harvested_on <= today
    }
  })

  kept_steps_dated = tx.keeps_rule(
    "each step of a loan is dated when made, and the harvest is during the loan",
    steps_dated,
  )
  proved require kept_steps_dated

  // A proof about totals can't follow the `panic` in `loan_in`. An owner can always read their
  // own row, so these two defaults are never used.
  books_balanced = loans.totals_match(
    before.loans,
    key: stored => stored.read(private_rows.read_as(stored.owner))?.lot else "",
    amount: stored => stored.read(private_rows.read_as(stored.owner))?.packets else 0,
    totals: lots,
    totals_before: before.lots,
    total: lot => lot.lent,
  )

  kept_books_balanced =
    tx.keeps_rule("the packets lent from a lot are those of its loans", books_balanced)
  proved require kept_books_balanced

  // This doesn't ask access.stet, so that a slip there can't let a loan through. It comes after
  // the rule on the reserve, whose proof it would otherwise slow past the prover's limit.
  borrower_active = loans.all_new_values(
    before.loans,
    stored => stored.owner,
    member => tx.members.get(member)?.disabled != true,
  )

  kept_borrower_active = tx.keeps_rule("a suspended member is lent nothing", borrower_active)
  proved require kept_borrower_active

  // This bounds all that a member can store.
  within_quota = loans.all_new_values(
    before.loans,
    stored => stored.owner,
    member => loans.count_by(it => it.member, member) <= 10_000,
  )
  tx.guard_rule(
    "a member has at most 10,000 loans",
    within_quota,
    message: "A member can have at most 10,000 loans on record.",
  )
}

fn State.is_of_viable_seed(self, loan: Loan, today: Date) -> Bool {
  lot = @lots.get(loan.lot) else return false
  variety = @varieties.get(loan.variety) else return false
  lot.variety == loan.variety and lot.life(variety).includes(today.day_number())
}

// Whether all that has happened to the loan since `earlier` is that it has been returned.
fn Loan.is_return_of(self, earlier: Loan) -> Bool {
  earlier.returned is none
    and @returned?.count is none
    and self == Loan { ..earlier, returned: @returned }
}

// Whether all that has happened to the loan since `earlier` is that its waiting return has been
// counted, or a count that found no seed has been replaced by one that found some.
fn Loan.is_count_of(self, earlier: Loan) -> Bool {
  was = earlier.returned else return false
  Return { verdict, count, .. } = @returned else return false
  Count { packets, .. } = count else return false
  is_recount = was.verdict is :rejected([:no_seed_received]) and packets > 0
  (was.verdict is :awaiting_count or is_recount)
    and self == Loan { ..earlier, returned: Return { ..was, verdict, count } }
}

// The rules read every member's loans. A claim in main.stet keeps other code from calling this.
fn loan_in(stored: Private<Loan>) -> read Loan {
  stored.read(private_rows.read_as(stored.owner)) else panic("a row's owner can read it")
}
