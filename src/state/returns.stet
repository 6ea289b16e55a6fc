// A loan's return, and the rules on how it's judged and counted.
part of state

// `count` is none until a curator has counted the seed, and if the report itself was rejected. It's
// also none for the returns that were accepted before the library began to count them.
pub data Return { on: Date, report: Report, verdict: Verdict, count: Count? = none }

pub type Verdict = accepted(lot: Text) | rejected(List<Shortfall>) | awaiting_count

// How many packets were really handed in. `by` is the curator's id.
pub data Count { packets: Packets, on: Date, by: Text }

fn keep_return_rules(before: State, after: State, edit tx: Tx) {
  State { varieties, lots, loans, .. } = after

  accepted_as_lot = loans.all_changes(before.loans, (id, _, now) => {
    some(:accepted(lot_id)) = loan_in(now else return true).returned?.verdict else return true
    lots.get(lot_id)?.origin is some(:grown(grown)) and grown.loan == id
  })

  kept_accepted_as_lot = tx.keeps_rule("an accepted return becomes a lot", accepted_as_lot)
  proved require kept_accepted_as_lot

  // A report is judged on its own day, so a count doesn't look at the minimums again.
  judged_by_report = loans.all_changes(before.loans, (_, _, now) => {
    loan = loan_in(now else return true)
    Return { report, verdict, count, .. } = loan.returned else return true
    if count is not none { return true }
    variety = varieties.get(loan.variety) else return false
    match verdict {
      :awaiting_count => is_well_grown(variety, report)
      :rejected(reasons) => is_fair_rejection(reasons, variety, report)
      :accepted(_) => false
    }
  })

  kept_judged_by_report = tx.keeps_rule(
    "a well grown return awaits its count, and any other is told just what was wrong",
    judged_by_report,
  )
  proved require kept_judged_by_report

  judged_by_count = loans.all_changes(before.loans, (_, _, now) => {
    Return { verdict, count, .. } = loan_in(now else return true).returned else return true
    Count { packets, by, .. } = count else return true
    by == tx.user_id and match verdict {
      :awaiting_count => false
      :rejected(reasons) => packets == 0 and reasons is [:no_seed_received]
      :accepted(_) => packets > 0
    }
  })

  kept_judged_by_count =
    tx.keeps_rule("a count names its curator, and rejects a return only if it's 0", judged_by_count)
  proved require kept_judged_by_count
}

// Whether the report has seed and meets both minimums. This doesn't ask growing.stet, so that a
// slip there can't let the seed in.
fn is_well_grown(variety: Variety, report: Report) -> Bool {
  report.packets > 0
    and report.plants is some(plants)
    and plants >= variety.min_plants
    and report.isolation_meters is some(meters)
    and meters >= variety.min_isolation_meters
}

// Whether the report has a fault, and the reasons name each of its faults once and nothing else.
// This doesn't ask growing.stet either.
fn is_fair_rejection(reasons: [Shortfall], variety: Variety, report: Report) -> Bool {
  Variety { min_plants, min_isolation_meters, .. } = variety
  too_few = report.plants is some(plants) and plants < min_plants
  too_close = report.isolation_meters is some(meters) and meters < min_isolation_meters
  faults = [
    (Shortfall.no_seed, report.packets == 0),
    (Shortfall.plants_not_recorded, report.plants is none),
    (Shortfall.too_few_plants(min_plants), too_few),
    (Shortfall.isolation_not_recorded, report.isolation_meters is none),
    (Shortfall.too_little_isolation(min_isolation_meters), too_close),
  ]

  not reasons.is_empty()
    and reasons.size == faults.count(((_, is_true)) => is_true)
    and faults.all(((reason, is_true)) => reasons.has(reason) == is_true)
}
