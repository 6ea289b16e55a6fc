// The routes for bringing back the next generation, and for counting it.
import error
import json { Json }
import time
import server/http { Request, Response, SignedIn, Staff }
import server/private_rows { Private }
import server/saved_state { Tx }
import server/verbs { Verbs }
import ./access
import ./growing { Report }
import ./loans
import ./seed { Packets, SomePackets }
import ./state { database, Count, Grown, Loan, Lot, Return, State, Verdict }

pub fn add_routes(edit router: http.Router<Text>) {
  router.write("POST /loans/:id/return", bring_back)
  router.write("POST /loans/:id/count", count_return)
}

// A return without the growing record is still read, so that it's judged and the member is told
// why. A rejection gets 200 too, because it's saved, and closes the loan.
fn bring_back(caller: SignedIn<Text>, request: Request, id: Str, report: Report) -> Response {
  database.write(request, caller, (state, tx) => {
    var loan = loan_to_return(state, tx, id)

    // A later date would keep the seed counting toward the reserve after it had died.
    today = time.date(tx.now)
    error.check(
      loan.lent_on <= report.harvested_on <= today,
      "The harvest has to be between the day of the loan and today, in UTC.",
      code: "bad_harvest_date",
    )

    loan.returned = Return { on: today, report, verdict: judge(state, loan, report) }
    state.loans.put(id, Private(tx.user_id, loan))
    http.json_of(200, loans.view(id, tx.user_id, loan))
  })
}

// Another member's loan gets 404, whether or not it has been returned.
pub fn loan_to_return(state: State, tx: Tx, id: Str) -> Loan {
  loan = error.found(access.own_loan(tx, error.found(state.loans.get(id))))
  if loan.returned is not none {
    fail error.conflict("This loan has already been returned.", code: "already_returned")
  }

  loan
}

fn judge(state: State, loan: Loan, report: Report) -> Verdict {
  variety = state.varieties.get(loan.variety) else panic("a loan's variety is never removed")
  shortfalls = growing.shortfalls(variety, report)
  if shortfalls.is_empty() { :awaiting_count } else { :rejected(shortfalls) }
}

data NewCount is Json { packets: Packets }

// The seed joins the stock here, as many packets as were handed in, whatever the report said.
fn count_return(caller: Staff<Text>, request: Request, id: Str, new: NewCount) -> Response {
  database.write(request, caller, (state, tx) => {
    stored = error.found(state.loans.get(id))
    var loan = error.found(access.curated_loan(tx, stored))
    var returned = return_to_count(loan, new.packets)
    returned.count = Count { packets: new.packets, on: time.date(tx.now), by: tx.user_id }
    if SomePackets.of(new.packets) is some(received) {
      lot_id = tx.new_id()
      state.lots.insert(lot_id, Lot {
        variety: loan.variety,
        origin: :grown(Grown { parent: loan.lot, loan: id }),
        harvested_on: returned.report.harvested_on,
        received,
      })

      returned.verdict = :accepted(lot_id)
    } else {
      returned.verdict = :rejected([:no_seed_received])
    }

    loan.returned = returned
    state.loans.put(id, Private(stored.owner, loan))
    http.json_of(200, loans.view(id, stored.owner, loan))
  })
}

// A count of 0 made no lot, so it can be replaced if there was seed after all.
fn return_to_count(loan: Loan, packets: Packets) -> Return {
  if loan.returned is some(returned) {
    is_recount = returned.verdict is :rejected([:no_seed_received]) and packets > 0
    if returned.verdict is :awaiting_count or is_recount { return returned }
  }

  fail error.conflict(
    "This loan has no return that's waiting to be counted.",
    code: "not_awaiting_count",
  )
}
