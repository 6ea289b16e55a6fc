// The route for bringing back the next generation.
import error
import json { Json }
import time { Date }
import server/http { Request, Response, SignedIn }
import server/private_rows { Private }
import server/saved_state { Tx }
import server/verbs { Verbs }
import ./access
import ./growing { Report }
import ./loans
import ./seed { Meters, Packets, Plants }
import ./state { database, Grown, Loan, Lot, Return, State, Verdict }

pub fn add_routes(edit router: http.Router<Text>) {
  router.write("POST /loans/:id/return", bring_back)
}

// A return without the growing record is still read, so that it's judged and the member is told
// why.
data NewReturn is Json {
  packets: Packets,
  harvested_on: Date,
  plants: Plants?,
  isolation_meters: Meters?,
}

// A rejection gets 200 too, because it's saved, and closes the loan.
fn bring_back(caller: SignedIn<Text>, request: Request, id: Str, new: NewReturn) -> Response {
  database.write(request, caller, (state, tx) => {
    var loan = loan_to_return(state, tx, id)

    // A later date would keep the seed counting toward the reserve after it had died.
    today = time.date(tx.now)
    error.check(
      loan.lent_on <= new.harvested_on <= today,
      "The harvest has to be between the day of the loan and today, in UTC.",
      code: "bad_harvest_date",
    )

    NewReturn { packets, harvested_on, plants, isolation_meters } = new
    report = Report { packets, harvested_on, plants, isolation_meters }
    verdict = judge(edit state, edit tx, id, loan, report)
    loan.returned = Return { on: today, report, verdict }
    state.loans.put(id, Private(tx.user_id, loan))
    http.json_of(200, loans.view(id, tx.user_id, loan))
  })
}

// Another member's loan gets 404, whether or not it has been returned.
pub fn loan_to_return(state: State, tx: Tx, id: Str) -> Loan {
  loan = error.found(access.own_loan(tx, error.found(state.loans.get(id))))
  if loan.returned is not none {
    fail error.conflict("This loan has already been returned.", code: "already_returned")
  }

  loan
}

// Adds the seed to the stock, if it was grown properly.
fn judge(edit state: State, edit tx: Tx, loan_id: Str, loan: Loan, report: Report) -> Verdict {
  variety = state.varieties.get(loan.variety) else panic("a loan's variety is never removed")
  shortfalls = growing.shortfalls(variety, report)
  if not shortfalls.is_empty() { return :rejected(shortfalls) }

  lot_id = tx.new_id()
  state.lots.insert(lot_id, Lot {
    variety: loan.variety,
    origin: :grown(Grown { parent: loan.lot, loan: loan_id }),
    harvested_on: report.harvested_on,
    received: report.packets,
  })

  :accepted(lot_id)
}
