// The routes for borrowing seed.
import error
import json { Json }
import time { Date }
import server/http { Created, Request, Response, SignedIn, Staff }
import server/private_rows { Private }
import server/saved_state { Tx }
import server/store
import server/verbs { Verbs }
import ./access
import ./growing { Report }
import ./paging { Page, Wanted }
import ./seed { SomePackets, Variety }
import ./state { database, Count, Loan, Return, State }
import ./stock { Holding, ReserveUse, Shelf }

pub fn add_routes(edit router: http.Router<Text>) {
  router.write("POST /varieties/:id/loans", borrow)
  router.write("POST /varieties/:id/releases", release)
  router.read("GET /loans", list)
  router.read("GET /loans/:id", show)
}

pub data LoanView {
  id: Text,
  member: Text,
  variety: Text,
  lot: Text,
  packets: Int,
  lent_on: Date,
  released_by: Text?,
  status: Status,
  returned: ReturnView?,
}

pub LoanView is Json

pub type Status = out | awaiting_count | accepted | rejected

pub data ReturnView {
  on: Date,
  report: Report,
  count: Count?,
  new_lot: Text? = none,
  reasons: List<Reason> = [],
}

pub data Reason { code: Text, message: Text }

pub fn view(id: Str, member: Str, loan: Loan) -> LoanView {
  LoanView {
    id,
    member,
    variety: loan.variety,
    lot: loan.lot,
    packets: loan.packets,
    lent_on: loan.lent_on,
    released_by: loan.released_by,
    status: status_of(loan),
    returned: loan.returned.map(returned => return_view(returned)),
  }
}

pub fn status_of(loan: Loan) -> Status {
  match loan.returned?.verdict {
    none => :out
    some(:awaiting_count) => :awaiting_count
    some(:accepted(_)) => :accepted
    some(:rejected(_)) => :rejected
  }
}

fn return_view(returned: Return) -> ReturnView {
  Return { on, report, verdict, count } = returned
  match verdict {
    :awaiting_count => ReturnView { on, report, count }
    :accepted(lot) => ReturnView { on, report, count, new_lot: lot }
    :rejected(shortfalls) => ReturnView {
      on,
      report,
      count,
      reasons: shortfalls.map(shortfall => {
        (code, message) = shortfall.explain()
        Reason { code, message }
      }),
    }
  }
}

data Filter is http.Query { status: Status? }

fn list(
  caller: SignedIn<Text>,
  request: Request,
  wanted: Wanted,
  filter: Filter,
) -> Page<LoanView> {
  database.read(request, state => page_for(state, caller, wanted, filter.status))
}

// Newest first. A member gets their own loans, and a curator gets everyone's. A status has no
// index, since any code could search one, and a loan's status is as private as the loan.
fn page_for(
  state: State,
  caller: SignedIn<Text>,
  wanted: Wanted,
  status: Status?,
) -> Page<LoanView> {
  claim if succeeds and caller.role < access.Role.curator.rank {
    every loan in result.items { loan.member == caller.id }
  }

  claim if succeeds and status is some(asked) {
    every loan in result.items { loan.status == asked }
  }

  if access.is_curator(caller.role) {
    newest_of(state.loans.all(), caller, wanted, status)
  } else {
    newest_of(state.loans.all_with_key(it => it.member, caller.id), caller, wanted, status)
  }
}

// A walk over a whole table and a walk over an index have different types, so this is generic.
fn newest_of<Order: store.Order<Text, Private<Loan>, store.InMemory>>(
  take walk: store.Iter<Text, Private<Loan>, store.InMemory, Order>,
  caller: SignedIn<Text>,
  wanted: Wanted,
  status: Status?,
) -> Page<LoanView> {
  require not walk.has_started

  page = walk.reversed()
    .page(wanted.from, wanted.limit, (id, stored) => view_for(caller, id, stored, status))
  Page { items: page.items, next: page.next }
}

fn show(caller: SignedIn<Text>, request: Request, id: Str) -> LoanView {
  database.read(request, state => find_for(state, caller, id))
}

// Another member's loan gets 404, as if it didn't exist.
pub fn find_for(state: State, caller: SignedIn<Text>, id: Str) -> LoanView {
  error.found(view_for(caller, id, error.found(state.loans.get(id))))
}

// Returns none if the caller may not see the loan, or asked for another status.
fn view_for(
  caller: SignedIn<Text>,
  id: Str,
  stored: Private<Loan>,
  status: Status? = none,
) -> LoanView? {
  loan = try access.read_loan(caller, stored)
  if status is some(asked) and status_of(loan) != asked { return none }
  view(id, stored.owner, loan)
}

data NewLoan is Json { packets: SomePackets }

// This keeps the reserve even from a curator, so that nobody takes it by accident.
fn borrow(caller: SignedIn<Text>, request: Request, id: Str, new: NewLoan) -> Response {
  database.write(request, caller, (state, tx) => {
    Created(lend(edit state, edit tx, copy tx.user_id, id, new.packets, :keep)).respond()
  })
}

data Release is Json { member: Text, packets: SomePackets }

// A loan that may take from the reserve, to the member whom the curator trusts to grow it.
fn release(caller: Staff<Text>, request: Request, id: Str, new: Release) -> Response {
  database.write(request, caller, (state, tx) => {
    error.check(
      tx.members.get(new.member) is not none,
      "No member has that id.",
      code: "unknown_member",
    )
    Created(lend(edit state, edit tx, new.member, id, new.packets, :release)).respond()
  })
}

// The shelf is counted in the same change that takes from it, and changes run one at a time. So
// each of several borrowers sees what the others have taken.
fn lend(
  edit state: State,
  edit tx: Tx,
  member: Str,
  variety_id: Str,
  packets: SomePackets,
  reserve: ReserveUse,
) -> LoanView {
  (variety, today) = (error.found(state.varieties.get(variety_id)), time.date(tx.now))
  if access.is_suspended(tx, member) {
    fail error.conflict("That member is suspended.", code: "suspended")
  }

  held = choose_lot(state, variety_id, variety, today, packets, reserve)
  var lot = state.lots.get(held.lot) else panic("every holding is a lot's")
  lot.lent += packets
  state.lots.put(held.lot, lot)

  id = tx.new_id()
  released_by: Text? = if reserve is :release { tx.user_id } else { none }
  loan = Loan { variety: variety_id, lot: held.lot, packets, lent_on: today, released_by }
  state.loans.insert(id, Private(member, loan))
  view(id, member, loan)
}

// Fails with the reason, if no lot can spare the packets.
fn choose_lot(
  state: State,
  variety_id: Str,
  variety: Variety,
  today: Date,
  packets: SomePackets,
  reserve: ReserveUse,
) -> Holding {
  claim if succeeds {
    state.lots.row(result.lot) is some(lot)
      and lot.variety == variety_id
      and lot.last_day(variety) == result.life.last_day
      and lot.left() >= packets
      and lot.sprouts_on(variety, today.day_number())
  }

  // A full reserve is left on the lot's last day, and on each day before it.
  claim if succeeds and reserve is :keep {
    every day: Int {
      if day <= result.life.last_day {
        state.alive_on(variety_id, variety, day) - packets >= variety.reserve_packets
      }
    }
  }

  // Refusing every loan would keep the reserve too. This says that no other seed is locked up.
  claim if packets == 1
      and state.alive_on(variety_id, variety, today.day_number()) > variety.reserve_packets {
    succeeds
  }

  shelf = state.shelf(variety_id, variety, today)
  shelf.lot_to_lend(packets, reserve) else fail refusal(shelf, packets, reserve)
}

// Says why no lot could be lent.
fn refusal(shelf: Shelf, packets: Int, reserve_use: ReserveUse) -> error.Error {
  (viable, reserve) = (shelf.viable_packets(), shelf.variety.reserve_packets)
  if viable < packets {
    error.conflict("The viable packets in stock number {viable}.", code: "not_enough_seed")
  } else if reserve_use is :keep and viable - packets < reserve {
    error.conflict(
      "The reserve is {reserve} and the viable stock is {viable}. Only a curator can release the reserve.",
      code: "reserve",
    )
  } else {
    error.conflict(
      "A loan comes from one lot, and no lot can spare that many packets. Ask for fewer at a time.",
      code: "no_single_lot",
    )
  }
}
