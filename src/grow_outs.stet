// The list of varieties that need growing out before their reserve expires.
import codec
import format
import json { Json }
import time { Date }
import unicode
import server/http { Request, SignedIn, Staff }
import server/verbs { Verbs }
import ./access
import ./loans
import ./paging { Page, Wanted }
import ./seed { Variety }
import ./state { database, State }
import ./varieties { VarietyView }

pub fn add_routes(edit router: http.Router<Text>) { router.read("GET /grow-outs", list) }

type DaysAhead = Int where 0 <= it <= 1_000_000

data Horizon is http.Query { within: DaysAhead = 365 }

// Where a variety comes in the list. No two have the same `name_key`, so a place is also a cursor.
data Place is Json { short_on: Date, lost_on: Date, name_key: Text }
Place is Ordered

data Shortage { variety: Text, place: Place }

data OpenLoans is Json { loans_out: Int = 0, returns_waiting: Int = 0 }
data GrowOutView is Json { variety: format.Flat<VarietyView>, open: format.Flat<OpenLoans> }

fn list(
  caller: Staff<Text>,
  request: Request,
  wanted: Wanted,
  horizon: Horizon,
) -> Page<GrowOutView> {
  (now, curator) = (Clock.now(), http.caller_of_staff(caller))
  database.read(request, state => {
    page = page_of(shortages(state, time.date(now), horizon.within), wanted)
    open = open_loans(state, curator)
    items = page.items.map(id => {
      variety = state.varieties.get(id) else panic("every shortage is a variety's")
      GrowOutView {
        variety: format.Flat(varieties.view(state, id, variety, now)),
        open: format.Flat(open.get(id) else OpenLoans {}),
      }
    })

    Page { items, next: page.next }
  })
}

// A place depends on the day and on all of a variety's lots, so it can't be kept in an index.
fn shortages(state: State, today: Date, days: DaysAhead) -> List<Shortage> {
  // Each variety that will be short within so many days is there once, and no other is.
  claim every id: Text {
    result.count(shortage => shortage.variety == id)
      == if will_be_short(state, id, today.day_number(), days) { 1 } else { 0 }
  }

  var found = List<Shortage>()
  for row in state.varieties.all() {
    invariant every other: Text {
      found.count(shortage => shortage.variety == other)
        == if not _rest.rows_left().has(other)
            and will_be_short(state, other, today.day_number(), days) {
              1
            } else {
              0
            }
    }

    (id, variety) = (row.key(), row.value())
    if place_of(state, id, variety, today, days) is some(place) {
      found.push(Shortage { variety: id, place })
    }
  }

  found
}

// Returns none if the variety isn't on the list.
fn place_of(state: State, id: Str, variety: Variety, today: Date, days: DaysAhead) -> Place? {
  claim (result is not none) == runs_short(state, id, variety, today.day_number(), days)

  shelf = state.shelf(id, variety, today)
  short_on = try shelf.short_on()
  if short_on.day_number() > today.day_number() + days { return none }
  prove state.alive_on(id, variety, short_on.day_number()) < variety.reserve_packets
  Place { short_on, lost_on: shelf.lost_on(), name_key: unicode.name_key(variety.name) }
}

spec fn will_be_short(state: State, id: Str, today: Int, days: Int) -> Bool {
  state.varieties.row(id) is some(variety) and runs_short(state, id, variety, today, days)
}

// This counts all of the stored lots, and doesn't ask for `short_on`.
spec fn runs_short(state: State, id: Str, variety: Variety, today: Int, days: Int) -> Bool {
  any day: Int {
    today <= day <= today + days and state.alive_on(id, variety, day) < variety.reserve_packets
  }
}

// The items are the varieties' ids. The cursor is the last one's place and not its id, so the next
// page misses nothing if that variety has been restocked by then.
fn page_of(all: [Shortage], wanted: Wanted) -> Page<Text> {
  after = place_in(wanted.from)
  var rest = all.filter(shortage => not (after is some(last) and shortage.place <= last))
  rest.sort_by(shortage => shortage.place)
  Page {
    items: rest.first_items(wanted.limit).map(shortage => shortage.variety),
    next: if rest.size > wanted.limit { cursor_of(rest[wanted.limit - 1].place) } else { none },
  }
}

fn cursor_of(place: Place) -> Text { codec.base64_url(json.encode(place)) }

// Returns none for anything but one of this list's cursors.
fn place_in(cursor: Str) -> Place? {
  bytes = try codec.from_base64(cursor)
  json.try_decode<Place>(try bytes.utf8())
}

// By the variety's id. This reads every loan, since a loan's status is too private for an index.
fn open_loans(state: State, curator: SignedIn<Text>) -> Map<Text, OpenLoans> {
  var open = Map<Text, OpenLoans>()
  for row in state.loans.all() {
    loan = access.read_loan(curator, row.value()) else panic("a curator sees every loan")
    match loans.status_of(loan) {
      :out => open.get_or_insert(loan.variety, OpenLoans {}).loans_out += 1
      :awaiting_count => open.get_or_insert(loan.variety, OpenLoans {}).returns_waiting += 1
      :accepted | :rejected => {}
    }
  }

  open
}
