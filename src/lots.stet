// The routes for seed lots.
import error
import json { Json }
import time { Date }
import server/http { Created, Request, Response, SignedIn, Staff }
import server/verbs { Verbs }
import ./paging { Page, Wanted }
import ./seed { Name, SomePackets }
import ./state { database, Lot, Origin, Outside, State }

pub fn add_routes(edit router: http.Router<Text>) {
  router.read("GET /varieties/:id/lots", list)
  router.write("POST /varieties/:id/lots", add)
  router.read("GET /lots/:id", show)
  router.read("GET /lots/:id/lineage", lineage)
  router.write("POST /lots/:id/write-offs", write_off)
}

data LotView is Json {
  id: Text,
  variety: Text,
  origin: Origin,
  harvested_on: Date,
  expires_on: Date,
  is_viable: Bool,
  packets_received: Int,
  packets_lent: Int,
  packets_written_off: Int,
  packets_left: Int,
}

fn view(state: State, id: Str, lot: Lot, today: Date) -> LotView {
  variety = state.varieties.get(lot.variety) else panic("a lot's variety is never removed")
  life = lot.life(variety)
  LotView {
    id,
    variety: lot.variety,
    origin: lot.origin,
    harvested_on: lot.harvested_on,
    expires_on: life.expires_on(),
    is_viable: life.includes(today.day_number()),
    packets_received: lot.received,
    packets_lent: lot.lent,
    packets_written_off: lot.written_off,
    packets_left: lot.left(),
  }
}

fn list(_: SignedIn<Text>, request: Request, id: Str, wanted: Wanted) -> Page<LotView> {
  today = time.date(Clock.now())
  database.read(request, state => {
    _ = error.found(state.varieties.get(id))
    lots = state.lots.all_with_key(it => it.variety, id)
    page = lots.page(wanted.from, wanted.limit, (lot_id, lot) => view(state, lot_id, lot, today))
    Page { items: page.items, next: page.next }
  })
}

fn show(_: SignedIn<Text>, request: Request, id: Str) -> LotView {
  today = time.date(Clock.now())
  database.read(request, state => view(state, id, error.found(state.lots.get(id)), today))
}

fn lineage(_: SignedIn<Text>, request: Request, id: Str, wanted: Wanted) -> Page<LotView> {
  today = time.date(Clock.now())
  database.read(request, state => lineage_page(state, id, wanted, today))
}

// The lot, then its parent, and so on back to the seed that came from outside. The cursor is the id
// of the next ancestor.
fn lineage_page(state: State, id: Str, wanted: Wanted, today: Date) -> Page<LotView> {
  spec asked = if wanted.from.is_empty() { id } else { wanted.from[..] }

  // Whatever the cursor, nothing is shown but the lot and its own ancestors.
  claim if succeeds {
    every shown in result.items { state.is_in_lineage(id, shown.id) }
  }

  // The page starts where it was asked to, skips no generation, and says where the next one starts.
  claim if succeeds {
    not result.items.is_empty()
      and result.next == state.ancestor(asked, result.items.size)
      and every at, shown in result.items { state.ancestor(asked, at) == some(shown.id) }
  }

  claim if state.lots.has(id) and state.is_in_lineage(id, asked) { succeeds }

  first = if wanted.from.is_empty() { id } else { wanted.from[..] }
  if not state.lots.has(id) or not state.is_in_lineage_by_walking(id, first) {
    fail error.not_found()
  }

  var items = List<LotView>(), next: Text? = first
  while items.size < wanted.limit {
    invariant next == state.ancestor(asked, items.size)
    invariant if next is some(lot_id) { state.is_in_lineage(id, lot_id) }

    lot_id = copy next else break
    proof state.lineage_has_parent(id, lot_id)
    lot = state.lots.get(lot_id) else panic("a lot's parent is never removed")
    items.push(view(state, lot_id, lot, today))
    next = lot.parent()
  }

  Page { items, next }
}

data NewLot is Json { packets: SomePackets, harvested_on: Date, source: Name }

// Brings in seed from outside the library, such as a gift or a purchase.
fn add(caller: Staff<Text>, request: Request, id: Str, new: NewLot) -> Response {
  database.write(request, caller, (state, tx) => {
    _ = error.found(state.varieties.get(id))
    today = time.date(tx.now)
    error.check(
      new.harvested_on <= today,
      "The harvest can't be after today, in UTC.",
      code: "bad_harvest_date",
    )

    lot_id = tx.new_id()
    lot = Lot {
      variety: id,
      origin: :outside(Outside { source: new.source }),
      harvested_on: new.harvested_on,
      received: new.packets,
    }

    state.lots.insert(lot_id, lot)
    Created(view(state, lot_id, lot, today)).respond()
  })
}

data WriteOff is Json { packets: SomePackets }

// For packets that are spoiled or were never there, which would otherwise count toward the reserve.
fn write_off(caller: Staff<Text>, request: Request, id: Str, lost: WriteOff) -> Response {
  database.write(request, caller, (state, tx) => {
    var lot = error.found(state.lots.get(id))
    if lost.packets > lot.left() {
      fail error.conflict(
        "That's more than the {lot.left()} left in this lot.",
        code: "not_enough_seed",
      )
    }

    lot.written_off += lost.packets
    state.lots.put(id, lot)
    http.json_of(200, view(state, id, lot, time.date(tx.now)))
  })
}
