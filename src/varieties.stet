// The routes for the catalog of varieties.
import error
import format
import json { Json }
import time { Date }
import server/http { Created, Request, Response, SignedIn, Staff }
import server/verbs { Verbs }
import ./paging { Page, Wanted }
import ./seed { Variety }
import ./state { database, State }

pub fn add_routes(edit router: http.Router<Text>) {
  router.read("GET /varieties", list)
  router.read("GET /varieties/:id", show)

  // allow(mass-assignment): a curator sets every field of a variety.
  router.write("POST /varieties", add)

  router.write("PATCH /varieties/:id", amend)
}

pub data VarietyView {
  id: Text,
  variety: format.Flat<Variety>,
  viable_packets: Int,
  expired_packets: Int,
  short_on: Date?,
  lost_on: Date,
}

pub VarietyView is Json

pub fn view(state: State, id: Str, variety: Variety, now: Moment) -> VarietyView {
  shelf = state.shelf(id, variety, time.date(now))
  VarietyView {
    id,
    variety: format.Flat(variety),
    viable_packets: shelf.viable_packets(),
    expired_packets: shelf.expired_packets(),
    short_on: shelf.short_on(),
    lost_on: shelf.lost_on(),
  }
}

fn list(_: SignedIn<Text>, request: Request, wanted: Wanted) -> Page<VarietyView> {
  now = Clock.now()
  database.read(request, state => {
    by_name = state.varieties.all_by(it => it.name)
    page = by_name.page(wanted.from, wanted.limit, (id, variety) => view(state, id, variety, now))
    Page { items: page.items, next: page.next }
  })
}

fn show(_: SignedIn<Text>, request: Request, id: Str) -> VarietyView {
  now = Clock.now()
  database.read(request, state => view(state, id, error.found(state.varieties.get(id)), now))
}

fn add(caller: Staff<Text>, request: Request, variety: Variety) -> Response {
  database.write(request, caller, (state, tx) => {
    id = tx.new_id()
    check_name_is_free(state, id, variety)
    state.varieties.insert(id, variety)
    Created(view(state, id, variety, tx.now)).respond()
  })
}

fn amend(caller: Staff<Text>, request: Request, id: Str, patch: http.Patch<Variety>) -> Response {
  database.write(request, caller, (state, tx) => {
    // allow(mass-assignment): a curator may change every field of a variety.
    variety = patch.applied_to(error.found(state.varieties.get(id)))
    check_name_is_free(state, id, variety)
    state.varieties.put(id, variety)
    http.json_of(200, view(state, id, variety, tx.now))
  })
}

// A twin in older data may keep the very name that it has.
fn check_name_is_free(state: State, id: Str, variety: Variety) {
  if state.varieties.get(id)?.name == variety.name { return }

  // The `clash` index finds nearly every name that the unique `name` index would refuse. But taking
  // an invisible character from between two accents can change their order, so two names may have
  // one `name_key` and still not clash. `has_conflict` gives those the same refusal.
  clashing = state.varieties.all_with_key(it => it.clash, seed.clash_key(variety.name)).keys()
  if clashing.any(other => other != id) or state.varieties.has_conflict(id, variety) {
    fail error.conflict("Another variety has that name.", code: "name_taken")
  }
}
