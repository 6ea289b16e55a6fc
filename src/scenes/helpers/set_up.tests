// How scenes begin, and how they restart the server.
import server/scenarios { TestClient, kill, start }
import /src/main { with_server }
import ./requests { Variety, add_lot, add_variety, log_in, member_id, set_role, sign_up }

// The head curator, the curator Cora and two members, with Kale's path and the id of its one lot.
pub data Cast {
  head: TestClient,
  cora: TestClient,
  ann: TestClient,
  bo: TestClient,
  kale: Text,
  lot: Text,
}

// Unless the scene says otherwise, the lot has 8 packets that expire on day 10, so 3 can be lent.
pub fn with_cast(
  variety: Variety = Variety {},
  packets: Int = 8,
  harvested: Int = -90,
  scene: fn(Cast),
) {
  with_server(() => {
    (head, cora, ann, bo) = (log_in("head"), sign_up("cora"), sign_up("ann"), sign_up("bo"))
    _ = set_role(head, member_id(head, "cora"), "curator")
    kale = add_variety(head, variety)
    scene(Cast { head, cora, ann, bo, kale, lot: add_lot(head, kale, packets, harvested) })
  })
}

// Here Kale lasts 1,000 days. Its lot A came first, with 6 packets that expire on day 900, and its
// lot B has 10 that expire on day 100.
pub fn with_two_lots(scene: fn(Cast, Str, Str)) {
  with_cast(Variety { viable_days: 1_000 }, packets: 6, harvested: -100, cast => {
    scene(cast, cast.lot, add_lot(cast.cora, cast.kale, 10, -900))
  })
}

// The server has no chance to tidy up, so it keeps only what it had saved.
pub fn kill_and_restart() {
  kill()
  start([])
}

pub fn restart_with_head(name: Str) {
  start(["CURATOR_NAME={name}", "CURATOR_PASSWORD={name} password"])
}
