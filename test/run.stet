// A check of the built server, for what a simulation can't show: real sockets, files and cores,
// the most that one member can store, and the speed of a large grow-out list. It's given the
// program in PROGRAM, and its address in URL.
import exec
import json { Json }
import settings
import tasks
import time
import web

const reserve = 1_000_000
const quota = 10_000

// The largest variety's viable packets, once every return is counted and once one more is lent.
const packets_after_counts = reserve + quota * 1_000_000
const packets_after_quota = packets_after_counts - 1

// Starts the server, and waits until it says that it's ready.
fn start() -> exec.Child {
  program = settings.program("PROGRAM") else panic("PROGRAM isn't set")
  options = exec.Start {
    output: :pipe,
    settings: [
      exec.EnvVar { name: "CURATOR_NAME", value: "head" },
      exec.EnvVar { name: "CURATOR_PASSWORD", value: "a long password" },
    ],
    overrides: exec.any_environment(),
  }

  :started(server) = exec.start(program, options) else panic("the server didn't start")
  if Exec.stream(server, :output)?.next() is none { panic("the server didn't start") }
  server
}

fn post(client: web.Client, path: Url, body: Str) -> web.Response {
  request = web.Request { method: "POST", body: :bytes("application/json", body.bytes) }
  :response(response) = client.send(path, request) else panic("the server didn't answer")
  response
}

fn text_in(response: web.Response, field: Str) -> Text {
  json.parse(response.body).at(field).text()
}

fn sign_in(path: Url, name: Str) -> web.Client {
  url = settings.url("URL") else panic("URL isn't set")
  var client = web.Client { site: web.site(url) }
  login = json.object().put("name", name).put("password", "a long password").finish()
  client.auth = web.bearer_from_secret(text_in(post(client, path, login), "token"), url)
  client
}

data Standards is Json {
  name: Text,
  min_plants: Int = 1,
  min_isolation_meters: Int = 0,
  viable_days: Int = 1_000_000,
  reserve_packets: Int = 5,
}

fn add_variety(curator: web.Client, standards: Standards) -> Text {
  text_in(post(curator, "/varieties", json.encode(standards)), "id")
}

fn add_lot(curator: web.Client, variety: Str, packets: Int) -> Text {
  lot = json.object()
    .put("packets", packets)
    .put("harvested_on", time.date(Clock.now() - 48h))
    .put("source", "a gift")
  added = post(curator, "/varieties/{variety}/lots", lot.finish())
  if added.status != 201 { panic("a lot was refused") }
  text_in(added, "id")
}

fn borrow(member: web.Client, variety: Str) -> web.Response {
  post(member, "/varieties/{variety}/loans", `{"packets":1}`)
}

fn expect_viable(client: web.Client, variety: Str, packets: Int) {
  found = json.parse(client.get("/varieties/{variety}").body).at("viable_packets").int()
  if found != packets { panic("{found} packets are viable, and not {packets}") }
}

// 400 requests race for the 50 packets above the reserve.
fn check_race(head: web.Client, members: [web.Client], variety: Str) {
  for packets in [reserve, 50] { _ = add_lot(head, variety, packets) }
  statuses = tasks.map_index(400, 64, i => borrow(members[i % members.size], variety).status)
  if statuses.count(status => status == 201) != 50
      or statuses.count(status => status == 409) != 350 {
    panic("the race didn't end with just 50 loans")
  }

  expect_viable(members[0], variety, reserve)
}

// The member takes as many loans as they may, and returns each one. The result is the loans' ids.
fn check_returns(head: web.Client, member: web.Client, variety: Str) -> List<Text> {
  _ = add_lot(head, variety, quota)
  loans = tasks.map_index(quota, 64, _ => text_in(borrow(member, variety), "id"))
  report = json.object()
    .put("packets", 1_000_000)
    .put("harvested_on", time.date(Clock.now()))
    .put("plants", 1_000_000)
    .put("isolation_meters", 1_000_000)
    .finish()
  verdicts = tasks.map_index(
    quota,
    64,
    i => text_in(post(member, "/loans/{loans[i]}/return", report), "status"),
  )
  if verdicts.any(verdict => verdict != "awaiting_count") { panic("a good return was rejected") }
  expect_viable(member, variety, reserve)
  loans
}

// Half of the returns are first counted as 0, and then each is counted twice at once.
fn check_counts(head: web.Client, variety: Str, loans: [Text]) {
  zeros = tasks.map_index(
    quota / 2,
    64,
    i => post(head, "/loans/{loans[i]}/count", `{"packets":0}`).status,
  )
  if zeros.any(status => status != 200) { panic("a count of 0 was refused") }
  counts = tasks.map_index(
    quota * 2,
    64,
    i => post(head, "/loans/{loans[i / 2]}/count", `{"packets":1000000}`).status,
  )
  if counts.count(status => status == 200) != quota
      or counts.count(status => status == 409) != quota {
    panic("a return wasn't counted just once")
  }

  expect_viable(head, variety, packets_after_counts)
}

fn check_quota(at_quota: web.Client, other: web.Client, variety: Str) {
  if borrow(at_quota, variety).status != 409 { panic("the quota wasn't kept") }
  if borrow(other, variety).status != 201 { panic("a full shelf wasn't lent from") }
  expect_viable(other, variety, packets_after_quota)
}

// Brings the library to 2,000 varieties, and just over 20,000 each of lots and loans. Each new
// variety will be short a day sooner than the one before.
fn check_grow_outs(head: web.Client, members: [web.Client]) {
  varieties = tasks.map_index(1_999, 64, i => {
    variety = add_variety(head, Standards { name: "Bean {i}", viable_days: 1_000_000 - i })
    failure = json.object()
      .put("tested_on", time.date(Clock.now()))
      .put("sown", 1_000_000)
      .put("sprouted", 699_999)
    lots = List.filled_by(5, _ => add_lot(head, variety, 3))
    if post(head, "/lots/{lots[0]}/tests", failure.finish()).status != 201 {
      panic("a test was refused")
    }

    for _ in 0..5 {
      if borrow(members[i % members.size], variety).status != 201 { panic("a loan was refused") }
    }

    variety
  })

  var listed = List<Text>(), from = ""
  loop {
    asked = Clock.monotonic()
    response = head.get("/grow-outs?within=1000000&limit=200&from={from}")
    if Clock.monotonic() - asked >= 1s { panic("a page of grow-outs took a second") }
    page = json.parse(response.body)
    for item in page.at("items").items() { listed.push(item.at("id").text()) }
    from = page.at("next").opt_text() else break
  }

  if listed.size != 2_000 or listed.filter(id => varieties.has(id)) != varieties.reversed() {
    panic("the grow-outs weren't each listed once, in order")
  }
}

// 64 resets race with one code, each with a password of the greatest length.
fn check_reset(head: web.Client) {
  url = settings.url("URL") else panic("URL isn't set")
  stranger = web.Client { site: web.site(url) }
  login = json.object().put("name", "flo").put("password", "a long password").finish()
  id = text_in(post(stranger, "/join", login), "id")
  code = text_in(post(head, "/members/{id}/reset-code", ""), "code")
  passwords = List.filled_by(64, i => i.zero_pad(4).repeat(1_023) + "kale")
  statuses = tasks.map_index(64, 64, i => {
    reset = json.object().put("name", "flo").put("code", code).put("new_password", passwords[i])
    post(stranger, "/reset", reset.finish()).status
  })

  winner = statuses.find(200) else panic("no reset worked")
  if statuses.count(status => status == 403) != 63 { panic("a code didn't work just once") }
  new_login = json.object().put("name", "flo").put("password", passwords[winner]).finish()
  if post(stranger, "/login", new_login).status != 200 { panic("the new password was lost") }
}

// A lot has 2,000 failed tests. Each is voided twice at once, the latest first, so that every
// voiding has to look past all of those before it.
fn check_voiding(head: web.Client, variety: Str) {
  lot = add_lot(head, variety, 1)
  failure = json.object()
    .put("tested_on", time.date(Clock.now()))
    .put("sown", 1)
    .put("sprouted", 0)
    .finish()
  ids = tasks.map_index(2_000, 64, _ => text_in(post(head, "/lots/{lot}/tests", failure), "id"))
  latest_first = ids.sorted().reversed()
  statuses = tasks.map_index(
    ids.size * 2,
    64,
    i => post(head, "/lots/{lot}/tests/{latest_first[i / 2]}/void", "").status,
  )
  if statuses.count(status => status == 200) != ids.size
      or statuses.count(status => status == 409) != ids.size {
    panic("a test wasn't voided just once")
  }

  expect_viable(head, variety, 1)
}

// Stops the server as a crash would, and starts it again. Each variety is given with the viable
// packets that it has to have afterward.
fn check_restart(take server: exec.Child, member: web.Client, stock: [(Str, Int)]) {
  _ = exec.stop(server, :kill, 0s)
  restarted = start()
  for (variety, packets) in stock { expect_viable(member, variety, packets) }
  if exec.stop(restarted, :term, 10s) is not :exited(0) { panic("the server didn't stop cleanly") }
}

fn main() {
  server = start()
  (head, ann) = (sign_in("/login", "head"), sign_in("/join", "ann"))
  gardeners = ["bo", "cy", "di", "ed"].map(name => sign_in("/join", name))

  // These four take turns with one variety, each from where the last left it.
  largest = add_variety(head, Standards {
    name: "🌱".repeat(200),
    min_plants: 1_000_000,
    min_isolation_meters: 1_000_000,
    reserve_packets: reserve,
  })

  check_race(head, gardeners, largest)
  loans = check_returns(head, ann, largest)
  check_counts(head, largest, loans)
  check_quota(ann, gardeners[0], largest)

  check_grow_outs(head, gardeners)
  check_reset(head)

  retested = add_variety(head, Standards { name: "Leek" })
  check_voiding(head, retested)
  check_restart(server, ann, [(largest, packets_after_quota), (retested, 1)])
}
