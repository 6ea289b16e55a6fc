// Reading what the server says.
import json
import server/scenarios { Reply, TestClient }
import ./requests { date_of }

// --- Refusals ---

pub fn is_refused(reply: Reply, status: Int, code: Str) -> Bool {
  reply.status() == status and reply.text_at("error") == code
}

pub fn is_name_taken(reply: Reply) -> Bool { is_refused(reply, 409, "name_taken") }

pub fn is_bad_code(reply: Reply) -> Bool { is_refused(reply, 403, "bad_code") }

// --- Lists ---

pub fn ids_in(page: Reply) -> List<Text> {
  List.filled_by(page.int_at("items.size"), at => page.text_at("items.{at}.id"))
}

pub fn loans_in(page: Reply) -> List<Text> { ids_in(page).map(id => "/loans/{id}") }

pub fn names_in(page: Reply) -> List<Text> {
  List.filled_by(page.int_at("items.size"), at => page.text_at("items.{at}.name"))
}

// Follows a list from its first page to its last, and expects every page but that to be full.
pub fn all_pages(client: TestClient, path: Str, limit: Int) -> List<Reply> {
  query = "{if path.has('?') { "&" } else { "?" }}limit={limit}"
  var pages = List<Reply>(), from = ""
  loop {
    page = client.get("{path}{query}&from={from}")
    pages.push(page)
    expect page.int_at("items.size") <= limit
    if page.json_at("next") == "null" { return pages }
    expect page.int_at("items.size") == limit
    from = page.text_at("next")
  }
}

// The ids on all of a list's pages, of which none may come twice.
pub fn all_ids(client: TestClient, path: Str, limit: Int) -> List<Text> {
  ids = all_pages(client, path, limit).flat_map(page => ids_in(page))
  expect Set.of(ids).size == ids.size
  ids
}

// The names of those who have this role, in the order that they joined.
pub fn names_with(curator: TestClient, role: Str) -> List<Text> {
  list = json.parse(curator.get("/members").body)
  var names = List<Text>()
  for member in list.at("items").items() {
    if member.at("role").text() == role { names.push(member.at("name").text()) }
  }

  names
}

// --- Stock ---

pub fn has_stock(client: TestClient, variety: Str, lots: Int, viable: Int) -> Bool {
  client.get("{variety}/lots").int_at("items.size") == lots
    and client.get(variety).int_at("viable_packets") == viable
}

pub fn has_packets(client: TestClient, variety: Str, viable: Int, expired: Int) -> Bool {
  shown = client.get(variety)
  shown.int_at("viable_packets") == viable and shown.int_at("expired_packets") == expired
}

pub fn runs_out(client: TestClient, variety: Str, short: Int, lost: Int) -> Bool {
  shown = client.get(variety)
  shown.text_at("short_on") == date_of(short) and shown.text_at("lost_on") == date_of(lost)
}

// Whether the lot expires on that day, and is viable just if that's after today.
pub fn expires(client: TestClient, lot: Str, day: Int, today: Int = 0) -> Bool {
  shown = client.get("/lots/{lot}")
  shown.text_at("expires_on") == date_of(day) and shown.json_at("is_viable") == "{today < day}"
}

pub fn has_no_tests(client: TestClient, lot: Str) -> Bool {
  client.get("/lots/{lot}/tests").json_at("items") == "[]"
}

// --- The grow-out list ---

// Each item is a variety's name, and the days when it's short and lost.
pub fn lists(page: Reply, items: [(Str, Int, Int)]) -> Bool {
  page.int_at("items.size") == items.size and every at, (name, short, lost) in items {
    page.text_at("items.{at}.name") == name
      and page.text_at("items.{at}.short_on") == date_of(short)
      and page.text_at("items.{at}.lost_on") == date_of(lost)
  }
}

pub fn has_open_loans(page: Reply, at: Int, out: Int, waiting: Int) -> Bool {
  page.int_at("items.{at}.loans_out") == out
    and page.int_at("items.{at}.returns_waiting") == waiting
}
