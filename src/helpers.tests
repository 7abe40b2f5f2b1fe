// Steps that the scenes share. They run the real server beside an empty database, on a simulated
// network and a clock that starts on 2027-03-01, just after 09:00 UTC.
import json { Json }
import keys { FakeKeys }
import sql
import time
import server/db { Schema }
import server/scenarios { Reply, TestClient, as_user, becomes_true, kill, start, wait }
import server/test_db
import ./database
import ./main as server

const admin_token: Str = "the admin's token for tests"

// The test database accepts any client, so its password is empty.
pub fn server_keys() -> FakeKeys {
  FakeKeys.with_keys([("DATABASE_URL", "".bytes), ("ADMIN_TOKEN", admin_token.bytes)])
}

pub fn with_new_server(scene: fn()) { test_db.run(server.main, database.Migrations.steps, scene) }

// Like `with_new_server`, once a tile costs 100 cents, and 10 more for each exclusive day.
pub fn with_server(scene: fn()) {
  with_new_server(() => {
    expect admin().put("/tariff", `{"tile_cents":100,"exclusive_day_cents":10}`).status() == 200
    scene()
  })
}

pub fn with_token(name: Str, token: Str) -> TestClient {
  as_user(name).with_header("authorization", "Bearer {token}")
}

pub fn admin() -> TestClient { with_token("admin", admin_token) }

pub fn sign_up(name: Str, role: Str = "customer") -> TestClient {
  body = json.object().put("name", name).put("role", role).finish()
  id = admin().post("/accounts", body).int_at("id")
  with_token(name, admin().post("/accounts/{id}/token", "").text_at("token"))
}

// Tests name tiles by their columns, in row 0.
pub fn tiles(columns: [Int]) -> List<Text> { columns.map(x => "{x},0") }

data Picture is Json { tile: Text, cloud: Int, sharpness: Int }

pub fn scene_body(
  name: Str,
  taken_on: Str,
  columns: [Int],
  cloud: Int = 0,
  sharpness: Int = 90,
) -> Text {
  pictures = tiles(columns).map(tile => Picture { tile, cloud, sharpness })
  json.object().put("name", name).put("taken_on", taken_on).put("pictures", pictures).finish()
}

pub data Wanted {
  first_day: Text = "2027-02-01",
  last_day: Text = "2027-03-31",
  max_cloud: Int = 20,
  min_sharpness: Int = 50,
  max_spread_days: Int? = none,
  exclusive_days: Int = 0,
}

data NewLine is Json { tiles: List<Text>, terms: Wanted }

pub fn order_body(
  reference: Str,
  columns: [Int],
  terms: Wanted = Wanted {},
  line_count: Size = 1,
) -> Text {
  lines = List.filled(line_count, NewLine { tiles: tiles(columns), terms })
  json.object().put("reference", reference).put("lines", lines).finish()
}

// Orders one line, and returns its id.
pub fn order_line(customer: TestClient, columns: [Int], terms: Wanted = Wanted {}) -> Int {
  reference = "order {customer.get("/orders").int_at("items.size")}"
  customer.post("/orders", order_body(reference, columns, terms)).int_at("lines.0.id")
}

pub fn relax(customer: TestClient, line: Int, body: Str) -> Reply {
  customer.post("/lines/{line}/relax", body)
}

pub fn close(customer: TestClient, line: Int) -> Reply { customer.post("/lines/{line}/close", "") }

// Returns the date that many days after the scene's first, or before it.
pub fn day(offset: Int) -> Text {
  first = time.parse("2027-03-01T00:00:00Z") else panic("that's a valid time")
  "{time.date(first + 24h * offset)}"
}

// From 20 days ago to 10 days ago.
pub fn past_dates() -> Wanted { Wanted { first_day: day(-20), last_day: day(-10) } }

// From 20 days ago to 10 days ahead.
pub fn current_dates() -> Wanted { Wanted { first_day: day(-20), last_day: day(10) } }

// Time passes quickest while the server is off.
pub fn pass_days(days: Int) {
  kill()
  wait(24h * days)
  start([])
}

// Registers a scene. Their ids count from 1.
pub fn add_scene(taken_on: Str, columns: [Int], cloud: Int = 0, sharpness: Int = 90) {
  name = "scene {admin().get("/scenes").int_at("items.size")}"
  expect admin().post("/scenes", scene_body(name, taken_on, columns, cloud, sharpness)).status()
    == 201
}

pub fn correct(scene: Int, taken_on: Str) -> Reply {
  admin().post("/scenes/{scene}/correct", json.object().put("taken_on", taken_on).finish())
}

// Corrects a scene to that `day`, and expects to succeed.
pub fn move_scene(scene: Int, offset: Int) { expect correct(scene, day(offset)).status() == 200 }

pub fn withdraw(scene: Int) -> Reply { admin().post("/scenes/{scene}/withdraw", "") }

// Returns its id, without waiting for it.
pub fn start_run() -> Int { admin().post("/runs", "").int_at("id") }

// Waits for the run to finish, and returns the lines that it lists.
pub fn failed_lines(run_id: Int, limit: Duration = 30m) -> List<Int> {
  path = "/runs/{run_id}"
  expect becomes_true(limit, () => admin().get(path).contains("finished_at"))
  json.decode<List<Int>>(admin().get(path).json_at("failed_lines"))
}

pub fn await_run(id: Int) { expect failed_lines(id).is_empty() }
pub fn run() { await_run(start_run()) }

// Returns the scene that the line holds for each tile, as in "1 - 2".
pub fn held(line: Int) -> Text {
  reply = json.parse(admin().get("/lines/{line}/tiles").body)
  reply.at("items")
    .items()
    .map(slot => slot.at("scene_id").as_int().map(id => "{id}") else "-")
    .join(" ")
}

// Returns one field of each item on a page.
pub fn listed(page: Reply, field: Str) -> List<Int> {
  List.filled_by(page.int_at("items.size"), i => page.int_at("items.{i}.{field}"))
}

// Returns what each of the customer's delivery notes cost.
pub fn charges(customer: TestClient) -> List<Int> { listed(customer.get("/notes"), "cents") }

// Describes the deliveries on a note, as in "first from 2".
pub fn deliveries(note_id: Int) -> List<Text> {
  json.parse(admin().get("/notes/{note_id}").body)
    .at("deliveries")
    .items()
    .map(sent => "{sent.at("kind").text()} from {sent.at("picture").at("scene_id").int()}")
}

// Returns what each credit note gave back.
pub fn refunds(client: TestClient, query: Str = "") -> List<Int> {
  listed(client.get("/credits{query}"), "cents")
}

pub fn bills(client: TestClient, first_day: Str, last_day: Str) -> Reply {
  client.get("/bills?first_day={first_day}&last_day={last_day}")
}

// Writes to the scene's database behind the server's back.
pub fn send_sql(statement: Sql) {
  with db.Pool = db.new_pool(), db.Db = test_db.of_scene() {
    _ = db.execute(db.unchecked(statement))
  }
}

pub fn complain(
  customer: TestClient,
  line: Int,
  scene: Int,
  columns: [Int],
  reason: Str = "Haze",
) -> Reply {
  body = json.object()
    .put("line_id", line)
    .put("scene_id", scene)
    .put("tiles", tiles(columns))
    .put("reason", reason)
    .finish()
  customer.post("/complaints", body)
}

pub type Verdict = uphold | dismiss

pub fn decide(complaint_id: Int, verdict: Verdict) {
  expect admin().post("/complaints/{complaint_id}/{verdict.name}", "").status() == 200
}

pub fn uphold(complaint: Reply) { decide(complaint.int_at("id"), :uphold) }
