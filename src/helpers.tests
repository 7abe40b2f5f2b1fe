// Steps that the scenes share. They run the real server beside an empty database, on a simulated
// network and a clock that starts on 2027-03-01, just after 09:00 UTC.
import json { Json }
import keys { FakeKeys }
import server/db { Schema }
import server/scenarios { TestClient, as_user }
import server/test_db
import ./database
import ./main as server

const admin_token: Str = "the admin's token for tests"

// The test database accepts any client, so its password is empty.
pub fn server_keys() -> FakeKeys {
  FakeKeys.with_keys([("DATABASE_URL", "".bytes), ("ADMIN_TOKEN", admin_token.bytes)])
}

pub fn with_server(scene: fn()) { test_db.run(server.main, database.Migrations.steps, scene) }

fn with_token(name: Str, token: Str) -> TestClient {
  as_user(name).with_header("authorization", "Bearer {token}")
}

pub fn admin() -> TestClient { with_token("admin", admin_token) }

pub fn sign_up(name: Str, role: Str = "customer") -> TestClient {
  body = json.object().put("name", name).put("role", role).finish()
  id = admin().post("/accounts", body).int_at("id")
  with_token(name, admin().post("/accounts/{id}/token", "").text_at("token"))
}

// Tests name tiles by their columns, in row 0.
pub fn tiles(columns: [Int]) -> List<Text> { columns.map(x => "{x},0") }

data Picture is Json { tile: Text, cloud: Int, sharpness: Int }

pub fn scene_body(
  name: Str,
  taken_on: Str,
  columns: [Int],
  cloud: Int = 0,
  sharpness: Int = 90,
) -> Text {
  pictures = tiles(columns).map(tile => Picture { tile, cloud, sharpness })
  json.object().put("name", name).put("taken_on", taken_on).put("pictures", pictures).finish()
}
