import json
import keys
import tasks
import server/scenarios
import ./helpers { Wanted, admin, order_body, order_line, server_keys, sign_up, with_server }

with scenarios
with Keys, keys.KeyChecks = server_keys()

test "staff see every order, and a customer only their own" {
  with_server(() => {
    (ann, bo) = (sign_up("ann"), sign_up("bo"))
    placed = ann.post("/orders", order_body("farm", [1, 2, 3], line_count: 2))
    expect placed.status() == 201 and placed.int_at("lines.size") == 2
    expect placed.text_at("lines.1.status") == "open" and placed.int_at("lines.1.tiles.wanted") == 3
    for path in ["/orders/1", "/lines/2", "/lines/2/tiles"] {
      expect ann.get(path).status() == 200 and admin().get(path).body == ann.get(path).body
      expect bo.get(path).status() == 404
    }

    expect bo.get("/orders").int_at("items.size") == 0
  })
}

test "ordering needs a tariff, and a line keeps its price" {
  helpers.with_new_server(() => {
    ann = sign_up("ann")
    expect ann.post("/orders", order_body("early", [1])).status() == 409
    expect sign_up("olga", "operator")
        .put("/tariff", `{"tile_cents":1,"exclusive_day_cents":10}`)
        .status()
      == 403
    _ = admin().put("/tariff", `{"tile_cents":70,"exclusive_day_cents":10}`)
    line = order_line(ann, [1])
    _ = admin().put("/tariff", `{"tile_cents":90,"exclusive_day_cents":10}`)
    expect ann.get("/tariff").int_at("tile_cents") == 90
    expect ann.get("/lines/{line}").int_at("tile_cents") == 70
  })
}

test "an order that's sent twice at once is placed once" {
  with_server(() => {
    ann = sign_up("ann")
    statuses = tasks.map_index(2, _ => ann.post("/orders", order_body("farm", [1])).status())
    expect statuses.sorted() == [201, 409]
    expect sign_up("bo").post("/orders", order_body("farm", [1])).status() == 201
  })
}

test "an order that's repeated with its key gets the first reply, whatever fails" {
  set_time_limit(5m)
  with_server(() => {
    ann = sign_up("ann").with_header("idempotency-key", "farm")
    body = order_body("farm", [1])
    simulate(() => { _ = ann.post("/orders", body) })

    replies = tasks.map_index(2, _ => ann.post("/orders", body))
    expect replies.all(reply => reply.status() == 201 and reply.body == replies[0].body)
    expect ann.post("/orders", order_body("port", [1])).text_at("code") == "key_reused"
    expect ann.get("/orders").int_at("items.size") == 1
  })
}

test "a refused order doesn't use up its key" {
  helpers.with_new_server(() => {
    ann = sign_up("ann").with_header("idempotency-key", "k")
    stranger = helpers.with_token("stranger", "unknown").with_header("idempotency-key", "k")
    body = order_body("farm", [1], helpers.current_dates())
    expect stranger.post("/orders", body).status() == 401
    early = ann.post("/orders", body)
    expect early.status() == 409 and early.text_at("code") == "no_tariff"

    expect admin().put("/tariff", `{"tile_cents":100,"exclusive_day_cents":10}`).status() == 200
    (placed, repeated) = (ann.post("/orders", body), ann.post("/orders", body))
    expect placed.status() == 201 and repeated.status() == 201 and repeated.body == placed.body
    expect ann.get("/orders").int_at("items.size") == 1
  })
}

test "an order that can't be right is refused" {
  with_server(() => {
    ann = sign_up("ann")
    for body in [
      order_body("no lines", [1], line_count: 0),
      order_body("no tiles", []),
      order_body("repeated", [1, 2, 1]),
      order_body("backward", [1], Wanted { last_day: "2027-01-31" }),
      order_body("cloud", [1], Wanted { max_cloud: 101 }),
    ] {
      expect ann.post("/orders", body).status() == 400
    }

    expect ann.get("/orders").int_at("items.size") == 0
  })
}

test "a customer can order 1,000 lines a day" {
  set_time_limit(120s)
  with_server(() => {
    ann = sign_up("ann")
    for n in 0..50 {
      expect ann.post("/orders", order_body("{n}", [1], line_count: 20)).status() == 201
    }

    expect ann.post("/orders", order_body("more", [1])).status() == 429
    expect sign_up("bo").post("/orders", order_body("more", [1])).status() == 201
    helpers.pass_days(1)
    expect ann.post("/orders", order_body("more", [1])).status() == 201
  })
}

test "orders that are sent at once don't pass the daily quota" {
  set_time_limit(120s)
  with_server(() => {
    ann = sign_up("ann")
    _ = order_line(ann, [1])
    helpers.send_sql("""
      insert into line (customer_id, order_id, tile_cents, first_day, last_day, max_cloud, min_sharpness)
      select 2, 1, 100, '2027-02-01', '2027-03-31', 20, 50 from generate_series(2, 996)
      """)
    statuses = tasks.map_index(5, n => {
      ann.post("/orders", order_body("{n}", [1], line_count: 2)).status()
    })

    expect statuses.sorted() == [201, 201, 429, 429, 429]
  })
}

// Returns a customer who wants that many tiles. Line 1 has tiles 1 to 3, and line 2 has the rest,
// which no order could put on one line.
fn customer_who_wants(count: Int) -> scenarios.TestClient {
  bo = sign_up("bo")
  _ = order_line(bo, [1, 2, 3])
  _ = order_line(bo, [4])
  helpers.send_sql(
    "insert into slot (line_id, tile) select 2, x || ',1' from generate_series(5, {count}::int) x"
  )
  bo
}

test "an order past 250,000 wanted tiles uses no quota, and any other refusal comes first" {
  set_time_limit(5m)
  with_server(() => {
    bo = customer_who_wants(250_000 - 998)
    refused = bo.post("/orders", order_body("0", List.filled_by(999, x => x)))
    expect refused.status() == 409 and refused.text_at("code") == "too_many_wanted_tiles"
    expect refused.text_at("error")
      == "You may have at most 250000 wanted tiles, and have 249002. Canceling lines makes room."

    // These use up both the room and the day's quota.
    for n in 0..49 {
      expect bo.post("/orders", order_body("{n}", [1], line_count: 20)).status() == 201
    }

    expect bo.post("/orders", order_body("0", [1, 2], line_count: 18)).contains("reference_taken")
    expect bo.post("/orders", order_body("last", [1], line_count: 18)).status() == 201
    expect bo.post("/orders", order_body("more", [1])).status() == 429
    backward = order_body("more", [1], Wanted { last_day: "2027-01-31" })
    expect bo.post("/orders", backward).status() == 400
  })
}

test "a customer who is already past the limit can do all but order" {
  set_time_limit(5m)
  with_server(() => {
    bo = customer_who_wants(250_010)
    helpers.add_scene("2027-02-10", [1, 2])
    helpers.run()
    complaint = helpers.complain(bo, 1, 1, [1])
    expect complaint.status() == 201
    helpers.uphold(complaint)
    expect bo.post("/lines/1/cancel", "").int_at("tiles.canceled") == 1

    // One tile is reopened, one delivered and one canceled.
    refused = bo.post("/orders", order_body("more", [1]))
    expect refused.status() == 409 and refused.contains("have 250007.")

    helpers.add_scene("2027-02-11", [1])
    helpers.run()
    expect helpers.held(1) == "2 1 -"
  })
}

type Write = order | cancel | relax | register | set_tariff | run

fn write_as_someone_else(write: Write, bo: scenarios.TestClient, n: Int) {
  reply = match write {
    :order => bo.post("/orders", order_body("{n}", [9]))
    :cancel => bo.post("/lines/1/cancel", "")
    :relax => helpers.relax(bo, 1, json.object().put("max_cloud", 21 + n).finish())
    :register => admin().post("/scenes", helpers.scene_body("{n}", "2027-03-01", [8]))
    :set_tariff => admin().put("/tariff", `{"tile_cents":100,"exclusive_day_cents":10}`)
    :run => admin().post("/runs", "")
  }

  expect reply.status() is 200..=202
}

// A large order that's run again loses seconds, and may lose every time. It also leaves a hole in
// the ids, since a rollback doesn't undo a sequence's count, so a small one will do here.
test "an order is never run again because of what someone else writes" (writes: [Write; 4]) {
  set_time_limit(5m)
  with_server(() => {
    (ann, bo) = (sign_up("ann"), sign_up("bo"))
    _ = order_line(bo, [8, 9])
    _ = tasks.all(
      () => expect ann.post("/orders", order_body("farm", [1, 2], line_count: 20)).status() == 201,
      () => for n, write in writes { write_as_someone_else(write, bo, n) },
    )

    count = 2 + writes.count(write => write == :order)
    expect helpers.listed(admin().get("/orders"), "id") == List.filled_by(count, i => i + 1)
  })
}
