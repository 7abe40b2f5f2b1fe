import keys
import server/scenarios { Reply, TestClient, anonymous }
import server/two_worlds
import ./helpers { Wanted, add_scene, admin, order_body, server_keys, sign_up, with_server }

with scenarios
with Keys, keys.KeyChecks = server_keys()

// The customer orders from scene 1, is sent what it has, and complains about the first tile.
fn deal(customer: TestClient, reference: Str, columns: [Int], terms: Wanted = Wanted {}) -> Reply {
  order = customer.with_header("idempotency-key", reference)
    .post("/orders", order_body(reference, columns, terms))
  helpers.run()
  line = order.int_at("lines.0.id")
  expect helpers.complain(customer, line, 1, columns[..1], "Haze on {reference}").status() == 201
  order
}

// Returns Ann and Bo, once Bo has rows of his own in every table.
fn neighbors() -> (TestClient, TestClient) {
  (ann, bo) = (sign_up("ann"), sign_up("bo"))
  add_scene("2027-03-01", [1, 2, 3])
  _ = deal(bo, "field", [1, 2, 4])
  (ann, bo)
}

const lookups: List<Text> = [
  "/bills?first_day=2027-03-01&last_day=2027-03-31",
  "/notes?line_id=2",
  "/notes?run_id=2",
  "/notes?limit=1",
  "/orders?limit=1",
  "/complaints?status=pending&limit=1",
]

// Ids count up across all customers, so adding a row of his own would tell Bo that there are
// others.
test "a customer can't read whether another has ordered, been billed or complained" {
  set_time_limit(5m)
  two_worlds.run(
    with_server,
    worlds => {
      (ann, bo) = neighbors()
      _ = worlds.secretly(owner: ann, outsiders: [bo, anonymous()], () => deal(ann, "mine", [2, 1]))
      worlds.also_get(lookups)
    },
    except: ["POST /orders", "POST /complaints"],
  )
}

test "nothing that a customer sends tells them what another ordered, paid or complained about" {
  set_time_limit(5m)
  two_worlds.run(with_server, worlds => {
    (ann, bo) = neighbors()
    order = worlds.secretly_either(
      owner: ann,
      outsiders: [bo, anonymous()],
      () => deal(ann, "mine", [2, 1, 5], Wanted { max_spread_days: 1 }),
      () => deal(ann, "port", [3], Wanted { max_cloud: 5 }),
    )

    // Bo guesses at her line, her complaint, her reference and her idempotency key.
    _ = helpers.complain(bo, order.int_at("lines.0.id"), 1, [2])
    _ = helpers.complain(bo, 1, 1, [2])
    _ = deal(bo, "mine", [2, 3, 5])
    worlds.also_get(lookups)
  })
}
