import keys
import server/scenarios { Reply, TestClient, anonymous }
import server/two_worlds
import ./helpers { Wanted, add_scene, order_body, server_keys, sign_up, with_server }

with scenarios
with Keys, keys.KeyChecks = server_keys()

// The customer orders from scene 1, is sent what it has, and complains about the first tile. They
// also close a second line, and are credited for its tile, which is `spare`.
fn deal(
  customer: TestClient,
  reference: Str,
  columns: [Int],
  spare: Int,
  terms: Wanted = Wanted {},
) -> Reply {
  order = customer.with_header("idempotency-key", reference)
    .post("/orders", order_body(reference, columns, terms))
  closed = customer.post("/orders", order_body("{reference} too", [spare])).int_at("lines.0.id")
  helpers.run()
  helpers.uphold(helpers.complain(customer, closed, 1, [spare]))
  expect helpers.close(customer, closed).int_at("tiles.credited") == 1
  line = order.int_at("lines.0.id")
  expect helpers.complain(customer, line, 1, columns[..1], "Haze on {reference}").status() == 201
  order
}

// Returns Ann and Bo, once Bo has rows of his own in every table.
fn neighbors() -> (TestClient, TestClient) {
  (ann, bo) = (sign_up("ann"), sign_up("bo"))
  add_scene("2027-03-01", [1, 2, 3, 6, 7, 8, 9])
  _ = deal(bo, "field", [1, 2, 4], 6)
  (ann, bo)
}

const lookups: List<Text> = [
  "/bills?first_day=2027-03-01&last_day=2027-03-31",
  "/credits?line_id=4",
  "/credits?limit=1",
  "/notes?line_id=3",
  "/notes?run_id=2",
  "/notes?limit=1",
  "/orders?limit=1",
  "/complaints?status=pending&limit=1",
]

// Ids count up across all customers, so adding a row of his own would tell Bo that there are
// others.
test "a customer can't read whether another has ordered, been billed or complained" {
  set_time_limit(5m)
  two_worlds.run(
    with_server,
    worlds => {
      (ann, bo) = neighbors()
      _ = worlds.secretly(
        owner: ann,
        outsiders: [bo, anonymous()],
        () => deal(ann, "mine", [2, 1], 7),
      )
      worlds.also_get(lookups)
    },
    except: ["POST /orders", "POST /complaints"],
  )
}

test "nothing that a customer sends tells them what another ordered, paid or complained about" {
  set_time_limit(5m)
  two_worlds.run(with_server, worlds => {
    (ann, bo) = neighbors()
    order = worlds.secretly_either(
      owner: ann,
      outsiders: [bo, anonymous()],
      () => deal(ann, "mine", [2, 1, 5], 7, Wanted { max_spread_days: 1 }),
      () => deal(ann, "port", [3], 8, Wanted { max_cloud: 5 }),
    )

    // Bo guesses at her line, her complaint, her reference and her idempotency key.
    _ = helpers.complain(bo, order.int_at("lines.0.id"), 1, [2])
    _ = helpers.complain(bo, 1, 1, [2])
    _ = deal(bo, "mine", [2, 3, 5], 9)
    worlds.also_get(lookups)
  })
}
