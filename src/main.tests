import server/access_test { Customer }
import server/request_search
import server/scenarios
import ./helpers { Wanted, admin, server_keys, sign_up, with_server }

with scenarios
with Keys, keys.KeyChecks = server_keys()

// The customer gets tiles of their own, with deliveries, a gap, a credit note and a complaint in
// each state.
fn set_up_customer(name: Str) -> Customer {
  (customer, operator) = (sign_up(name), sign_up("operator", "operator"))
  x = 10 * operator.get("/scenes").int_at("items.size")
  covered = [x, x + 1, x + 2, x + 3]
  scene =
    operator.post("/scenes", helpers.scene_body("scene {x}", "2027-03-01", covered)).int_at("id")
  body = helpers.order_body(
    "{name}'s farm",
    covered + [x + 4],
    Wanted { max_spread_days: 2, exclusive_days: 1 },
    3,
  )
  line = customer.post("/orders", body).int_at("lines.0.id")
  helpers.run()
  _ = operator.post("/scenes/{scene}/correct", `{"taken_on":"2027-02-28"}`)

  // Upholding one withdraws the whole scene. Otherwise the next customer's run would fill the
  // orders that the test adds for this one, and the new notes would look like a leak.
  for verdict in ["dismiss", "uphold"] {
    id = helpers.complain(customer, line + 1, scene, covered, "{name} saw haze").int_at("id")
    expect operator.post("/complaints/{id}/{verdict}", "").status() == 200
  }

  _ = operator.post("/scenes/{scene}/withdraw", "")
  _ = helpers.close(customer, line + 2)
  helpers.uphold(helpers.complain(customer, line + 2, scene, [x], "{name} saw fog"))
  _ = helpers.complain(customer, line, scene, [x + 2], "{name} saw smoke")
  _ = helpers.bills(customer, "2027-03-01", "2027-03-31")
  Customer {
    people: [customer],
    staff: [admin(), operator],
    staff_only: [
      "POST /accounts", "PUT /tariff", "/scenes/*", "/runs/*", "/gaps", "/complaints/:id/*",
    ],
  }
}

// The test below copies the set-up's requests, and has to tell a line's id from any other number.
fn with_distinct_line_ids(scene: fn()) {
  with_server(() => {
    helpers.send_sql("alter sequence line_id_seq restart with 7001")
    scene()
  })
}

// This finds each route by itself, including any that are added later.
test "each route keeps customers apart" {
  set_time_limit(15m)

  // The admin would end the customers' own tokens by this route, so accounts.tests covers it.
  access_test.run(with_distinct_line_ids, set_up_customer, [:untested("POST /accounts/:id/token")])
}

test "no request breaks a rule or gets a 500" (seed: request_search.Seed) {
  set_time_limit(5m)
  request_search.run(with_server, seed, set_up_customer)
}
