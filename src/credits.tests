import keys
import tasks
import server/scenarios { TestClient }
import ./helpers {
  Wanted, add_scene, admin, bills, charges, close, complain, current_dates, day, held, order_line,
  past_dates, refunds, server_keys, sign_up, uphold, with_server,
}
import ./staging { race_run }

with scenarios
with Keys, keys.KeyChecks = server_keys()

// Returns the notes, cents, credit cents and due cents of one day's first bill.
fn totals(client: TestClient, on: Str) -> List<Int> {
  page = bills(client, on, on)
  ["notes", "cents", "credit_cents", "due_cents"].map(name => page.int_at("items.0.{name}"))
}

test "a closed line is credited for the tiles that it has lost, and for those that it loses later" {
  with_server(() => {
    (ann, bo, operator) = (sign_up("ann"), sign_up("bo"), sign_up("olga", "operator"))
    line = order_line(ann, [1, 2, 3, 4], current_dates())
    add_scene(day(-15), [1, 2, 3])
    helpers.run()
    uphold(complain(ann, line, 1, [2, 1]))
    pending = complain(ann, line, 1, [3])
    _ = admin().put("/tariff", `{"tile_cents":500,"exclusive_day_cents":10}`)
    for other in [bo, operator] { expect close(other, line).status() == 404 }
    expect refunds(ann).is_empty()

    closed = close(ann, line)
    expect closed.status() == 200 and closed.text_at("status") == "closed"
    expect closed.json_at("tiles")
      == `{"wanted":0,"delivered":1,"reopened":0,"canceled":1,"credited":2}`
    expect admin().get("/gaps").int_at("items.size") == 0
    expect ann.get("/credits").json_at("items.0.tiles") == `["1,0","2,0"]`
    add_scene(day(-1), [1, 2, 3, 4])
    helpers.run()
    for again in [close(ann, line), ann.post("/lines/{line}/cancel", "")] {
      expect again.status() == 200 and again.body == closed.body
    }

    expect charges(ann) == [300] and refunds(ann) == [200]
    expect totals(ann, day(0)) == [1, 300, 200, 100]
    for body in [`{}`, `{"max_cloud":30}`, `{"max_cloud":10}`] {
      refused = helpers.relax(ann, line, body)
      expect refused.status() == 409 and refused.text_at("code") == "line_closed"
    }

    uphold(pending)
    expect ann.get("/lines/{line}/tiles").text_at("items.2.state") == "credited"
    expect ann.get("/credits").json_at("items.1.tiles") == `["3,0"]`
    helpers.run()
    expect charges(ann) == [300] and refunds(ann) == [200, 100]
    expect totals(ann, day(0)) == [1, 300, 300, 0]
    for query in ["", "?line_id={line}"] {
      expect refunds(operator, query) == [200, 100] and refunds(bo, query).is_empty()
    }

    expect refunds(ann, "?line_id={line + 1}").is_empty()
    expect refunds(ann, "?after={ann.get("/credits?limit=1").text_at("next")}") == [100]
  })
}

test "a closed line isn't credited for a tile that was retaken before the decision" {
  with_server(() => {
    ann = sign_up("ann")
    line = order_line(ann, [1, 2], Wanted { ..past_dates(), max_spread_days: 1 })
    add_scene(day(-18), [1])
    helpers.run()
    pending = complain(ann, line, 1, [1])
    add_scene(day(-12), [1, 2])
    helpers.run()
    _ = close(ann, line)
    uphold(pending)
    expect ann.get("/lines/{line}").text_at("status") == "closed" and held(line) == "2 2"
    expect refunds(ann).is_empty() and totals(ann, day(0)) == [2, 200, 0, 200]
  })
}

test "a credit changes no earlier day's bill, and ends no exclusive period" {
  with_server(() => {
    ann = sign_up("ann")
    line = order_line(ann, [1], Wanted { ..past_dates(), exclusive_days: 30 })
    ordinary = order_line(sign_up("bo"), [2], past_dates())
    exclusive = order_line(sign_up("cy"), [2], Wanted { ..past_dates(), exclusive_days: 1 })
    add_scene(day(-15), [1, 2])
    helpers.run()
    helpers.pass_days(1)
    uphold(complain(ann, line, 1, [1]))
    _ = close(ann, line)
    expect charges(ann) == [400] and refunds(ann) == [400]
    for client in [ann, admin()] {
      expect totals(client, day(0)) == [1, 400, 0, 400]
        and totals(client, day(1)) == [0, 0, 400, -400]
    }

    helpers.pass_days(28)
    helpers.run()
    expect held(ordinary) == "-"

    // Ann has had the scene, so it can never be sold exclusively.
    helpers.pass_days(1)
    helpers.run()
    expect held(ordinary) == "1" and held(exclusive) == "-"
  })
}

test "a canceled line is credited once it's closed, even at a price of nothing" {
  with_server(() => {
    ann = sign_up("ann")
    _ = admin().put("/tariff", `{"tile_cents":0,"exclusive_day_cents":0}`)
    line = order_line(ann, [1, 2, 3])
    add_scene(day(-1), [1, 2])
    helpers.run()
    _ = ann.post("/lines/{line}/cancel", "")
    uphold(complain(ann, line, 1, [1]))
    expect refunds(ann).is_empty()

    _ = close(ann, line)
    uphold(complain(ann, line, 1, [2]))
    expect refunds(ann) == [0, 0]
  })
}

test "when closes race a run, each tile is either replaced or credited once" {
  with_server(() => {
    ann = sign_up("ann")
    line = order_line(ann, [1, 2, 3], Wanted { max_spread_days: 1 })
    add_scene(day(-15), [1, 2])
    helpers.run()
    uphold(complain(ann, line, 1, [1]))
    add_scene(day(-1), [1, 2, 3])
    run_id = race_run()
    credited = tasks.map_index(3, _ => close(ann, line).int_at("tiles.credited"))
    helpers.await_run(run_id)
    if credited == [0, 0, 0] {
      expect held(line) == "2 2 2" and charges(ann) == [200, 100] and refunds(ann).is_empty()
    } else {
      expect credited == [1, 1, 1]
      expect held(line) == "- 1 -" and charges(ann) == [200] and refunds(ann) == [100]
    }
  })
}

test "when a close races a decision, the tile is credited once" {
  // A request takes about 20 ms or more, so at each of these delays the two overlap.
  (delay, late) = (2ms * each(0..=5), each(0, 1))
  with_server(() => {
    ann = sign_up("ann")
    line = order_line(ann, [1])
    add_scene(day(-1), [1])
    helpers.run()
    pending = complain(ann, line, 1, [1])
    _ = tasks.map_index(2, i => {
      if i == late { scenarios.wait(delay) }
      if i == 0 { uphold(pending) } else { expect close(ann, line).status() == 200 }
    })

    expect refunds(ann) == [100] and ann.get("/lines/{line}").int_at("tiles.credited") == 1
  })
}

test "a line is closed and credited together, and only once, whatever fails" {
  set_time_limit(5m)
  with_server(() => {
    ann = sign_up("ann")
    line = order_line(ann, [1, 2])
    add_scene(day(-1), [1])
    helpers.run()
    uphold(complain(ann, line, 1, [1]))
    simulate(() => { _ = close(ann, line) })
    scenarios.wait(1s)  // A close whose connection was lost may still be running.
    is_closed = ann.get("/lines/{line}").text_at("status") == "closed"
    expect refunds(ann).sum() == if is_closed { 100 } else { 0 }
    expect close(ann, line).status() == 200 and refunds(ann) == [100]
  })
}
