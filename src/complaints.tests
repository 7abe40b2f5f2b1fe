import keys
import tasks
import server/scenarios
import ./helpers {
  Wanted, add_scene, admin, charges, day, deliveries, held, order_line, past_dates, server_keys,
  sign_up, with_server,
}
import ./staging { race_run }

with scenarios
with Keys, keys.KeyChecks = server_keys()

// Returns a customer whose line 1 has tiles 1 and 2 from scene 1, and still wants tile 3.
fn served_customer(terms: Wanted = Wanted {}) -> scenarios.TestClient {
  ann = sign_up("ann")
  _ = order_line(ann, [1, 2, 3], terms)
  add_scene("2027-02-10", [1, 2])
  helpers.run()
  ann
}

test "an upheld complaint reopens its tiles, and each replacement is free" {
  with_server(() => {
    ann = served_customer()
    for scene in 1..=2 {
      id = helpers.complain(ann, 1, scene, [2]).int_at("id")
      expect ann.post("/complaints/{id}/uphold", "").status() == 403
      expect admin().post("/complaints/{id}/uphold", "").text_at("status") == "upheld"
      helpers.run()
      expect held(1) == "1 - -" and ann.get("/lines/1").int_at("tiles.reopened") == 1

      add_scene("2027-02-20", [1, 2])
      helpers.run()
      expect held(1) == "1 {scene + 1} -"
    }

    expect charges(ann) == [200, 0, 0]
    expect ann.get("/notes/3").text_at("deliveries.0.kind") == "replacement"
  })
}

test "nobody gets a picture once a complaint about it is upheld" {
  with_server(() => {
    helpers.uphold(helpers.complain(served_customer(), 1, 1, [2]))
    line = order_line(sign_up("bo"), [1, 2])
    helpers.run()
    expect held(line) == "1 -"
  })
}

test "a dismissed complaint changes nothing, and can be made again" {
  with_server(() => {
    ann = served_customer()
    _ = helpers.complain(ann, 1, 1, [1, 2])
    expect helpers.complain(ann, 1, 1, [2]).contains("already_pending")
    expect admin().post("/complaints/1/dismiss", "").text_at("status") == "dismissed"
    expect held(1) == "1 1 -" and helpers.complain(ann, 1, 1, [2]).status() == 201
    expect admin().get("/complaints?status=pending").int_at("items.size") == 1
  })
}

test "a customer can only complain about pictures that they hold" {
  with_server(() => {
    ann = served_customer()
    expect helpers.complain(ann, 1, 1, [2, 3]).contains("not_held")
    expect helpers.complain(ann, 1, 2, [2]).contains("not_held")
    expect helpers.complain(ann, 1, 1, [2, 2]).status() == 400
    expect helpers.complain(sign_up("bo"), 1, 1, [2]).status() == 404
  })
}

test "when two operators decide at once, only one decision counts" {
  with_server(() => {
    _ = helpers.complain(served_customer(), 1, 1, [2])
    verdicts = ["uphold", "dismiss"]
    statuses = tasks.map_index(2, i => admin().post("/complaints/1/{verdicts[i]}", "").status())
    expect statuses.sorted() == [200, 409]
    expect held(1) == if statuses[0] == 200 { "1 - -" } else { "1 1 -" }
  })
}

test "a replacement keeps to the spread, and a late decision leaves a retake alone" {
  with_server(() => {
    ann = served_customer(Wanted { max_spread_days: 1 })
    for column in [1, 2] { _ = helpers.complain(ann, 1, 1, [column]) }
    helpers.decide(1, :uphold)
    add_scene("2027-02-20", [1])
    helpers.run()
    expect held(1) == "- 1 -"

    add_scene("2027-02-21", [2])
    helpers.run()
    helpers.decide(2, :uphold)
    expect held(1) == "2 3 -" and charges(ann) == [200, 0]
  })
}

test "an expired line isn't a gap, but gets a replacement from within its dates" {
  with_server(() => {
    ann = sign_up("ann")
    line = order_line(ann, [1], past_dates())
    add_scene(day(-15), [1], 5, 80)
    helpers.run()
    helpers.uphold(helpers.complain(ann, line, 1, [1]))
    expect ann.get("/lines/{line}").text_at("status") == "expired"
    expect admin().get("/gaps").int_at("items.size") == 0

    for offset in [-10, -9] { add_scene(day(offset), [1], 5, 80) }
    helpers.run()
    expect deliveries(2) == ["replacement from 2"] and charges(ann) == [100, 0]
    expect ann.get("/lines/{line}").text_at("status") == "complete"
  })
}

const ten_days_ago: Str = "2027-02-19"
const yesterday: Str = "2027-02-28"

// Returns a customer whose line 1 has a spread of one day. It has been sent scene 1, which was
// taken ten days ago, and complaint 1 is about its tile 1.
fn complaining_customer(ordered: [Int], sent: [Int]) -> scenarios.TestClient {
  ann = sign_up("ann")
  terms = Wanted { first_day: "2027-02-09", last_day: "2027-03-11", max_spread_days: 1 }
  _ = order_line(ann, ordered, terms)
  add_scene(ten_days_ago, sent)
  helpers.run()
  expect helpers.complain(ann, 1, 1, [1]).status() == 201
  ann
}

test "a replacement comes before the same amount of new ground" {
  with_server(() => {
    ann = complaining_customer([1, 2], sent: [1])
    helpers.decide(1, :uphold)
    add_scene(ten_days_ago, [1])
    add_scene(yesterday, [2])
    helpers.run()
    expect held(1) == "2 -" and charges(ann) == [100, 0]
    expect ann.get("/notes/2").text_at("deliveries.0.kind") == "replacement"
    expect ann.get("/lines/1/tiles").text_at("items.1.state") == "wanted"
  })
}

test "dates that cover more come before a replacement" {
  with_server(() => {
    ann = complaining_customer([1, 2, 3], sent: [1])
    helpers.decide(1, :uphold)
    add_scene(ten_days_ago, [1])
    add_scene(yesterday, [2, 3])
    helpers.run()
    expect held(1) == "- 3 3" and charges(ann) == [100, 200]
    expect ann.get("/lines/1/tiles").text_at("items.0.state") == "reopened"
  })
}

test "a replacement comes before new ground even if it needs a retake" {
  with_server(() => {
    ann = complaining_customer([1, 2, 3], sent: [1, 2])
    helpers.decide(1, :uphold)
    add_scene(ten_days_ago, [3])
    add_scene(yesterday, [1, 2])
    for _ in 0..2 {
      helpers.run()
      expect held(1) == "3 3 -" and charges(ann) == [200, 0]
    }

    note = ann.get("/notes/2")
    expect note.text_at("deliveries.0.kind") == "replacement"
    expect note.text_at("deliveries.1.kind") == "retake"
    expect ann.get("/lines/1/tiles").text_at("items.2.state") == "wanted"
  })
}

test "when a decision races a run, nobody is sent the picture after it's upheld" {
  with_server(() => {
    ann = served_customer()
    _ = helpers.complain(ann, 1, 1, [2])
    bo = sign_up("bo")
    line = order_line(bo, [2])
    run_id = race_run()
    helpers.decide(1, :uphold)
    when_upheld = held(line)
    helpers.await_run(run_id)
    expect held(line) == when_upheld and held(1) == "1 - -"
    expect charges(bo).sum() == if when_upheld == "1" { 100 } else { 0 }
  })
}

test "if a picture is withdrawn while a line is planned, the same run sends another" {
  with_server(() => {
    _ = helpers.complain(served_customer(), 1, 1, [2])
    add_scene("2027-02-10", [2])
    line = order_line(sign_up("bo"), [1, 2])
    run_id = race_run()
    helpers.decide(1, :uphold)
    when_upheld = held(line)
    helpers.await_run(run_id)
    expect held(line) == if when_upheld == "1 1" { "1 1" } else { "1 2" }
  })
}

test "if a tile is reopened while its line is planned, its replacement still comes first" {
  with_server(() => {
    ann = complaining_customer([1, 2], sent: [1])
    add_scene(ten_days_ago, [2])
    add_scene(yesterday, [1])
    run_id = race_run()
    helpers.decide(1, :uphold)
    was_filled_first = held(1) == "- 2"
    helpers.await_run(run_id)
    expect held(1) == if was_filled_first { "- 2" } else { "3 -" }
    expect charges(ann) == [100, if was_filled_first { 100 } else { 0 }]
  })
}
