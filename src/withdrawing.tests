import json
import keys
import server/scenarios { TestClient }
import server/test_db
import ./helpers {
  Wanted, add_scene, admin, bills, charges, complain, correct, current_dates, day, deliveries, held,
  listed, order_line, server_keys, sign_up, uphold, with_server, withdraw,
}
import ./staging { race_run, run_during }

with scenarios
with Keys, keys.KeyChecks = server_keys()

fn withdrawn_flags(scene: Int) -> List<Bool> {
  json.parse(admin().get("/scenes/{scene}/pictures").body)
    .at("items")
    .items()
    .map(picture => picture.at("is_withdrawn").bool())
}

test "a scene whose correction is refused can be taken off sale" {
  with_server(() => {
    (operator, ann, bo) = (sign_up("olga", "operator"), sign_up("ann"), sign_up("bo"))
    terms = current_dates()
    add_scene(day(-15), [1, 2], 5, 80)
    line = order_line(ann, [1], terms)
    helpers.run()
    expect helpers.close(ann, line).status() == 200
    refusal = correct(1, day(-45))
    expect refusal.status() == 409 and refusal.text_at("code") == "outside_terms"
    expect refusal.text_at("error").contains("POST /scenes/1/withdraw")

    note = ann.get("/notes/1").body
    expect ann.post("/scenes/1/withdraw", "").status() == 403
    expect withdrawn_flags(1) == [false, false]
    for _ in 0..2 {
      reply = operator.post("/scenes/1/withdraw", "")
      expect reply.status() == 200 and reply.body == operator.get("/scenes").json_at("items.0")
    }

    expect withdraw(99).status() == 404 and withdrawn_flags(1) == [true, true]

    _ = order_line(bo, [1, 2], terms)
    helpers.run()
    expect charges(bo).is_empty()
    expect ann.get("/lines/{line}/tiles").text_at("items.0.state") == "delivered"
    expect held(line) == "1" and ann.get("/notes/1").body == note
    expect listed(bills(ann, day(0), day(0)), "due_cents") == [100]

    uphold(complain(ann, line, 1, [1]))
    expect listed(bills(ann, day(0), day(0)), "due_cents") == [0]
    expect correct(1, day(-45)).status() == 200 and withdrawn_flags(1) == [true, true]
  })
}

test "a line keeps a withdrawn picture, and its date, until it's retaken" {
  with_server(() => {
    ann = sign_up("ann")
    line = order_line(ann, [1, 2], Wanted { ..current_dates(), max_spread_days: 2 })
    add_scene(day(-15), [1], 5, 80)
    helpers.run()
    expect withdraw(1).status() == 200
    add_scene(day(-12), [2], 5, 80)
    helpers.run()
    expect held(line) == "1 -" and charges(ann) == [100]

    gaps = admin().get("/gaps")
    expect gaps.json_at("items.0.missing") == `["2,0"]`
      and gaps.json_at("items.0.retake") == `["1,0"]`
    expect gaps.text_at("items.0.deadline") == day(10)

    add_scene(day(-11), [1], 5, 80)
    helpers.run()
    expect deliveries(2) == ["retake from 3", "first from 2"] and charges(ann) == [100, 100]
  })
}

test "if a scene is withdrawn before a plan is saved, the same run sends another" {
  with_server(() => {
    ann = sign_up("ann")
    line = order_line(ann, [1])
    add_scene(day(-15), [1])
    add_scene(day(-16), [1])
    expect run_during(() => expect withdraw(1).status() == 200).is_empty()
    expect held(line) == "2" and charges(ann) == [100]
  })
}

test "once a scene is withdrawn, a run that's under way sends nothing more from it" {
  set_time_limit(5m)
  with_server(() => {
    ann = sign_up("ann")
    lines = [order_line(ann, [1]), order_line(ann, [2])]
    add_scene(day(-15), [1, 2])
    add_scene(day(-16), [1, 2])
    run_id = race_run()
    expect withdraw(1).status() == 200
    earlier = test_db.rows("select id from note").size
    helpers.await_run(run_id)
    for i, line in lines { expect held(line) == "2" or i < earlier }
    expect charges(ann) == [100, 100]
  })
}
