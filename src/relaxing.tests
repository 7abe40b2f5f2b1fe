import json
import keys
import tasks
import server/scenarios
import ./helpers {
  Wanted, add_scene, admin, charges, complain, day, held, order_line, past_dates, relax,
  server_keys, sign_up, start_run, uphold, with_server,
}
import ./staging { race_run }

with scenarios
with Keys, keys.KeyChecks = server_keys()

test "a relaxed line is finished at its own price, and its replacement is free" {
  with_server(() => {
    ann = sign_up("ann")
    line = order_line(ann, [1, 2, 3], past_dates())
    ordered = ann.get("/lines/{line}").json_at("terms")
    add_scene(day(-15), [1, 2])
    helpers.run()
    uphold(complain(ann, line, 1, [1]))
    _ = admin().put("/tariff", `{"tile_cents":500,"exclusive_day_cents":10}`)
    scene = helpers.scene_body("S2", day(-1), [1, 3]).replace(`"3,0","cloud":0`, `"3,0","cloud":30`)
    expect admin().post("/scenes", scene).status() == 201
    helpers.run()
    expect charges(ann) == [200] and ann.get("/lines/{line}").text_at("status") == "expired"

    later = json.object().put("last_day", day(4)).finish()
    expect relax(ann, line, later).text_at("status") == "open"
    gaps = admin().get("/gaps")
    expect gaps.json_at("items.0.missing") == `["1,0","3,0"]`
    expect gaps.int_at("items.0.value_cents") == 200 and gaps.int_at("items.0.cents_per_day") == 40
    helpers.run()
    expect held(line) == "2 1 -" and charges(ann) == [200, 0]
    expect ann.get("/notes/2").text_at("deliveries.0.kind") == "replacement"

    expect relax(ann, line, `{"max_cloud":30}`).text_at("terms.last_day") == day(4)
    helpers.run()
    expect held(line) == "2 1 2" and charges(ann) == [200, 0, 100]
    shown = admin().get("/lines/{line}")
    expect shown.text_at("status") == "complete" and shown.json_at("ordered_terms") == ordered
    expect ann.get("/orders/1").json_at("lines.0.ordered_terms") == ordered
  })
}

test "a spread that's wide enough lets a tile in with no retake" {
  with_server(() => {
    ann = sign_up("ann")
    line = order_line(ann, [1, 2], Wanted { ..past_dates(), max_spread_days: 2 })
    add_scene(day(-18), [1])
    helpers.run()
    add_scene(day(-12), [2])
    expect relax(ann, line, `{"max_spread_days":5}`).status() == 200
    helpers.run()
    expect held(line) == "1 -"

    expect relax(ann, line, `{"max_spread_days":6}`).status() == 200
    helpers.run()
    expect held(line) == "1 2" and charges(ann) == [100, 100]
    expect ann.get("/notes/2").int_at("deliveries.size") == 1
    expect relax(ann, line, `{"max_spread_days":5}`).text_at("code") == "not_looser"
    expect relax(ann, line, `{"max_spread_days":null}`).int_at("terms.max_spread_days") == 6
  })
}

test "a line only changes if its own customer asks for looser terms, and nothing else" {
  with_server(() => {
    ann = sign_up("ann")
    line = order_line(ann, [1], past_dates())
    before = ann.get("/lines/{line}")
    expect before.json_at("ordered_terms") == before.json_at("terms")
    for tighter in [
      `{"last_day":"2027-03-31","max_cloud":10}`,
      `{"max_spread_days":3650}`,
      `{"min_sharpness":51}`,
      `{"first_day":"2027-02-10"}`,
      `{"last_day":"2027-01-01"}`,
    ] {
      refused = relax(ann, line, tighter)
      expect refused.status() == 409 and refused.text_at("code") == "not_looser"
    }

    for invalid in [
      `{"exclusive_days":5}`,
      `{"max_cloud":101}`,
      `{"min_sharpness":-1}`,
      `{"max_spread_days":3651}`,
      `{"first_day":"0000-01-01"}`,
    ] {
      expect relax(ann, line, invalid).status() == 400
    }

    for other in [sign_up("bo"), sign_up("olga", "operator")] {
      expect relax(other, line, `{"max_cloud":30}`).status() == 404
    }

    for same in [`{}`, `{"max_cloud":20,"last_day":null}`] {
      reply = relax(ann, line, same)
      expect reply.status() == 200 and reply.body == before.body
    }
  })
}

test "a relaxed line keeps its place in a run, its exclusive days and its canceled tiles" {
  with_server(() => {
    (ann, terms) = (sign_up("ann"), Wanted { exclusive_days: 1 })
    canceled = order_line(ann, [1], past_dates())
    _ = ann.post("/lines/{canceled}/cancel", "")
    older = order_line(ann, [1], Wanted { ..past_dates(), exclusive_days: 1 })
    newer = order_line(sign_up("bo"), [1], terms)
    for line in [canceled, older] {
      expect relax(ann, line, `{"first_day":"0001-01-01","last_day":"9999-12-31"}`).status() == 200
    }

    add_scene(day(-1), [1])
    helpers.run()
    expect held(older) == "1" and held(newer) == "-" and charges(ann) == [110]
    expect ann.get("/lines/{canceled}").text_at("status") == "canceled"
  })
}

test "when a line is relaxed several ways at once, none of them is lost" {
  with_server(() => {
    ann = sign_up("ann")
    line = order_line(ann, [1])
    ordered = ann.get("/lines/{line}").json_at("terms")
    bodies = [`{"max_cloud":40}`, `{"min_sharpness":10}`, `{"max_cloud":30}`]
    statuses = tasks.map_index(3, i => relax(ann, line, bodies[i]).status())
    expect statuses is [200, 200, 200 | 409]

    shown = ann.get("/lines/{line}")
    expect shown.int_at("terms.max_cloud") == 40 and shown.int_at("terms.min_sharpness") == 10
    expect shown.json_at("ordered_terms") == ordered
  })
}

test "if a line is relaxed while it's planned, its replacement still comes first" {
  with_server(() => {
    ann = sign_up("ann")
    line = order_line(ann, [1, 2], Wanted { ..past_dates(), max_spread_days: 1 })
    add_scene(day(-18), [1])
    helpers.run()
    uphold(complain(ann, line, 1, [1]))
    add_scene(day(-12), [2])
    add_scene(day(-1), [1])
    run_id = race_run()
    was_filled_first = relax(ann, line, `{"last_day":"2027-03-31"}`).int_at("tiles.delivered") == 1
    helpers.await_run(run_id)
    expect held(line) == if was_filled_first { "- 2" } else { "3 -" }
    expect charges(ann) == [100, if was_filled_first { 100 } else { 0 }]
  })
}

test "a line that's owed nothing is filled even while it keeps being relaxed" {
  with_server(() => {
    ann = sign_up("ann")
    line = order_line(ann, [1], Wanted { max_spread_days: 0 })
    add_scene(day(-1), [1])
    run_id = start_run()
    for days in 1..=30 {
      expect relax(ann, line, json.object().put("max_spread_days", days).finish()).status() == 200
    }

    expect held(line) == "1" and charges(ann) == [100]
    helpers.await_run(run_id)
  })
}
