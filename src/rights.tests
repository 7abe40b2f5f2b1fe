import keys
import tasks
import server/scenarios
import ./helpers {
  Wanted, add_scene, await_run, charges, held, order_line, server_keys, sign_up, start_run,
  with_server,
}
import ./staging { race_run }

with scenarios
with Keys, keys.KeyChecks = server_keys()

test "an exclusive period ends at its last moment" {
  end = Moment.epoch() + 24h
  sales = [Sale { scene_id: 7, customer_id: 1, exclusive_until: end }]
  expect barred_scenes(sales, 2, false, end - 1us).has(7)
  expect not barred_scenes(sales, 2, false, end).has(7)
}

test "nobody else gets any of an exclusive scene until its period ends" {
  with_server(() => {
    (ann, bo) = (sign_up("ann"), sign_up("bo"))
    others = order_line(bo, [1, 2])
    exclusive = order_line(ann, [1], Wanted { exclusive_days: 3 })
    own = order_line(ann, [2])
    add_scene("2027-03-01", [1, 2])
    helpers.run()
    expect held(exclusive) == "1" and held(own) == "1" and charges(ann) == [130, 100]
    expect ann.get("/notes/1").text_at("note.exclusive_until").starts_with("2027-03-04T09:00")

    for _ in 0..3 {
      expect held(others) == "- -"
      helpers.pass_days(1)
      helpers.run()
    }

    expect held(others) == "1 1"
  })
}

test "a scene that someone else has had isn't sold exclusively" {
  with_server(() => {
    _ = order_line(sign_up("bo"), [3])
    add_scene("2027-03-01", [1, 2, 3])
    helpers.run()
    line = order_line(sign_up("ann"), [1, 2], Wanted { exclusive_days: 3 })
    add_scene("2027-03-01", [1])
    helpers.run()
    expect held(line) == "2 -"
  })
}

test "when customers race for a scene, only one gets it" {
  with_server(() => {
    customers = [sign_up("ann"), sign_up("bo"), sign_up("cy")]
    add_scene("2027-03-01", [0, 1, 2])
    ordered = tasks.map_index(3, i => {
      line = order_line(customers[i], [i], Wanted { exclusive_days: 1 })
      await_run(start_run())
      line
    })

    expect ordered.map(line => held(line)).sorted() == ["-", "-", "1"]
  })
}

test "a scene that's registered during a run goes to an exclusive line first" {
  with_server(() => {
    (ann, bo) = (sign_up("ann"), sign_up("bo"))
    exclusive = order_line(ann, [2], Wanted { exclusive_days: 3 })
    _ = order_line(bo, [1])
    ordinary = order_line(bo, [1, 2])
    add_scene("2027-03-01", [1])
    run_id = race_run()
    add_scene("2027-03-01", [2])
    await_run(run_id)
    helpers.run()
    expect held(exclusive) == "2" and held(ordinary) == "1 -"
  })
}

// slow/barred_ordinary.py has this at full size, up to the end of the period.
test "lines that were barred from every scene are filled once the period ends" {
  with_server(() => {
    (ann, bo) = (sign_up("ann"), sign_up("bo"))
    for n in 0..3 { add_scene(helpers.day(-n), [1, 2, 100 + n]) }
    _ = order_line(bo, [100, 101, 102], Wanted { exclusive_days: 1 })
    helpers.run()
    expect ann.post("/orders", helpers.order_body("farm", [1, 2], line_count: 20)).status() == 201
    helpers.run()
    expect charges(ann).is_empty()

    helpers.pass_days(1)
    helpers.run()
    for line in 2..22 { expect held(line) == "1 1" }
  })
}
