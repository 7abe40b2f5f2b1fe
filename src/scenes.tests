import keys
import tasks
import server/scenarios
import ./helpers { admin, scene_body, server_keys, sign_up, start_run, with_server }
import ./staging { hold_lock }

with scenarios
with Keys, keys.KeyChecks = server_keys()

test "an operator registers a scene once, and customers can't see it" {
  with_server(() => {
    (operator, ann) = (sign_up("olga", "operator"), sign_up("ann"))
    body = scene_body("S1", "2027-03-01", [1, 2], cloud: 15)
    expect ann.post("/scenes", body).status() == 403
    id = operator.post("/scenes", body).int_at("id")
    expect operator.post("/scenes", body).status() == 409
    expect operator.get("/scenes").int_at("items.size") == 1

    pictures = operator.get("/scenes/{id}/pictures")
    expect pictures.text_at("items.1.tile") == "2,0" and pictures.int_at("items.1.cloud") == 15
    expect ann.get("/scenes/{id}/pictures").status() == 403
    expect operator.get("/scenes/99/pictures").status() == 404
  })
}

test "a scene that can't be right is refused" {
  with_server(() => {
    for body in [
      scene_body("future", "2027-03-02", [1]),
      scene_body("year zero", "0000-01-01", [1]),
      scene_body("empty", "2027-03-01", []),
      scene_body("repeated", "2027-03-01", [1, 2]).replace("2,0", "01,0"),
      scene_body("off the grid", "2027-03-01", [-1]),
      scene_body("cloud", "2027-03-01", [1], cloud: 101),
      scene_body("sharpness", "2027-03-01", [1], sharpness: -1),
    ] {
      expect admin().post("/scenes", body).status() == 400
    }

    expect admin().get("/scenes").int_at("items.size") == 0
  })
}

test "a run waits for a correction, for longer than a line's tries would last" {
  with_server(() => {
    line = helpers.order_line(sign_up("ann"), [1])
    helpers.add_scene("2027-03-01", [1])
    _ = tasks.all(
      // This stands in for a correction of a scene that very many lines hold.
      () => hold_lock(30s, :scene_change),
      () => {
        scenarios.wait(1s)
        run_id = start_run()
        scenarios.wait(28s)
        expect helpers.held(line) == "-"
        helpers.await_run(run_id)
      },
    )

    expect helpers.held(line) == "1"
  })
}

test "a change to a scene waits for a note that's being saved, and a run then gives way to it" {
  is_withdrawal = each(false, true)
  with_server(() => {
    line = helpers.order_line(sign_up("ann"), [1])
    helpers.add_scene("2027-03-01", [1])
    saved_at = Clock.now() + 2s
    (_, _, run_id) = tasks.all(
      () => hold_lock(2s, :note),
      () => {
        scenarios.wait(200ms)
        reply = if is_withdrawal { helpers.withdraw(1) } else { helpers.correct(1, "2027-01-01") }
        expect reply.status() == 200 and Clock.now() >= saved_at
      },
      () => {
        scenarios.wait(400ms)
        start_run()
      },
    )

    helpers.await_run(run_id)
    expect helpers.held(line) == "-"
  })
}
