import keys
import tasks
import server/scenarios
import server/test_db
import ./helpers { admin, scene_body, server_keys, sign_up, start_run, with_server }

with scenarios
with Keys, keys.KeyChecks = server_keys()

test "an operator registers a scene once, and customers can't see it" {
  with_server(() => {
    (operator, ann) = (sign_up("olga", "operator"), sign_up("ann"))
    body = scene_body("S1", "2027-03-01", [1, 2], cloud: 15)
    expect ann.post("/scenes", body).status() == 403
    id = operator.post("/scenes", body).int_at("id")
    expect operator.post("/scenes", body).status() == 409
    expect operator.get("/scenes").int_at("items.size") == 1

    pictures = operator.get("/scenes/{id}/pictures")
    expect pictures.text_at("items.1.tile") == "2,0" and pictures.int_at("items.1.cloud") == 15
    expect ann.get("/scenes/{id}/pictures").status() == 403
    expect operator.get("/scenes/99/pictures").status() == 404
  })
}

test "a scene that can't be right is refused" {
  with_server(() => {
    for body in [
      scene_body("future", "2027-03-02", [1]),
      scene_body("year zero", "0000-01-01", [1]),
      scene_body("empty", "2027-03-01", []),
      scene_body("repeated", "2027-03-01", [1, 2]).replace("2,0", "01,0"),
      scene_body("off the grid", "2027-03-01", [-1]),
      scene_body("cloud", "2027-03-01", [1], cloud: 101),
      scene_body("sharpness", "2027-03-01", [1], sharpness: -1),
    ] {
      expect admin().post("/scenes", body).status() == 400
    }

    expect admin().get("/scenes").int_at("items.size") == 0
  })
}

// Stands in for a correction of a scene that very many lines hold.
fn hold_correction_lock(until: Moment) {
  with db.Pool = db.new_pool(), db.Db = test_db.of_scene() {
    db.transaction(tx => {
      tx.execute("select pg_advisory_xact_lock({correction_lock})")
      while Clock.now() < until { _ = tx.one<Int>("select 1") }
    })
  }
}

test "a run waits for a correction, for longer than a line's tries would last" {
  with_server(() => {
    line = helpers.order_line(sign_up("ann"), [1])
    helpers.add_scene("2027-03-01", [1])
    until = Clock.now() + 30s
    _ = tasks.all(
      () => hold_correction_lock(until),
      () => {
        scenarios.wait(1s)
        run_id = start_run()
        scenarios.wait(28s)
        expect helpers.held(line) == "-"
        helpers.await_run(run_id)
      },
    )

    expect helpers.held(line) == "1"
  })
}
