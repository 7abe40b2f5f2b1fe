import keys
import tasks
import server/scenarios
import ./helpers { add_scene, admin, charges, held, order_line, server_keys, sign_up, with_server }
import ./staging { race_run }

with scenarios
with Keys, keys.KeyChecks = server_keys()

test "a canceled line is billed no more, and still gets its replacements" {
  with_server(() => {
    ann = sign_up("ann")
    line = order_line(ann, [1, 2])
    add_scene("2027-02-10", [1])
    helpers.run()
    helpers.uphold(helpers.complain(ann, line, 1, [1]))
    for other in [sign_up("bo"), admin()] {
      expect other.post("/lines/{line}/cancel", "").status() == 404
    }

    expect ann.post("/lines/{line}/cancel", "").int_at("tiles.canceled") == 1

    add_scene("2027-02-20", [1, 2])
    helpers.run()
    expect held(line) == "2 -" and charges(ann) == [100, 0]
    expect ann.get("/lines/{line}").text_at("status") == "canceled"
  })
}

test "when a cancel races a run, the tile is either canceled or billed" {
  with_server(() => {
    ann = sign_up("ann")
    line = order_line(ann, [1])
    add_scene("2027-02-10", [1])
    run_id = race_run()
    is_canceled = ann.post("/lines/{line}/cancel", "").int_at("tiles.canceled") == 1
    helpers.await_run(run_id)
    expect charges(ann).sum() == if is_canceled { 0 } else { 100 }
    expect held(line) == if is_canceled { "-" } else { "1" }
  })
}
