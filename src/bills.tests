import keys
import server/scenarios
import ./helpers { add_scene, admin, bills, order_line, server_keys, sign_up, with_server }

with scenarios
with Keys, keys.KeyChecks = server_keys()

test "a bill has the customer's own notes from its period" {
  with_server(() => {
    (ann, bo) = (sign_up("ann"), sign_up("bo"))
    _ = order_line(ann, [1, 2, 3])
    _ = order_line(bo, [1])
    add_scene("2027-03-01", [1, 2])
    helpers.run()
    helpers.pass_days(1)
    add_scene("2027-03-02", [1, 2, 3])
    helpers.run()

    expect bills(ann, "2027-03-01", "2027-03-01").int_at("items.0.cents") == 200
    expect bills(ann, "2027-03-02", "2027-03-02").int_at("items.0.cents") == 100
    expect bills(ann, "0001-01-01", "9999-12-31").json_at("items")
      == `[{"customer_id":2,"notes":2,"cents":300,"credit_cents":0,"due_cents":300}]`
    expect bills(admin(), "2027-03-01", "2027-03-31").int_at("items.1.cents") == 100
    expect bills(ann, "2027-03-02", "2027-03-01").status() == 400
  })
}
