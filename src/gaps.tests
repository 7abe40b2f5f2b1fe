import keys
import server/scenarios
import ./helpers { Wanted, add_scene, admin, order_line, server_keys, sign_up, with_server }

with scenarios
with Keys, keys.KeyChecks = server_keys()

// Reads a page for each gap, and returns their lines.
fn ranked_lines() -> List<Int> {
  var ids = List<Int>(), after = ""
  loop {
    page = admin().get("/gaps?limit=1&after={after}")
    if page.int_at("items.size") == 1 { ids.push(page.int_at("items.0.line_id")) }
    after = json.parse(page.body).at("next").opt_text() else return ids
  }
}

test "gaps are ranked by value per day left, and then by deadline" {
  with_server(() => {
    ann = sign_up("ann")
    distant = order_line(ann, [1, 2, 3], Wanted { last_day: "9999-12-31", max_spread_days: 3650 })
    small = order_line(ann, [1], Wanted { last_day: "2027-03-02" })
    large = order_line(ann, [1, 2], Wanted { last_day: "2027-03-02" })
    urgent = order_line(ann, [1], Wanted { last_day: "2027-03-01" })
    twin = order_line(ann, [1], Wanted { last_day: "2027-03-01" })
    costly = order_line(ann, [1], Wanted { last_day: "2027-03-02", exclusive_days: 30 })
    expired = order_line(ann, [1], Wanted { last_day: "2027-02-28" })
    expect ranked_lines() == [costly, urgent, twin, large, small, distant]
    expect ann.get("/lines/{expired}").text_at("status") == "expired"
    expect ann.get("/gaps").status() == 403

    // A scene that's registered late can still fill a line whose dates have passed.
    add_scene("2027-02-28", [1])
    helpers.run()
    expect ranked_lines() == [large, distant]
    expect ann.get("/lines/{expired}").text_at("status") == "complete"
  })
}

test "gaps that are worth under a cent a day are still ranked by value" {
  with_server(() => {
    (ann, terms) = (sign_up("ann"), Wanted { last_day: "2030-12-31" })
    small = order_line(ann, [1], terms)
    large = order_line(ann, [1, 2], terms)
    twin = order_line(ann, [1, 2], terms)
    expect ranked_lines() == [large, twin, small]
  })
}

fn first_gap() -> Text {
  page = admin().get("/gaps")
  ["deadline", "value_cents", "missing", "retake"]
    .map(name => page.json_at("items.0.{name}"))
    .join(" ")
}

test "a spread brings the deadline forward, and once it's missed the gap lists retakes" {
  with_server(() => {
    ann = sign_up("ann")
    line = order_line(ann, [1, 2], Wanted { max_spread_days: 1 })
    add_scene("2027-02-28", [1])
    helpers.run()
    expect first_gap() == `"2027-03-01" 100 ["2,0"] []`

    helpers.pass_days(1)
    expect first_gap() == `"2027-03-31" 100 ["2,0"] ["1,0"]`

    add_scene("2027-03-02", [1, 2])
    helpers.run()
    expect ranked_lines().is_empty()

    _ = helpers.complain(ann, line, 2, [1])
    _ = admin().post("/complaints/1/uphold", "")
    expect first_gap() == `"2027-03-03" 100 ["1,0"] []`
    expect ann.get("/lines/{line}").text_at("status") == "open"
  })
}
