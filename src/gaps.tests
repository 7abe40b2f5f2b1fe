import keys
import random
import time
import server/scenarios
import ./helpers { Wanted, add_scene, admin, listed, order_line, server_keys, sign_up, with_server }

with scenarios
with Keys, keys.KeyChecks = server_keys()

// Reads a page for each gap, and returns their lines.
fn ranked_lines() -> List<Int> {
  var ids = List<Int>(), after = ""
  loop {
    page = admin().get("/gaps?limit=1&after={after}")
    if page.int_at("items.size") == 1 { ids.push(page.int_at("items.0.line_id")) }
    after = json.parse(page.body).at("next").opt_text() else return ids
  }
}

test "gaps are ranked by value per day left, and then by deadline" {
  with_server(() => {
    ann = sign_up("ann")
    distant = order_line(ann, [1, 2, 3], Wanted { last_day: "9999-12-31", max_spread_days: 3650 })
    small = order_line(ann, [1], Wanted { last_day: "2027-03-02" })
    large = order_line(ann, [1, 2], Wanted { last_day: "2027-03-02" })
    urgent = order_line(ann, [1], Wanted { last_day: "2027-03-01" })
    twin = order_line(ann, [1], Wanted { last_day: "2027-03-01" })
    costly = order_line(ann, [1], Wanted { last_day: "2027-03-02", exclusive_days: 30 })
    expired = order_line(ann, [1], Wanted { last_day: "2027-02-28" })
    expect ranked_lines() == [costly, urgent, twin, large, small, distant]
    expect ann.get("/lines/{expired}").text_at("status") == "expired"
    expect ann.get("/gaps").status() == 403

    // A scene that's registered late can still fill a line whose dates have passed.
    add_scene("2027-02-28", [1])
    helpers.run()
    expect ranked_lines() == [large, distant]
    expect ann.get("/lines/{expired}").text_at("status") == "complete"
  })
}

test "gaps that are worth under a cent a day are still ranked by value" {
  with_server(() => {
    (ann, terms) = (sign_up("ann"), Wanted { last_day: "2030-12-31" })
    small = order_line(ann, [1], terms)
    large = order_line(ann, [1, 2], terms)
    twin = order_line(ann, [1, 2], terms)
    expect ranked_lines() == [large, twin, small]
  })
}

fn first_gap() -> Text {
  page = admin().get("/gaps")
  ["deadline", "value_cents", "missing", "retake"]
    .map(name => page.json_at("items.0.{name}"))
    .join(" ")
}

test "a spread brings the deadline forward, and once it's missed the gap lists retakes" {
  with_server(() => {
    ann = sign_up("ann")
    line = order_line(ann, [1, 2], Wanted { max_spread_days: 1 })
    add_scene("2027-02-28", [1])
    helpers.run()
    expect first_gap() == `"2027-03-01" 100 ["2,0"] []`

    helpers.pass_days(1)
    expect first_gap() == `"2027-03-31" 100 ["2,0"] ["1,0"]`

    add_scene("2027-03-02", [1, 2])
    helpers.run()
    expect ranked_lines().is_empty()

    helpers.uphold(helpers.complain(ann, line, 2, [1]))
    expect first_gap() == `"2027-03-03" 100 ["1,0"] []`
    expect ann.get("/lines/{line}").text_at("status") == "open"
  })
}

fn is_stale(page: scenarios.Reply) -> Bool {
  page.status() == 409 and page.text_at("code") == "stale_page" and page.contains("Start again")
}

fn move_to_midnight(less: Duration) {
  midnight = time.parse("2027-03-02T00:00:00Z") else panic("that's a valid time")
  scenarios.move_clock(midnight - less - Clock.now())
}

test "a page of gaps from before midnight can't be followed after it" {
  with_server(() => {
    ann = sign_up("ann")
    for n in 0..3 {
      expect ann.post("/orders", helpers.order_body("{n}", [1], line_count: 20)).status() == 201
    }

    move_to_midnight(less: 5s)
    second = "/gaps?after={admin().get("/gaps").text_at("next")}"
    expect listed(admin().get(second), "line_id").size == 10

    scenarios.wait(10s)
    expect is_stale(admin().get(second))

    first = admin().get("/gaps")
    rest = admin().get("/gaps?after={first.text_at("next")}")
    expect listed(first, "line_id") == List.filled_by(50, i => 1 + i)
    expect listed(rest, "line_id") == List.filled_by(10, i => 51 + i)
      and not rest.contains(`"next"`)
  })
}

test "a `next` with no day, or with a later one, is stale, and anything else gets 400" {
  with_server(() => {
    ann = sign_up("ann")
    for _ in 0..2 { _ = order_line(ann, [1]) }
    next = admin().get("/gaps?limit=1").text_at("next")

    // An older build gave the first, and a copy whose clock is ahead could give the second.
    for ending in ["", ".2027-03-02"] {
      expect is_stale(admin().get("/gaps?after={next.replace(".2027-03-01", ending)}"))
    }

    orders = ann.get("/orders?limit=1").text_at("next")
    for invalid in ["x", ".", ".2027-03-01", "x.2027-03-01", orders] {
      expect admin().get("/gaps?after={invalid}").status() == 400
    }

    // Other lists don't depend on the day.
    helpers.pass_days(1)
    expect ann.get("/orders?after={orders}").int_at("items.size") == 1
  })
}

test "following `next` lists every gap once, or says to start again if the day has changed" (
  seed: u64,
) {
  set_time_limit(5m)
  var rng = random.new(seed)
  with_server(() => {
    ann = sign_up("ann")
    for _ in 0..6 {
      terms = Wanted { last_day: helpers.day([0, 1, 2, 30][rng.below(4)]) }
      _ = order_line(ann, rng.sample([1, 2, 3], rng.between(1, 3)), terms)
    }

    for _ in 0..3 {
      (began_on, whole) = (time.date(Clock.now()), listed(admin().get("/gaps"), "line_id"))
      path = "/gaps?limit={rng.between(1, 3)}"
      var page = admin().get(path), seen = listed(page, "line_id")
      while json.parse(page.body).at("next").opt_text() is some(next) {
        scenarios.move_clock([1s, 1h, 1h, 5h, 24h][rng.below(5)])
        page = admin().get("{path}&after={next}")
        if is_stale(page) { break }
        seen += listed(page, "line_id")
      }

      if is_stale(page) {
        expect time.date(Clock.now()) != began_on and seen == whole[..seen.size]
      } else {
        expect seen == whole
      }
    }
  })
}
