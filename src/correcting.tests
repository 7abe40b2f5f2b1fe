import json
import keys
import tasks
import server/scenarios { Reply, TestClient }
import ./helpers {
  Wanted, add_scene, admin, bills, charges, complain, correct, current_dates, day, held, order_line,
  past_dates, server_keys, sign_up, uphold, with_server,
}
import ./staging { race_run }

with scenarios
with Keys, keys.KeyChecks = server_keys()

fn listed_date(scene: Int) -> Text { admin().get("/scenes").text_at("items.{scene - 1}.taken_on") }

// Returns the date of each of the line's tiles, or its state if it has no picture.
fn shown(line: Int) -> List<Text> {
  json.parse(admin().get("/lines/{line}/tiles").body)
    .at("items")
    .items()
    .map(slot => slot.at("taken_on").opt_text() else slot.at("state").text())
}

fn noted_dates(note: Int) -> List<Text> {
  json.parse(admin().get("/notes/{note}").body)
    .at("deliveries")
    .items()
    .map(sent => sent.at("picture").at("taken_on").text())
}

test "a scene that's corrected into a line's dates is sent by the next run" {
  with_server(() => {
    (operator, ann) = (sign_up("olga", "operator"), sign_up("ann"))
    line = order_line(ann, [1, 2], past_dates())
    registered = operator.post("/scenes", helpers.scene_body("S1", day(-25), [1, 2], 5, 80))
    pictures = operator.get("/scenes/1/pictures").body
    helpers.run()
    expect charges(ann).is_empty()

    reply = operator.post("/scenes/1/correct", json.object().put("taken_on", day(-15)).finish())
    expect reply.status() == 200 and reply.body == registered.body.replace(day(-25), day(-15))
    expect listed_date(1) == day(-15) and operator.get("/scenes/1/pictures").body == pictures
    expect shown(line) == ["wanted", "wanted"]

    helpers.run()
    expect noted_dates(1) == [day(-15), day(-15)] and charges(ann) == [200]
  })
}

test "a scene can be corrected out of a line's dates, and back in" {
  with_server(() => {
    ann = sign_up("ann")
    line = order_line(ann, [1], past_dates())
    add_scene(day(-15), [1])
    expect correct(1, day(-5)).status() == 200
    helpers.run()
    expect charges(ann).is_empty()

    expect correct(1, day(-10)).status() == 200
    helpers.run()
    expect shown(line) == [day(-10)] and charges(ann) == [100]
  })
}

test "a tie goes to the scene that's newer once it's corrected" {
  with_server(() => {
    line = order_line(sign_up("ann"), [1], past_dates())
    add_scene(day(-15), [1])
    add_scene(day(-12), [1])
    expect correct(2, day(-18)).status() == 200
    helpers.run()
    expect held(line) == "1"
  })
}

test "a delivered tile takes the new date, and its note and its bill stay as they were" {
  with_server(() => {
    ann = sign_up("ann")
    line = order_line(ann, [1, 2], past_dates())
    add_scene(day(-15), [1])
    helpers.run()
    (note, billed) = (ann.get("/notes/1").body, bills(ann, day(-30), day(30)).body)

    expect correct(1, day(-14)).status() == 200
    expect held(line) == "1 -" and shown(line) == [day(-14), "wanted"]
    expect ann.get("/lines/{line}/tiles").text_at("items.0.state") == "delivered"
    expect ann.get("/notes/1").body == note and noted_dates(1) == [day(-15)]

    helpers.run()
    after = bills(ann, day(-30), day(30))
    expect after.body == billed and after.int_at("items.0.due_cents") == 100
  })
}

fn first_gap() -> (Text, Int) {
  gaps = admin().get("/gaps")
  (gaps.text_at("items.0.deadline"), gaps.int_at("items.0.cents_per_day"))
}

test "a gap's deadline follows a correction at once" {
  with_server(() => {
    terms = Wanted { ..current_dates(), max_spread_days: 5 }
    _ = order_line(sign_up("ann"), [1, 2], terms)
    add_scene(day(-3), [1])
    helpers.run()
    expect first_gap() == (day(2), 33)
    expect correct(1, day(-1)).status() == 200
    expect first_gap() == (day(4), 20)
  })
}

test "a withdrawn picture stays withdrawn when its scene is corrected" {
  with_server(() => {
    ann = sign_up("ann")
    first = order_line(ann, [1], past_dates())
    add_scene(day(-15), [1, 2])
    helpers.run()
    uphold(complain(ann, first, 1, [1]))
    expect correct(1, day(-14)).status() == 200

    second = order_line(sign_up("bo"), [1, 2], past_dates())
    helpers.run()
    expect shown(second) == ["wanted", day(-14)] and noted_dates(2) == [day(-14)]
    expect shown(first) == ["reopened"]
  })
}

test "a scene only changes if an operator gives it another date that isn't in the future" {
  with_server(() => {
    add_scene(day(-15), [1])
    for scene in [1, 99] {
      future = correct(scene, day(1))
      expect future.status() == 400 and future.text_at("code") == "future_scene"
      for invalid in [
        `{}`,
        `{"taken_on":null}`,
        `{"taken_on":"2027-02-30"}`,
        `{"taken_on":"0000-01-01"}`,
        `{"taken_on":"2027-02-20","name":"S2"}`,
      ] {
        expect admin().post("/scenes/{scene}/correct", invalid).status() == 400
      }
    }

    expect correct(99, day(-14)).status() == 404
    expect sign_up("ann").post("/scenes/1/correct", `{"taken_on":"2027-02-20"}`).status() == 403
    expect correct(1, day(-15)).status() == 200 and listed_date(1) == day(-15)
    for limit in ["0001-01-01", day(0)] { expect correct(1, limit).text_at("taken_on") == limit }
  })
}

fn is_refused(scene: Int, taken_on: Str) -> Bool {
  before = listed_date(scene)
  reply = correct(scene, taken_on)
  reply.status() == 409
    and reply.text_at("code") == "outside_terms"
    and listed_date(scene) == before
}

test "a scene isn't moved outside the dates of any line that holds it, until that's relaxed" {
  with_server(() => {
    ann = sign_up("ann")
    (wide, narrow) = (order_line(ann, [1]), order_line(ann, [1], past_dates()))
    add_scene(day(-15), [1])
    helpers.run()
    expect is_refused(1, day(-21)) and is_refused(1, day(-9))
    expect correct(1, day(-9)).contains("Line {narrow} ")
    expect shown(wide) == [day(-15)] and shown(narrow) == [day(-15)]
    for limit in [day(-20), day(-10)] { expect correct(1, limit).status() == 200 }

    _ = helpers.relax(ann, narrow, json.object().put("last_day", day(-9)).finish())
    expect correct(1, day(-9)).status() == 200
    expect shown(wide) == [day(-9)] and shown(narrow) == [day(-9)]
  })
}

test "a scene isn't moved too far from the others that a line holds" {
  with_server(() => {
    (ann, terms) = (sign_up("ann"), Wanted { max_spread_days: 2 })
    (mixed, single) = (order_line(ann, [1, 2, 3], terms), order_line(ann, [4, 5], terms))
    add_scene(day(-15), [1])
    add_scene(day(-15), [2])
    add_scene(day(-14), [3])
    add_scene(day(-15), [4, 5])
    helpers.run()
    expect is_refused(1, day(-17)) and is_refused(1, day(-12))
    for limit in [day(-16), day(-13)] { expect correct(1, limit).status() == 200 }
    expect shown(mixed) == [day(-13), day(-15), day(-14)]

    // A scene's own pictures move together.
    expect correct(4, day(-1)).status() == 200 and shown(single) == [day(-1), day(-1)]
  })
}

test "a closed line stands in a correction's way, but not with pictures that it has lost" {
  with_server(() => {
    ann = sign_up("ann")
    line = order_line(ann, [1, 2], past_dates())
    add_scene(day(-15), [1, 2])
    helpers.run()
    expect helpers.close(ann, line).status() == 200
    uphold(complain(ann, line, 1, [1]))
    expect is_refused(1, day(-1))

    uphold(complain(ann, line, 1, [2]))
    billed = bills(ann, day(-30), day(30)).body
    expect correct(1, day(-1)).status() == 200 and bills(ann, day(-30), day(30)).body == billed
  })
}

test "once a scene is corrected, a run that's under way sends nothing under its old date" {
  with_server(() => {
    ann = sign_up("ann")
    lines = [order_line(ann, [1]), order_line(ann, [1])]
    add_scene(day(-15), [1])
    run_id = race_run()
    expect correct(1, day(-14)).status() == 200
    earlier = charges(ann).size
    helpers.await_run(run_id)

    helpers.run()
    expect charges(ann) == [100, 100] and lines.all(line => shown(line) == [day(-14)])
    for i in earlier..2 {
      expect noted_dates(ann.get("/notes").int_at("items.{i}.id")) == [day(-14)]
    }
  })
}

test "of a delivery and a correction that would put it outside its line's dates, only one is made" {
  with_server(() => {
    line = order_line(sign_up("ann"), [1], past_dates())
    add_scene(day(-15), [1])
    run_id = race_run()
    status = correct(1, day(-5)).status()
    helpers.await_run(run_id)
    expect (status, held(line)) is (200, "-") | (409, "1")
  })
}

test "two corrections at once can't together take a line past its spread" {
  with_server(() => {
    line = order_line(sign_up("ann"), [1, 2], Wanted { max_spread_days: 1 })
    add_scene(day(-15), [1])
    add_scene(day(-15), [2])
    helpers.run()
    statuses = tasks.map_index(2, i => correct(i + 1, day([-16, -14][i])).status())
    expect statuses.sorted() == [200, 409]
    expect shown(line) == [listed_date(1), listed_date(2)]
  })
}
