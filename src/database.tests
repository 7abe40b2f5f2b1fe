import keys
import sql
import server/scenarios
import server/test_db
import ./main as server
import ./helpers {
  Verdict, Wanted, add_scene, admin, decide, order_line, send_sql, server_keys, sign_up,
  with_server,
}

with scenarios
with Keys, keys.KeyChecks = server_keys()

// Returns the database's reason for refusing a write that no route should make.
fn refusal(statement: Sql) -> Text {
  send_sql(statement) catch e { return "{e.detail()}" }
  "accepted"
}

// Note 1 sold scene 1 exclusively to line 1, for tiles 1 and 2, and that line still wants tile 4.
// Note 2 sold scene 2 to another customer's line 2, for tile 3.
fn with_deliveries(scene: fn()) {
  with_server(() => {
    _ = order_line(sign_up("ann"), [1, 2, 4], Wanted { max_spread_days: 1, exclusive_days: 5 })
    _ = order_line(sign_up("bo"), [3])
    add_scene("2027-02-10", [1, 2, 3])
    add_scene("2027-02-12", [3], cloud: 10)
    helpers.run()
    scene()
  })
}

// Delivers line 2's tile again, on a new note.
fn redelivery(kind: Str, cents: Int, note_cents: Int) -> Sql {
  """
    with new_note as (
      insert into note (customer_id, line_id, run_id, issued_at, cents)
      select customer_id, line_id, run_id, issued_at, {note_cents} from note where id = 2
      returning id),
    new_sale as (insert into sale select 2, id from new_note)
    insert into delivery
    select new_note.id, line_id, tile, scene_id, taken_on, cloud, sharpness, {kind}, {cents}
    from delivery, new_note where note_id = 2
    """
}

test "the database refuses a second charge for a tile" {
  with_deliveries(() => {
    expect refusal(redelivery("first", 100, 100)).contains("billed_once")
    expect refusal(redelivery("replacement", 100, 100)).contains("only_first_is_billed")
    expect refusal(redelivery("replacement", 0, 100)).contains("note_always_adds_up")
    expect refusal(redelivery("replacement", 0, 0)) == "accepted"
  })
}

test "the database refuses a picture that's outside a line's limits" {
  limits: List<Sql> = [
    "max_cloud = 9",
    "min_sharpness = 91",
    "first_day = '2027-02-13'",
    "last_day = '2027-02-11'",
  ]
  limit = limits[each(0..4)]
  with_deliveries(() => {
    expect refusal("update line set {limit} where id = 2").contains("line_keeps_limits")

    add_scene("2027-02-12", [5], cloud: 10)
    line = order_line(sign_up("cy"), [5])
    send_sql("update line set {limit} where id = {line}")
    sent = Sent { line, tile: "5,0", cents: 100, period: none }
    expect refusal(delivery(sent)).contains("line_keeps_limits")
  })
}

test "the database refuses pictures that are too far apart" {
  with_deliveries(() => {
    reason = refusal("update slot set scene_id = 2, taken_on = '2027-02-12' where tile = '1,0'")
    expect reason.contains("line_is_accounted_for")

    add_scene("2027-02-12", [4])
    expect refusal(delivery(Sent {})).contains("line_keeps_spread_and_dates")
    send_sql(redating(3, "2027-02-11"))
    expect refusal(delivery(Sent {})) == "accepted"
    expect refusal(redating(1, "2027-02-09")).contains("line_keeps_spread_and_dates")
  })
}

// Moves a scene to another date, with its pictures and the tiles that hold them.
fn redating(scene: Int, taken_on: Str) -> Sql {
  """
    with scenes as (update scene set taken_on = {taken_on}::text::date where id = {scene}),
    pictures as (update picture set taken_on = {taken_on}::text::date where scene_id = {scene})
    update slot set taken_on = {taken_on}::text::date where scene_id = {scene}
    """
}

test "the database refuses to move a picture outside the dates of a line that holds it" {
  with_deliveries(() => {
    for outside in ["2027-01-31", "2027-04-01"] {
      expect refusal(redating(2, outside)).contains("line_keeps_spread_and_dates")
    }

    for inside in ["2027-02-01", "2027-03-31"] { expect refusal(redating(2, inside)) == "accepted" }
  })
}

test "the database refuses a sale that clashes with an exclusive one" {
  with_deliveries(() => {
    expect refusal("insert into sale values (1, 2)").contains("sale_respects_exclusives")
    expect refusal("insert into sale values (2, 1)").contains("sale_respects_exclusives")
  })
}

// A note with one delivery. As it stands, it's right for line 1's last tile, once scene 3 has that.
data Sent {
  line: Int = 1,
  tile: Text = "4,0",
  scene: Int = 3,
  kind: Text = "first",
  cents: Int = 150,
  period: Duration? = 120h,
  fills_slot: Bool = true,
  clock_error: Duration = 0s,
}

// Saves it as a run would.
fn delivery(sent: Sent, description: Sql = "taken_on, cloud, sharpness") -> Sql {
  now = Clock.now() + sent.clock_error
  """
    with sent as (select * from picture where scene_id = {sent.scene} and tile = {sent.tile}),
    new_note as (
      insert into note (customer_id, line_id, run_id, issued_at, exclusive_until, cents)
      select customer_id, id, 1, {now}, {sent.period.map(period => now + period)}, {sent.cents}
      from line where id = {sent.line}
      returning id),
    new_sale as (insert into sale select scene_id, id from sent, new_note),
    filled as (
      update slot set state = 'delivered', scene_id = sent.scene_id, taken_on = sent.taken_on
      from sent where line_id = {sent.line} and slot.tile = sent.tile and {sent.fills_slot})
    insert into delivery
    select id, {sent.line}, tile, scene_id, {description}, {sent.kind}, {sent.cents}
    from sent, new_note
    """
}

test "the database refuses a note whose exclusive period isn't its line's" {
  with_deliveries(() => {
    add_scene("2027-02-11", [4])
    for period in [none, some(120h - 1us), some(120h + 1us)] {
      expect refusal(delivery(Sent { period })).contains("note_has_its_lines_period")
    }

    expect refusal(delivery(Sent {})) == "accepted"
  })
}

test "a copy of the server whose clock is fast can't end an exclusive period early" {
  with_deliveries(() => {
    line = order_line(sign_up("cy"), [3])
    early = Sent { line, tile: "3,0", scene: 1, cents: 100, period: none, clock_error: 121h }
    expect refusal(delivery(early)).contains("note_is_issued_now")
  })
}

test "the database refuses a note that's dated over a minute from its own time" {
  with_deliveries(() => {
    add_scene("2027-02-11", [4])
    for clock_error in [0s - 61s, 61s] {
      expect refusal(delivery(Sent { clock_error })).contains("note_is_issued_now")
    }

    expect refusal(delivery(Sent {})) == "accepted"
  })
}

test "the database refuses to move an exclusive period" {
  with_deliveries(() => {
    reason = refusal("""
      update note set issued_at = issued_at - interval '24 hours',
        exclusive_until = exclusive_until - interval '24 hours'
      """)
    expect reason.contains("note_is_final")
  })
}

test "the database refuses a line that doesn't hold what it was last sent" {
  with_deliveries(() => {
    add_scene("2027-02-11", [1, 4])
    retake = Sent { tile: "1,0", kind: "retake", cents: 0 }
    wrong: List<Sql> = [
      delivery(Sent { fills_slot: false }),
      delivery(Sent { ..copy retake, fills_slot: false }),
      "update slot set state = 'delivered', scene_id = 3, taken_on = '2027-02-11' where tile = '4,0'",
      "update slot set scene_id = 3, taken_on = '2027-02-11' where tile = '1,0'",
    ]
    for statement in wrong { expect refusal(statement).contains("line_is_accounted_for") }

    expect refusal(delivery(retake)) == "accepted"
    back = refusal("update slot set scene_id = 1, taken_on = '2027-02-10' where tile = '1,0'")
    expect back.contains("line_is_accounted_for")
  })
}

fn take_away(tile: Str, state: Str) -> Sql {
  "update slot set state = {state}, scene_id = null, taken_on = null where tile = {tile}"
}

// Adds a complaint about one picture.
fn complaint(line: Int, scene: Int, tile: Str) -> Sql {
  """
    insert into complaint (customer_id, line_id, scene_id, tiles, reason)
    select customer_id, id, {scene}, array[{tile}], 'Haze' from line where id = {line}
    """
}

test "the database refuses to take a tile away unless a complaint about it is upheld" {
  with_deliveries(() => {
    // Of these, one is pending, one dismissed, and the rest are about other tiles, scenes or lines.
    for (line, scene, tile, verdict) in [
      (1, 1, "1,0", Verdict.dismiss),
      (1, 1, "2,0", :uphold),
      (1, 2, "1,0", :uphold),
      (2, 1, "1,0", :uphold),
    ] {
      send_sql(complaint(line, scene, tile))
      decide(admin().get("/complaints?status=pending").int_at("items.0.id"), verdict)
    }

    send_sql(complaint(1, 1, "1,0"))
    for state in ["reopened", "wanted", "canceled", "credited"] {
      expect refusal(take_away("1,0", state)).contains("line_is_accounted_for")
    }

    // A reopened tile has been paid for, and one that was never delivered hasn't.
    for (tile, state) in [
      ("2,0", "wanted"),
      ("2,0", "canceled"),
      ("4,0", "reopened"),
      ("4,0", "credited"),
    ] {
      expect refusal(take_away(tile, state)).contains("line_is_accounted_for")
    }
  })
}

test "the database refuses to forget a delivery or a tile" {
  with_deliveries(() => {
    forget = refusal("""
      with emptied as ({take_away("1,0", "wanted")})
      delete from delivery where tile = '1,0'
      """)
    expect forget.contains("delivery_is_kept")
    expect refusal("update delivery set cloud = 1").contains("delivery_is_final")
    expect refusal("delete from slot where tile = '4,0'").contains("slot_is_kept")
  })
}

test "the database refuses a delivery for a canceled tile" {
  with_deliveries(() => {
    add_scene("2027-02-11", [4])
    send_sql(take_away("4,0", "canceled"))
    expect refusal(delivery(Sent {})).contains("canceled_tile_stays_canceled")
    expect refusal(delivery(Sent { fills_slot: false })).contains("line_is_accounted_for")
    expect refusal(take_away("4,0", "wanted")).contains("canceled_tile_stays_canceled")
  })
}

test "the database refuses a first delivery that isn't billed at its line's price" {
  with_deliveries(() => {
    add_scene("2027-02-11", [4])
    for (kind, cents) in [("first", 149), ("first", 151), ("first", 0), ("replacement", 0)] {
      expect refusal(delivery(Sent { kind, cents })).contains("line_is_billed_at_its_price")
    }

    expect refusal("update line set tile_cents = 1").contains("line_is_billed_at_its_price")
    expect refusal(delivery(Sent {})) == "accepted"
  })
}

test "the database refuses a charge that's added to an earlier note" {
  with_deliveries(() => {
    add_scene("2027-02-11", [4])
    reason = refusal("""
      with new_sale as (insert into sale values (3, 1)),
      filled as (
        update slot set state = 'delivered', scene_id = 3, taken_on = '2027-02-11' where tile = '4,0')
      insert into delivery values (1, 1, '4,0', 3, '2027-02-11', 0, 90, 'first', 150)
      """)
    expect reason.contains("note_always_adds_up")
  })
}

test "the database refuses a note that misdescribes a picture" {
  described: List<Sql> = ["'2027-02-10', 0, 90", "'2027-02-11', 1, 90", "'2027-02-11', 0, 91"]
  with_deliveries(() => {
    add_scene("2027-02-11", [4])
    for description in described {
      expect refusal(delivery(Sent {}, description)).contains("delivery_is_of_a_sound_picture")
    }
  })
}

test "the database refuses to send a picture again once a complaint about it is upheld" {
  with_deliveries(() => {
    add_scene("2027-02-11", [3, 4])
    _ = order_line(sign_up("cy"), [3])
    send_sql(complaint(2, 2, "3,0"))
    unwithdrawn = refusal(
      "with lost as ({take_away("3,0", "reopened")} and line_id = 2) update complaint set status = 'upheld'"
    )
    expect unwithdrawn.contains("upheld_complaint_withdraws")
    decide(1, :uphold)
    put_back = refusal("""
      update slot set state = 'delivered', scene_id = 2, taken_on = '2027-02-12' where line_id = 2
      """)
    expect put_back.contains("line_is_accounted_for")

    replacement = Sent { line: 2, tile: "3,0", kind: "replacement", cents: 0, period: none }
    to_another = Sent { line: 3, tile: "3,0", cents: 100, period: none }
    for sent in [replacement, to_another] {
      reason = refusal(delivery(Sent { ..copy sent, scene: 2 }))
      expect reason.contains("delivery_is_of_a_sound_picture")
      expect refusal(delivery(sent)) == "accepted"
    }

    restored = refusal("update picture set is_withdrawn = false")
    expect restored.contains("upheld_complaint_withdraws")
  })
}

test "the database refuses to put a withdrawn scene back on sale" {
  with_deliveries(() => {
    add_scene("2027-02-11", [4])
    send_sql("update picture set is_withdrawn = true where scene_id = 3")
    expect refusal(delivery(Sent {})).contains("delivery_is_of_a_sound_picture")
    expect refusal("update picture set is_withdrawn = false").contains("withdrawal_is_final")
  })
}

test "the database refuses to undo a decision" {
  with_deliveries(() => {
    send_sql(complaint(2, 2, "3,0"))
    decide(1, :uphold)

    // Once the tile is replaced, no other rule needs the complaint.
    add_scene("2027-02-11", [3])
    helpers.run()
    expect refusal("update complaint set status = 'dismissed'").contains("decision_is_final")
    expect refusal("delete from complaint").contains("complaint_is_kept")
  })
}

test "the database refuses to change the terms that a relaxed line was ordered with" {
  with_server(() => {
    ann = sign_up("ann")
    _ = helpers.relax(ann, order_line(ann, [1]), `{"max_cloud":30}`)
    changes: List<Sql> = ["null", "ordered_terms - 'max_cloud'"]
    for change in changes {
      expect refusal("update line set ordered_terms = {change}").contains("ordered_terms_are_final")
    }
  })
}

// As it stands, it's right for line 1, once its tile 1 is reopened.
data Settled {
  is_closed: Bool = true,
  lost_state: Text = "credited",
  wanted_state: Text = "canceled",
  tile: Text = "1,0",
  cents: List<Int> = [150],  // with a credit note for each
  age: Duration = 0s,
}

fn settlement(settled: Settled) -> Sql {
  """
    with closed as (update line set is_closed = {settled.is_closed} where id = 1),
    lost as ({take_away("1,0", settled.lost_state)}),
    wanted as ({take_away("4,0", settled.wanted_state)})
    insert into credit (customer_id, line_id, issued_at, tiles, cents)
    select 2, 1, now() - {settled.age}, array[{settled.tile}], unnest({settled.cents}::int8[])
    """
}

fn with_reopened_tile(scene: fn()) {
  with_deliveries(() => {
    send_sql(complaint(1, 1, "1,0"))
    decide(1, :uphold)
    scene()
  })
}

test "the database refuses to close a line unless it's credited for just what it has lost" {
  with_reopened_tile(() => {
    for wrong in [
      Settled { cents: [] },
      Settled { cents: [149] },
      Settled { cents: [151] },
      Settled { cents: [150, 150] },
      Settled { tile: "2,0" },
      Settled { lost_state: "reopened", cents: [] },
      Settled { wanted_state: "wanted" },
      Settled { is_closed: false, cents: [] },
    ] {
      expect refusal(settlement(wrong)).contains("line_is_accounted_for")
    }

    left_open = refusal(settlement(Settled { is_closed: false }))
    expect left_open.contains("credit_is_at_a_closed_lines_price")
    expect refusal(settlement(Settled { age: 1s })).contains("credit_is_issued_now")
    expect refusal(settlement(Settled {})) == "accepted"
  })
}

test "the database refuses to reopen a closed line, send it a retake or change its credit note" {
  with_reopened_tile(() => {
    send_sql(settlement(Settled {}))
    add_scene("2027-02-11", [2])
    retake = delivery(Sent { tile: "2,0", kind: "retake", cents: 0 })
    expect refusal(retake).contains("closed_line_is_sent_nothing")
    expect refusal("update line set is_closed = false").contains("closed_line_stays_closed")
    expect refusal("update credit set issued_at = '2027-01-01'").contains("credit_is_final")
    reissued = refusal("""
      with deleted as (delete from credit returning *)
      insert into credit (customer_id, line_id, tiles, cents)
      select customer_id, line_id, tiles, cents from deleted
      """)
    expect reissued.contains("credit_is_kept")
  })
}

// The admin's line 1 holds tile 1, and still wants tile 2.
const older_rows: Sql = """
  with scenes as (insert into scene values (1, 'S1', '2027-02-10')),
  pictures as (insert into picture values (1, '1,0', '2027-02-10', 0, 90)),
  orders as (insert into customer_order values (1, 1, 'farm', now())),
  lines as (insert into line values (1, 1, 1, 100, '2027-02-01', '2027-02-20', 20, 50)),
  held as (insert into slot values (1, '1,0', 'delivered', 1, '2027-02-10')),
  wanted as (insert into slot values (1, '2,0')),
  runs as (insert into run values (1, now(), now())),
  notes as (insert into note values (1, 1, 1, 1, now(), 100)),
  sales as (insert into sale values (1, 1))
  insert into delivery values (1, 1, '1,0', 1, '2027-02-10', 0, 90, 'first', 100)
  """

// Starts the server on those rows, in a database that has only had the steps before the one whose
// statement has that text. It goes by the statement because a step's name can't be read.
fn with_upgrade_from(text: Str, scene: fn()) {
  steps = Migrations.steps
  first_new = steps.find_where(step => step.statement().with_placeholders().contains(text))
    else panic("no step has that text")
  test_db.run(server.main, steps[..first_new], inserts: [older_rows], scene)
}

test "a line that was stored before there were credit notes can be relaxed and closed" {
  with_upgrade_from("add ordered_terms", () => {
    stored = admin().get("/lines/1")
    expect stored.json_at("ordered_terms") == stored.json_at("terms")
    relaxed = helpers.relax(admin(), 1, `{"last_day":"2027-03-31"}`)
    expect relaxed.text_at("status") == "open"
    expect relaxed.json_at("ordered_terms") == stored.json_at("terms")

    helpers.uphold(helpers.complain(admin(), 1, 1, [1]))
    expect helpers.close(admin(), 1).text_at("status") == "closed"
    expect admin().get("/credits").int_at("items.0.cents") == 100
  })
}

test "a scene that was stored before there were corrections can be corrected" {
  with_upgrade_from(each("add ordered_terms", "slot_by_scene"), () => {
    expect helpers.correct(1, "2027-02-21").status() == 409
    expect helpers.correct(1, "2027-02-20").status() == 200
    expect admin().get("/lines/1/tiles").text_at("items.0.taken_on") == "2027-02-20"
    expect admin().get("/notes/1").text_at("deliveries.0.picture.taken_on") == "2027-02-10"
  })
}
