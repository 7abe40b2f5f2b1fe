import keys
import server/scenarios
import ./helpers {
  Wanted, add_scene, admin, await_run, charges, failed_lines, held, order_line, server_keys,
  sign_up, with_server,
}
import ./staging { race_run }

with scenarios
with Keys, keys.KeyChecks = server_keys()

test "an area is filled over several nights, and only new usable ground is billed" {
  with_server(() => {
    ann = sign_up("ann")
    line = order_line(ann, [1, 2, 3, 4])
    add_scene("2027-02-10", [1])
    add_scene("2027-02-01", [0, 1, 2], cloud: 20, sharpness: 50)
    add_scene("2027-02-10", [3, 4], cloud: 21)
    add_scene("2027-02-10", [3, 4], sharpness: 49)
    add_scene("2027-01-31", [3, 4])
    helpers.run()
    expect held(line) == "2 2 - -" and charges(ann) == [200]

    note = ann.get("/notes/1")
    expect note.int_at("deliveries.size") == 2 and note.text_at("deliveries.1.tile") == "2,0"
    expect note.int_at("deliveries.1.picture.cloud") == 20
      and note.int_at("deliveries.1.cents") == 100

    helpers.run()
    expect charges(ann) == [200]

    add_scene("2027-03-01", [1, 2, 3])
    add_scene("2027-03-01", [4])
    helpers.run()
    expect held(line) == "2 2 6 7" and charges(ann) == [200, 200]
    expect ann.get("/lines/{line}").text_at("status") == "complete"
    expect admin().get("/notes?run_id=3").int_at("items.size") == 1
  })
}

test "one scene fills several lines, and each customer sees only their own notes" {
  with_server(() => {
    (ann, bo) = (sign_up("ann"), sign_up("bo"))
    for customer in [ann, ann, bo] { _ = order_line(customer, [1]) }
    add_scene("2027-03-01", [1])
    expect ann.post("/runs", "").status() == 403
    helpers.run()
    expect charges(ann) == [100, 100] and charges(bo) == [100]
    expect ann.get("/notes?line_id=2").int_at("items.size") == 1
    expect bo.get("/notes/1").status() == 404
  })
}

test "runs that are started at once bill a tile once" {
  with_server(() => {
    ann = sign_up("ann")
    _ = order_line(ann, [1, 2])
    add_scene("2027-03-01", [1, 2])
    for id in tasks.map_index(3, _ => helpers.start_run()) { await_run(id) }
    expect charges(ann) == [200]
  })
}

test "a run finishes, and bills each tile once, whatever fails" {
  set_time_limit(5m)
  with_server(() => {
    ann = sign_up("ann")
    (first, second) = (order_line(ann, [1, 2]), order_line(ann, [2]))
    add_scene("2027-03-01", [1, 2])
    operator = admin().with_header("idempotency-key", "tonight")
    simulate(() => {
      _ = operator.post("/runs", "")
      scenarios.wait(1s)
    })

    await_run(operator.post("/runs", "").int_at("id"))
    expect held(first) == "1 1" and held(second) == "1" and charges(ann) == [200, 100]
  })
}

test "a line with a spread waits for dates that fit, and its retakes are free" {
  with_server(() => {
    ann = sign_up("ann")
    line = order_line(ann, [1, 2, 3], Wanted { max_spread_days: 2 })
    add_scene("2027-02-10", [1])
    add_scene("2027-02-12", [2])
    helpers.run()
    add_scene("2027-02-13", [3])
    helpers.run()
    expect held(line) == "1 2 -" and charges(ann) == [200]

    add_scene("2027-02-14", [1])
    helpers.run()
    expect held(line) == "4 2 3" and charges(ann) == [200, 100]
    expect ann.get("/notes/2").text_at("deliveries.0.kind") == "retake"
  })
}

test "a line that keeps failing is reported, and doesn't hold up the others" {
  with_server(() => {
    ann = sign_up("ann")
    (broken, sound) = (order_line(ann, [1]), order_line(ann, [1]))
    add_scene("2027-03-01", [1])
    helpers.send_sql("alter table delivery add check (line_id <> 1)")
    expect failed_lines(helpers.start_run(), limit: 5m) == [broken]
    expect held(broken) == "-" and held(sound) == "1" and charges(ann) == [100]
  })
}

// Has the database refuse the next few notes for a line.
fn refuse_notes(line: Int, times: Int) {
  // A rollback doesn't undo a sequence's count.
  helpers.send_sql("""
    create or replace procedure refuse(line bigint, times bigint) language plpgsql as $$ begin
      execute format('create sequence tries_%s', line);
      execute format(
        'alter table note add check (line_id <> %s or nextval(%L) > %s)', line, 'tries_' || line, times);
    end $$
    """)
  helpers.send_sql("call refuse({line}, {times})")
}

test "a line is retried even if an earlier one has kept failing" {
  with_server(() => {
    (ann, bo, terms) = (sign_up("ann"), sign_up("bo"), Wanted { exclusive_days: 1 })
    (broken, unlucky) = (order_line(ann, [1], terms), order_line(ann, [1], terms))
    ordinary = order_line(bo, [1])
    add_scene("2027-03-01", [1])
    refuse_notes(broken, 1_000)
    refuse_notes(unlucky, 1)
    expect failed_lines(helpers.start_run(), limit: 10m) == [broken]
    expect held(unlucky) == "1" and held(ordinary) == "-"
  })
}

table Luck | refusals: Int {
  good     | 0
  bad      | 1
  worse    | 4
  hopeless | 1_000
}

test "a line only loses its turn if it keeps failing itself" (lucks: [Luck; 4]) {
  set_time_limit(5m)
  with_server(() => {
    ann = sign_up("ann")
    for luck in lucks { refuse_notes(order_line(ann, [1]), luck.refusals) }
    add_scene("2027-03-01", [1])
    lines = [1, 2, 3, 4]
    expect failed_lines(helpers.start_run(), limit: 10m)
      == lines.filter(line => lucks[line - 1] == :hopeless)
    expect helpers.listed(ann.get("/notes"), "line_id")
      == lines.filter(line => lucks[line - 1] != :hopeless)
  })
}

test "no line loses its turn to an outage" {
  outage = each(10s, 2m)
  set_time_limit(5m)
  with_server(() => {
    exclusive = order_line(sign_up("ann"), [1], Wanted { exclusive_days: 1 })
    ordinary = order_line(sign_up("bo"), [1])
    add_scene("2027-03-01", [1])
    run_id = race_run(step: 20ms)
    scenarios.set_peer("sql", :down)
    scenarios.wait(outage)
    scenarios.set_peer("sql", :ok)
    await_run(run_id)
    expect held(exclusive) == "1" and held(ordinary) == "-"
  })
}
