// Draws a whole history, sends it to the server, and compares what comes back with ledger.tests.
import json { Json }
import keys
import random { Rng }
import time { Date }
import server/scenarios { Reply, TestClient }
import ./helpers { admin, listed, relax, server_keys, sign_up, start_run, with_server }
import ./ledger {
  Bill, Complaint, Credit, Gap, Ledger, Line, Note, Quality, Relaxation, Scene, Slot, Terms, after,
}

with scenarios
with Keys, keys.KeyChecks = server_keys()

data World {
  rng: Rng,
  ledger: Ledger,
  customers: List<TestClient>,
  tile_cents: Int = 100,
  exclusive_day_cents: Int = 10,
}

// The admin's account is 1.
const first_customer_id = 2

fn World.customer(self, id: Int) -> TestClient { @customers[id - first_customer_id] }
fn World.pick<T: Copy>(edit self, items: [T]) -> T { @rng.choice(items) else panic("no items") }

data Page<T> { items: List<T> }
Page<T: Json> is Json

fn items<T: Json + Owned>(reply: Reply) -> List<T> { json.decode<Page<T>>(reply.body).items }

// ## Steps
// There are few tiles, days and qualities, so that scenes overlap and fall on both sides of limits.

fn World.draw_tiles(edit self) -> List<Text> {
  count = @rng.between(1, 4)
  helpers.tiles(@rng.sample([0, 1, 2, 3], count).sorted())
}

fn World.draw_terms(edit self) -> Terms {
  first_day = after(@ledger.today, @rng.between(-4, 0))
  Terms {
    first_day,
    last_day: after(first_day, @pick([1, 4, 6, 9, 20])),
    max_cloud: @pick([10, 20]),
    min_sharpness: @pick([50, 60]),
    max_spread_days: @pick([none, none, some(0), some(1), some(2)]),
    exclusive_days: @pick([0, 0, 0, 0, 1, 2]),
  }
}

data NewLine is Json { tiles: List<Text>, terms: Terms }

fn World.order(edit self) {
  customer_id = first_customer_id + @rng.below(@customers.size)
  var lines = List<NewLine>()
  for _ in 0..@pick([1, 1, 2]) {
    lines.push(NewLine { tiles: @draw_tiles(), terms: @draw_terms() })
  }

  body = json.object().put("reference", "order {@ledger.lines.size}").put("lines", lines).finish()
  reply = @customer(customer_id).post("/orders", body)
  for i, line in lines {
    @ledger.lines.push(Line {
      id: reply.int_at("lines.{i}.id"),
      customer_id,
      terms: line.terms,
      ordered_terms: line.terms,
      price: @tile_cents + @exclusive_day_cents * line.terms.exclusive_days,
      slots: line.tiles.map(tile => Slot { tile }),
    })
  }
}

fn World.add_scene(edit self) {
  taken_on = after(@ledger.today, -@pick([0, 0, 1, 2, 4]))
  var pictures = List<Quality>()
  for tile in @draw_tiles() {
    cloud = @pick([0, 0, 10, 10, 11, 20, 21])
    pictures.push(Quality { tile, cloud, sharpness: @pick([90, 90, 60, 60, 59, 50, 49]) })
  }

  body = json.object()
    .put("name", "scene {@ledger.scenes.size}")
    .put("taken_on", taken_on)
    .put("pictures", pictures)
    .finish()
  @ledger.scenes.push(Scene { id: admin().post("/scenes", body).int_at("id"), taken_on, pictures })
}

data SceneView is Json { id: Int, taken_on: Date }

// Returns a scene's index, and often that of one which has been sent.
fn World.draw_scene(edit self) -> Int? {
  if @ledger.scenes.is_empty() { return none }

  any_index = @rng.below(@ledger.scenes.size)
  sent = @ledger.scenes.find_where(scene => @ledger.notes.last()?.has_scene(scene.id) == true)
  @pick([any_index, sent else any_index])
}

fn World.correct(edit self) {
  index = @draw_scene() else return
  day = after(@ledger.scenes[index].taken_on, @pick([-3, -2, -1, -1, 0, 1, 1, 2]))
  reply = helpers.correct(@ledger.scenes[index].id, "{day}")
  if @ledger.correct(index, day) is some(code) {
    expect reply.status() == if code == "future_scene" { 400 } else { 409 }
    expect reply.text_at("code") == code
  } else {
    expect reply.status() == 200
  }

  expect items<SceneView>(admin().get("/scenes"))
    == @ledger.scenes.map(scene => SceneView { id: scene.id, taken_on: scene.taken_on })
}

fn World.withdraw(edit self) {
  index = @draw_scene() else return
  expect helpers.withdraw(@ledger.scenes[index].id).status() == 200
  @ledger.scenes[index].is_withdrawn = true
}

fn read_notes(path: Str) -> List<Note> {
  listed(admin().get(path), "id").map(id => json.decode<Note>(admin().get("/notes/{id}").body))
}

fn await_notes(run_id: Int) -> List<Note> {
  helpers.await_run(run_id)
  read_notes("/notes?run_id={run_id}")
}

fn World.run(edit self) { @ledger.judge_run(await_notes(start_run())) }

// What comes in during a run may count as before it or after it, but the same for all of its lines.
fn World.run_with_arrivals(edit self) {
  var seen = copy @ledger
  run_id = start_run()
  var stages = List<Ledger>()
  for _ in 0..3 {
    scenarios.wait(10ms * @rng.below(8))
    if @rng.chance(0.3) { @order() } else { @add_scene() }
    stages.push(@ledger)
  }

  // If the run made any use of an arrival, it has to have seen that and all the earlier ones.
  notes = await_notes(run_id)
  for stage in stages {
    if not notes.all(note => seen.could_issue(note)) { seen = stage }
  }

  seen.judge_run(notes)
  seen.scenes.extend(@ledger.scenes[seen.scenes.size..])
  seen.lines.extend(@ledger.lines[seen.lines.size..])
  @ledger = seen
}

fn World.pass_day(edit self) {
  scenarios.move_clock(24h)
  @ledger.today = after(@ledger.today, 1)
}

fn World.change_prices(edit self) {
  @tile_cents = @pick([0, 70, 100])
  @exclusive_day_cents = @pick([0, 3, 10])
  body = json.object()
    .put("tile_cents", @tile_cents)
    .put("exclusive_day_cents", @exclusive_day_cents)
    .finish()
  expect admin().put("/tariff", body).status() == 200
}

// It's about some tiles of an earlier note, which the line may not hold any more.
fn World.complain(edit self) {
  note = @rng.choice(@ledger.notes) else return
  count = @rng.between(1, min(2, note.deliveries.size))
  about = @rng.sample(note.deliveries, count)
  complaint = Complaint {
    id: 0,
    line_id: note.note.line_id,
    scene_id: about[0].picture.scene_id,
    tiles: about.map(sent => copy sent.tile),
  }

  body = json.object()
    .put("line_id", complaint.line_id)
    .put("scene_id", complaint.scene_id)
    .put("tiles", complaint.tiles)
    .put("reason", "Haze")
    .finish()
  reply = @customer(note.note.customer_id).post("/complaints", body)
  if @ledger.objection(complaint) is some(code) {
    expect reply.status() == 409 and reply.contains(code)
  } else {
    @ledger.complaints.push(Complaint { ..complaint, id: reply.int_at("id") })
  }
}

fn World.decide(edit self) {
  if @ledger.complaints.is_empty() { return }

  // Mostly the oldest that's pending, and otherwise any.
  any_index = @rng.below(@ledger.complaints.size)
  oldest = @ledger.complaints.find_where(one => one.status == "pending") else any_index
  index = @pick([oldest, oldest, oldest, any_index])
  is_upheld = @rng.chance(0.8)
  verdict = if is_upheld { "uphold" } else { "dismiss" }
  status = admin().post("/complaints/{@ledger.complaints[index].id}/{verdict}", "").status()
  is_pending = @ledger.complaints[index].status == "pending"
  expect status == if is_pending { 200 } else { 409 }
  if is_pending { @ledger.decide(index, is_upheld) }
  expect items<Complaint>(admin().get("/complaints?limit=50")) == @ledger.complaints
}

// Any customer tries, but only the line's own may.
fn World.cancel(edit self) {
  if @ledger.lines.is_empty() { return }

  index = @rng.below(@ledger.lines.size)
  (id, owner) = (@ledger.lines[index].id, @ledger.lines[index].customer_id)
  caller = @pick([owner, first_customer_id])
  expect @customer(caller).post("/lines/{id}/cancel", "").status()
    == if caller == owner { 200 } else { 404 }
  if caller == owner { @ledger.lines[index].cancel() }
}

fn World.close(edit self) {
  if @ledger.lines.is_empty() { return }

  // Often one that has had a complaint.
  any_index = @rng.below(@ledger.lines.size)
  disputed = @ledger.lines.find_where(line => @ledger.complaints.last()?.line_id == line.id)
  index = @pick([any_index, disputed else any_index])
  (id, owner) = (@ledger.lines[index].id, @ledger.lines[index].customer_id)
  caller = @pick([owner, owner, first_customer_id])
  expect helpers.close(@customer(caller), id).status() == if caller == owner { 200 } else { 404 }
  if caller == owner { @ledger.close(index) }
}

// How much looser to make a term, if it's given at all. Now and then it's tighter.
fn World.draw_slack(edit self) -> Int? {
  if @rng.chance(0.4) { return none }
  if @rng.chance(0.1) { -1 } else { @pick([0, 1, 1, 3, 10]) }
}

fn World.relax(edit self) {
  if @ledger.lines.is_empty() { return }

  index = @rng.below(@ledger.lines.size)
  line = copy @ledger.lines[index]
  terms = line.terms
  asked = Relaxation {
    first_day: @draw_slack().map(slack => after(terms.first_day, -slack)),
    last_day: @draw_slack().map(slack => after(terms.last_day, slack)),
    max_cloud: @draw_slack().map(slack => min(terms.max_cloud + slack, 100)),
    min_sharpness: @draw_slack().map(slack => max(terms.min_sharpness - slack, 0)),
    max_spread_days: match terms.max_spread_days {
      some(days) => @draw_slack().map(slack => max(days + slack, 0))
      none => if @rng.chance(0.1) { some(3_650) } else { none }
    },
  }

  reply = helpers.relax(@customer(line.customer_id), line.id, json.encode(asked))
  if @ledger.lines[index].relax(asked) is some(code) {
    expect reply.status() == 409 and reply.text_at("code") == code
  } else {
    expect reply.status() == 200
  }
}

table Step      | weight: F64 {
  order         | 3.0
  add_scene     | 6.0
  run           | 4.0
  pass_day      | 2.0
  change_prices | 0.5
  complain      | 3.0
  decide        | 2.5
  cancel        | 1.0
  relax         | 2.0
  close         | 1.0
  correct       | 2.5
  withdraw      | 0.7
}

fn World.take_step(edit self) {
  match Step.all[@rng.weighted(Step.all.map(step => step.weight)) else panic("steps have weight")] {
    :order => @order()
    :add_scene => @add_scene()
    :run => @run()
    :pass_day => @pass_day()
    :change_prices => @change_prices()
    :complain => @complain()
    :decide => @decide()
    :cancel => @cancel()
    :relax => @relax()
    :close => @close()
    :correct => @correct()
    :withdraw => @withdraw()
  }
}

// ## What the server shows

data SlotView is Json { tile: Text, state: Text, scene_id: Int?, taken_on: Date? }

fn total(path: Str) -> Int { listed(admin().get(path), "cents").sum() }

fn World.compare_line(self, line: Line) {
  shown = items<SlotView>(@customer(line.customer_id).get("/lines/{line.id}/tiles"))
  expect shown == line.slots.map(slot => SlotView {
    tile: slot.tile,
    state: slot.state(),
    scene_id: slot.held?.scene_id,
    taken_on: slot.held?.taken_on,
  })

  days = shown.filter_map(slot => slot.taken_on)
  expect days.all(day => line.terms.first_day <= day <= line.terms.last_day)
  if line.terms.max_spread_days is some(spread) {
    expect days.all(one => days.all(other => one <= after(other, spread)))
  }

  summary = @customer(line.customer_id).get("/lines/{line.id}")
  expect summary.text_at("status") == line.status(@ledger.today)
  expect json.decode<Terms>(summary.json_at("terms")) == line.terms
  expect json.decode<Terms>(summary.json_at("ordered_terms")) == line.ordered_terms
  for state in ["wanted", "delivered", "reopened", "canceled", "credited"] {
    expect summary.int_at("tiles.{state}") == line.slots.count(slot => slot.state() == state)
  }

  // This goes by the server's replies alone.
  if summary.text_at("status") == "closed" {
    expect total("/notes?line_id={line.id}") - total("/credits?line_id={line.id}")
      == summary.int_at("tile_cents") * summary.int_at("tiles.delivered")
  }
}

data PictureView is Json { tile: Text, is_withdrawn: Bool }

fn World.compare_pictures(self, scene: Scene) {
  expect items<PictureView>(admin().get("/scenes/{scene.id}/pictures"))
    == scene.pictures.map(one => {
      PictureView { tile: one.tile, is_withdrawn: @ledger.is_withdrawn(scene, one.tile) }
    })
}

fn World.compare_bills(edit self) {
  first_day = after(@ledger.today, -@pick([0, 1, 2, 30]))
  last_day = after(first_day, @pick([0, 1, 30]))
  (first, last) = ("{first_day}", "{last_day}")
  bills = @ledger.bills(first_day, last_day)
  expect items<Bill>(helpers.bills(admin(), first, last)) == bills

  id = first_customer_id + @rng.below(@customers.size)
  expect items<Bill>(helpers.bills(@customer(id), first, last))
    == bills.filter(bill => bill.customer_id == id)
}

// Nobody pays twice, or shares an exclusive scene. This goes by the notes alone, and not by the
// ledger's idea of a good run.
fn expect_no_harm(ledger: Ledger) {
  for line in ledger.lines {
    notes = ledger.notes.filter(one => one.note.line_id == line.id)
    ever_sent = Set.of(notes.flat_map(one => one.deliveries.map(sent => copy sent.tile)))
    expect notes.sum(one => one.note.cents) == line.price * ever_sent.size
  }

  for ours in ledger.notes {
    days = ledger.line(ours.note.line_id).terms.exclusive_days
    for theirs in ledger.notes {
      if days > 0
          and theirs.note.customer_id != ours.note.customer_id
          and theirs.deliveries.any(sent => ours.has_scene(sent.picture.scene_id)) {
        expect theirs.note.issued_at >= ours.note.issued_at + 24h * days
      }
    }
  }
}

fn World.new(seed: u64) -> World {
  World {
    rng: random.new(seed),
    ledger: Ledger { today: time.date(Clock.now()) },
    customers: ["ann", "bo", "cy"].map(name => sign_up(name)),
  }
}

// Returns the ledger at the end.
fn play(seed: u64, steps: Int) -> Ledger {
  var world = World(seed)
  for _ in 0..steps {
    before = copy world.ledger.lines
    world.take_step()
    world.compare_bills()
    expect items<Credit>(admin().get("/credits"))
      == world.ledger.credits.map(((_, one)) => copy one)
    expect items<Gap>(admin().get("/gaps?limit=50")) == world.ledger.gaps()
    for i, line in world.ledger.lines {
      if before.get(i) != line { world.compare_line(line) }
    }
  }

  for line in world.ledger.lines { world.compare_line(line) }
  for scene in world.ledger.scenes { world.compare_pictures(scene) }
  expect read_notes("/notes") == world.ledger.notes
  expect_no_harm(world.ledger)
  world.ledger
}

test "the server agrees with the ledger over a whole history" (seed: u64) {
  set_time_limit(5m)
  with_server(() => { _ = play(seed, 79) })
}

test "a run that overlaps new scenes and orders acts as if it took no time" (seed: u64) {
  set_time_limit(5m)
  with_server(() => {
    var world = World(seed)
    for _ in 0..5 {
      world.order()
      world.order()
      world.add_scene()
      world.run_with_arrivals()
    }

    world.run()
    expect_no_harm(world.ledger)
  })
}

// If this fails after a change to the steps, find another seed, and see that it isn't hard to.
test "a history reaches the hard cases" {
  set_time_limit(5m)
  with_server(() => {
    ledger = play(32, 79)
    for kind in ["first", "replacement", "retake"] {
      expect ledger.notes.any(note => note.deliveries.any(sent => sent.kind == kind))
    }

    expect ledger.lines.any(line => not line.is_closed and line.slots.any(slot => slot.is_canceled))
    expect ledger.gaps().any(gap => not gap.retake.is_empty())

    // A scene was withdrawn after it was sent, and one was corrected.
    expect ledger.scenes.any(scene => {
      scene.is_withdrawn and ledger.notes.any(note => note.has_scene(scene.id))
    })

    expect ledger.notes.flat_map(note => note.deliveries.map(sent => sent.picture)).any(sent => {
      ledger.scenes.any(scene => scene.id == sent.scene_id and scene.taken_on != sent.taken_on)
    })

    expect ledger.notes.any(ours => {
      ours.note.exclusive_until is not none and ledger.notes.any(theirs => {
        theirs.note.customer_id != ours.note.customer_id
          and theirs.deliveries.any(sent => ours.has_scene(sent.picture.scene_id))
      })
    })
  })
}

test "a history reaches a credit after closing" {
  set_time_limit(5m)
  with_server(() => {
    ledger = play(14, 79)
    expect ledger.lines.any(line => ledger.credits.count(((_, one)) => one.line_id == line.id) > 1)
  })
}

test "a history reaches a picture that only relaxed terms allow" {
  set_time_limit(5m)
  with_server(() => {
    ledger = play(1, 79)
    expect ledger.notes.any(note => {
      ordered = ledger.line(note.note.line_id).ordered_terms
      note.deliveries.any(sent => sent.picture.cloud > ordered.max_cloud)
    })
  })
}
