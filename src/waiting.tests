// When a line that's owed a replacement waits for a scene that's corrected during a run.
import keys
import random
import server/scenarios { TestClient }
import ./helpers {
  Wanted, add_scene, charges, complain, correct, day, held, order_line, run_during, server_keys,
  sign_up, uphold, with_server,
}

with scenarios
with Keys, keys.KeyChecks = server_keys()

fn ann_terms() -> Wanted {
  Wanted { first_day: day(-20), last_day: day(10), max_spread_days: 2, exclusive_days: 30 }
}

// Line 1 is Cy's, and goes first in a run once a scene has tile 99. Line 2 is Ann's, which was sent
// `sent` from scene 1, 15 days ago, and has lost tile 1.
fn owed_customer(columns: [Int], sent: [Int]) -> TestClient {
  _ = order_line(sign_up("cy"), [99], Wanted { exclusive_days: 1 })
  ann = sign_up("ann")
  _ = order_line(ann, columns, ann_terms())
  add_scene(day(-15), sent)
  helpers.run()
  uphold(complain(ann, 2, 1, [1]))
  ann
}

// The scene is corrected while Ann's line is planned, or else before her turn.
fn run_with_correction(scene: Int, offset: Int, is_mid_plan: Bool) -> List<Int> {
  if not is_mid_plan { add_scene(day(0), [99]) }
  run_during(() => expect correct(scene, day(offset)).status() == 200)
}

type Flaw = sound | cloudy | blurred | had_by_another | withdrawn

// It may start a run, so the scenes that Ann could be sent have to come afterward.
fn add_flawed_scene(id: Int, offset: Int, columns: [Int], flaw: Flaw) {
  cloud = if flaw == :cloudy { 100 } else { 5 }
  sharpness = if flaw == :blurred { 49 } else { 80 }
  if flaw == :had_by_another {
    // It's too old for Ann while it's sold.
    add_scene(day(-25), columns + [100 + id])
    _ = order_line(sign_up("di"), [100 + id])
    helpers.run()
    expect correct(id, day(offset)).status() == 200
  } else {
    add_scene(day(offset), columns, cloud, sharpness)
  }

  if flaw == :withdrawn { expect helpers.withdraw(id).status() == 200 }
}

fn last_delivery(customer: TestClient) -> (Text, Int, Text) {
  notes = customer.get("/notes")
  note = customer.get("/notes/{notes.int_at("items.{notes.int_at("items.size") - 1}.id")}")
  (
    note.text_at("deliveries.0.kind"),
    note.int_at("deliveries.0.picture.scene_id"),
    note.text_at("deliveries.0.picture.taken_on"),
  )
}

test "a replacement doesn't wait for a corrected scene that the line can't be sent" {
  flaw: Flaw = each(:cloudy, :blurred, :had_by_another, :withdrawn)
  is_mid_plan = each(false, true)
  with_server(() => {
    (ann, bo) = (owed_customer([1], sent: [1]), sign_up("bo"))
    add_flawed_scene(2, -13, [1], flaw)
    add_scene(day(-14), [1, 2])
    _ = order_line(bo, [2])
    expect run_with_correction(2, -12, is_mid_plan).is_empty()
    expect last_delivery(ann) == ("replacement", 3, day(-14)) and charges(ann) == [400, 0]
    expect charges(bo).is_empty()
  })
}

test "a replacement doesn't wait for a corrected scene that's too far from what the line holds" {
  is_mid_plan = each(false, true)
  with_server(() => {
    _ = owed_customer([1, 2], sent: [1, 2])
    add_scene(day(-14), [1])
    add_scene(day(-11), [1])
    expect run_with_correction(3, -12, is_mid_plan).is_empty() and held(2) == "2 1"
  })
}

test "a line that waits for a corrected scene is listed, and ordinary lines don't wait for it" {
  is_mid_plan = each(false, true)
  with_server(() => {
    (ann, bo) = (owed_customer([1], sent: [1]), sign_up("bo"))
    add_scene(day(-14), [1, 2])
    add_scene(day(-13), [1])
    ordinary = order_line(bo, [2])
    expect run_with_correction(3, -12, is_mid_plan) == [2]
    expect charges(ann) == [400] and held(ordinary) == "2" and charges(bo) == [100]

    helpers.run()
    expect last_delivery(ann) == ("replacement", 3, day(-12)) and charges(ann) == [400, 0]
  })
}

test "a line is listed if its only replacement is in the corrected scene" {
  with_server(() => {
    _ = owed_customer([1], sent: [1])
    add_scene(day(-25), [1])
    expect run_with_correction(2, -12, is_mid_plan: false) == [2] and held(2) == "-"
    helpers.run()
    expect held(2) == "2"
  })
}

// This knows nothing of which pictures may be sent. It goes by what the next run does.
test "a line waits, and is listed, just when the next run will send it the corrected scene" (
  seed: u64,
) {
  set_time_limit(5m)
  var rng = random.new(seed)
  sent = [1] + rng.sample([2, 3], rng.between(0, 2))
  (corrected, is_mid_plan) = (rng.between(2, 4), rng.chance(0.5))
  with_server(() => {
    _ = owed_customer([1, 2, 3], sent)
    flaws = List.filled_by(3, _ => if rng.chance(0.7) { :sound } else { Flaw.all[rng.below(5)] })
    offsets = rng.sample([-19, -18, -17, -16, -14, -13, -12, -11], 4)
    for i, flaw in flaws.sorted_by(flaw => flaw != :had_by_another) {
      add_flawed_scene(2 + i, offsets[i], rng.sample([1, 2, 3], rng.between(1, 3)), flaw)
    }

    before = held(2)
    listed = run_with_correction(corrected, offsets[3], is_mid_plan)
    first = held(2)
    helpers.run()
    second = held(2)
    expect not first.contains("{corrected}")
    if not listed.is_empty() {
      expect listed == [2] and first == before and second.contains("{corrected}")
    } else if first != before or not is_mid_plan {
      // With nothing to save, her turn would have been over before the correction.
      expect second == first
    }
  })
}
