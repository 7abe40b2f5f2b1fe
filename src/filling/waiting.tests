// Who waits for a scene that's corrected during a run.
import keys
import random
import server/scenarios { TestClient }
import ../helpers {
  Wanted, add_scene, charges, complain, current_dates, day, held, move_scene, order_line,
  past_dates, server_keys, sign_up, uphold, with_server,
}
import ../staging { before_first_save, begin_run, run_during, try_line }

with scenarios
with Keys, keys.KeyChecks = server_keys()

test "a scene that's corrected after an exclusive line's turn doesn't go to a later line" {
  first_date = each(-25, -15)  // The second is corrected away and back.
  with_server(() => {
    exclusive = order_line(sign_up("ann"), [1], Wanted { ..past_dates(), exclusive_days: 1 })
    ordinary = order_line(sign_up("bo"), [1, 2])
    helpers.run()
    add_scene(day(first_date), [1])
    add_scene(day(-16), [2])
    move_scene(2, -15)  // A correction from before the run doesn't hold a scene back.

    at_start = begin_run()
    move_scene(1, -25)
    expect try_line(exclusive, at_start) == :done
    move_scene(1, -15)
    move_scene(2, -15)  // Nor does giving it the date that it has.
    expect try_line(ordinary, at_start) == :done
    expect held(ordinary) == "- 2"

    helpers.run()
    expect held(exclusive) == "1" and held(ordinary) == "- 2"
  })
}

test "a line isn't billed for new ground while a corrected scene could replace its tile" {
  (first_date, is_mid_plan) = each((-18, false), (-25, false), (-25, true))
  with_server(() => {
    ann = sign_up("ann")
    line = order_line(ann, [1, 2], Wanted { ..past_dates(), max_spread_days: 1 })
    add_scene(day(-18), [1])
    helpers.run()
    uphold(complain(ann, line, 1, [1]))
    add_scene(day(-12), [2])
    add_scene(day(first_date), [1])

    at_start = begin_run()
    if not is_mid_plan { move_scene(3, -17) }
    expect before_first_save(() => try_line(line, at_start), () => move_scene(3, -17)) == :held_back
    expect held(line) == "- -"

    helpers.run()
    expect held(line) == "3 -" and charges(ann) == [100, 0]
  })
}

test "a replacement doesn't wait for a corrected scene that's of other tiles or dates" {
  with_server(() => {
    ann = sign_up("ann")
    line = order_line(ann, [1], Wanted { ..past_dates(), max_spread_days: 1 })
    add_scene(day(-18), [1])
    helpers.run()
    uphold(complain(ann, line, 1, [1]))
    add_scene(day(-12), [1])
    add_scene(day(-12), [2])

    at_start = begin_run()
    move_scene(1, -9)
    move_scene(3, -13)
    expect try_line(line, at_start) == :done
    expect held(line) == "2"
  })
}

fn exclusive_terms() -> Wanted {
  Wanted { ..current_dates(), max_spread_days: 2, exclusive_days: 30 }
}

// Line 1 is Cy's, and goes first in a run once a scene has tile 99. Ann's lines start at line 2.
// Each was sent `sent` from scene 1, 15 days ago, and has lost tile 1.
fn owed_customer(columns: [Int], sent: [Int], terms: Wanted, line_count: Size = 1) -> TestClient {
  _ = order_line(sign_up("cy"), [99], Wanted { exclusive_days: 1 })
  ann = sign_up("ann")
  lines = List.filled_by(line_count, _ => order_line(ann, columns, terms))
  add_scene(day(-15), sent)
  helpers.run()
  for line in lines { uphold(complain(ann, line, 1, [1])) }
  ann
}

// The scene is corrected while Ann's line is planned, or else before her turn.
fn run_with_correction(scene: Int, offset: Int, is_mid_plan: Bool) -> List<Int> {
  if not is_mid_plan { add_scene(day(0), [99]) }
  run_during(() => move_scene(scene, offset))
}

type Flaw = sound | cloudy | blurred | had_by_another | withdrawn

// It may start a run, so the scenes that Ann could be sent have to come afterward.
fn add_flawed_scene(id: Int, offset: Int, columns: [Int], flaw: Flaw) {
  cloud = if flaw == :cloudy { 100 } else { 5 }
  sharpness = if flaw == :blurred { 49 } else { 80 }
  if flaw == :had_by_another {
    // It's too old for Ann while it's sold.
    add_scene(day(-25), columns + [100 + id])
    _ = order_line(sign_up("di"), [100 + id])
    helpers.run()
    move_scene(id, offset)
  } else {
    add_scene(day(offset), columns, cloud, sharpness)
  }

  if flaw == :withdrawn { expect helpers.withdraw(id).status() == 200 }
}

fn last_delivery(customer: TestClient) -> (Text, Int, Text) {
  notes = customer.get("/notes")
  note = customer.get("/notes/{notes.int_at("items.{notes.int_at("items.size") - 1}.id")}")
  (
    note.text_at("deliveries.0.kind"),
    note.int_at("deliveries.0.picture.scene_id"),
    note.text_at("deliveries.0.picture.taken_on"),
  )
}

test "a replacement doesn't wait for a corrected scene that the line can't be sent" {
  flaw: Flaw = each(:cloudy, :blurred, :had_by_another, :withdrawn)
  is_mid_plan = each(false, true)
  with_server(() => {
    (ann, bo) = (owed_customer([1], sent: [1], terms: exclusive_terms()), sign_up("bo"))
    add_flawed_scene(2, -13, [1], flaw)
    add_scene(day(-14), [1, 2])
    _ = order_line(bo, [2])
    expect run_with_correction(2, -12, is_mid_plan).is_empty()
    expect last_delivery(ann) == ("replacement", 3, day(-14)) and charges(ann) == [400, 0]
    expect charges(bo).is_empty()
  })
}

test "a replacement doesn't wait for a corrected scene that's too far from what the line holds" {
  is_mid_plan = each(false, true)
  with_server(() => {
    _ = owed_customer([1, 2], sent: [1, 2], terms: exclusive_terms())
    add_scene(day(-14), [1])
    add_scene(day(-11), [1])
    expect run_with_correction(3, -12, is_mid_plan).is_empty() and held(2) == "2 1"
  })
}

test "a line that waits for a corrected scene is listed, and ordinary lines don't wait for it" {
  is_mid_plan = each(false, true)
  with_server(() => {
    (ann, bo) = (owed_customer([1], sent: [1], terms: exclusive_terms()), sign_up("bo"))
    add_scene(day(-14), [1, 2])
    add_scene(day(-13), [1])
    ordinary = order_line(bo, [2])
    expect run_with_correction(3, -12, is_mid_plan) == [2]
    expect charges(ann) == [400] and held(ordinary) == "2" and charges(bo) == [100]

    helpers.run()
    expect last_delivery(ann) == ("replacement", 3, day(-12)) and charges(ann) == [400, 0]
  })
}

test "a line is listed if its only replacement is in the corrected scene" {
  with_server(() => {
    _ = owed_customer([1], sent: [1], terms: exclusive_terms())
    add_scene(day(-25), [1])
    expect run_with_correction(2, -12, is_mid_plan: false) == [2] and held(2) == "-"
    helpers.run()
    expect held(2) == "2"
  })
}

test "a line with no spread takes its replacement from another scene, and doesn't wait" {
  with_server(() => {
    ann = owed_customer([1], sent: [1], terms: current_dates())
    for offset in [-14, -13] { add_scene(day(offset), [1], 5, 80) }
    expect run_with_correction(3, -12, is_mid_plan: false).is_empty()
    expect last_delivery(ann) == ("replacement", 2, day(-14)) and charges(ann) == [100, 0]
  })
}

test "each line that waits is listed, and one that's owed nothing does without the scene" {
  with_server(() => {
    terms = Wanted { ..current_dates(), max_spread_days: 2 }
    ann = owed_customer([1], sent: [1], terms: terms, line_count: 2)
    for offset in [-14, -13] { add_scene(day(offset), [1], 5, 80) }
    new = order_line(sign_up("bo"), [1], terms)
    expect run_with_correction(3, -12, is_mid_plan: false) == [2, 3]
    expect charges(ann) == [100, 100] and held(new) == "2"

    helpers.run()
    expect held(2) == "3" and held(3) == "3" and charges(ann) == [100, 100, 0, 0]
    expect held(new) == "2"
  })
}

// This knows nothing of which pictures may be sent. It goes by what the next run does.
test "a line waits, and is listed, just when the next run will send it the corrected scene" (
  seed: u64,
) {
  set_time_limit(5m)
  var rng = random.new(seed)
  sent = [1] + rng.sample([2, 3], rng.between(0, 2))
  (corrected, is_mid_plan) = (rng.between(2, 4), rng.chance(0.5))
  with_server(() => {
    _ = owed_customer([1, 2, 3], sent, exclusive_terms())
    flaws = List.filled_by(3, _ => if rng.chance(0.7) { :sound } else { Flaw.all[rng.below(5)] })
    offsets = rng.sample([-19, -18, -17, -16, -14, -13, -12, -11], 4)
    for i, flaw in flaws.sorted_by(flaw => flaw != :had_by_another) {
      add_flawed_scene(2 + i, offsets[i], rng.sample([1, 2, 3], rng.between(1, 3)), flaw)
    }

    before = held(2)
    listed = run_with_correction(corrected, offsets[3], is_mid_plan)
    first = held(2)
    helpers.run()
    second = held(2)
    expect not first.contains("{corrected}")
    if not listed.is_empty() {
      expect listed == [2] and first == before and second.contains("{corrected}")
    } else if first != before or not is_mid_plan {
      // With nothing to save, her turn would have been over before the correction.
      expect second == first
    }
  })
}
