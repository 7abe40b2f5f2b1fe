import keys
import server/scenarios
import server/test_db
import ./helpers {
  Wanted, add_scene, charges, correct, day, held, order_line, past_dates, server_keys, sign_up,
  with_server,
}

with scenarios
with Keys, keys.KeyChecks = server_keys()

// It may be the line's last try, which would put it in `failed_lines`.
test "a try doesn't fail if its line is closed while it's planned" {
  with_server(() => {
    ann = sign_up("ann")
    line = order_line(ann, [1])
    helpers.run()
    add_scene("2027-02-10", [1])
    with db.Pool = db.new_pool(), db.Db = test_db.of_scene() {
      archive = db.snapshot(tx => agenda(edit tx)).archive
      found = db.snapshot(tx => survey(edit tx, line, archive)) else panic("scene 1 would do")
      proposal = found.situation.plan()
      expect proposal.size == 1 and helpers.close(ann, line).status() == 200
      expect db.transaction(tx => confirm(edit tx, 1, line, archive, found, proposal))
    }

    expect charges(ann).is_empty()
  })
}

// These two take run 1's steps by hand, so that a correction can come between any two of them.
fn begin() -> Archive {
  with db.Pool = db.new_pool(), db.Db = test_db.of_scene() {
    db.snapshot(tx => agenda(edit tx)).archive
  }
}

fn take_turn(line: Int, archive: Archive, before_saving: fn()) {
  with db.Pool = db.new_pool(), db.Db = test_db.of_scene() {
    found = db.snapshot(tx => survey(edit tx, line, archive)) else return
    proposal = found.situation.plan()
    before_saving()
    if not proposal.is_empty() and not found.holds_back(proposal) {
      _ = db.transaction(tx => confirm(edit tx, 1, line, archive, found, proposal))
    }
  }
}

fn move(scene: Int, offset: Int) { expect correct(scene, day(offset)).status() == 200 }

test "a plan isn't saved if its scene has been corrected" {
  offset = each(-14, -5)
  with_server(() => {
    ann = sign_up("ann")
    line = order_line(ann, [1], past_dates())
    helpers.run()
    add_scene(day(-15), [1])
    expect take_turn(line, begin(), () => move(1, offset)) fails error.Error { status: 503, .. }
    expect charges(ann).is_empty()
  })
}

test "a plan isn't saved if a correction has taken what the line holds too far from it" {
  with_server(() => {
    line = order_line(sign_up("ann"), [1, 2], Wanted { max_spread_days: 1 })
    add_scene(day(-15), [1])
    helpers.run()
    add_scene(day(-14), [2])
    expect take_turn(line, begin(), () => move(1, -16)) fails error.Error { status: 503, .. }
    expect held(line) == "1 -"
  })
}

test "a scene that's corrected after an exclusive line's turn doesn't go to a later line" {
  first_date = each(-25, -15)  // The second is corrected away and back.
  with_server(() => {
    exclusive = order_line(sign_up("ann"), [1], Wanted { ..past_dates(), exclusive_days: 1 })
    ordinary = order_line(sign_up("bo"), [1, 2])
    helpers.run()
    add_scene(day(first_date), [1])
    add_scene(day(-16), [2])
    move(2, -15)  // A correction from before the run doesn't hold a scene back.

    archive = begin()
    move(1, -25)
    take_turn(exclusive, archive, () => {})
    move(1, -15)
    move(2, -15)  // Nor does giving it the date that it has.
    take_turn(ordinary, archive, () => {})
    expect held(ordinary) == "- 2"

    helpers.run()
    expect held(exclusive) == "1" and held(ordinary) == "- 2"
  })
}

test "a line isn't billed for new ground while a corrected scene could replace its tile" {
  (first_date, is_mid_plan) = each((-18, false), (-25, false), (-25, true))
  with_server(() => {
    ann = sign_up("ann")
    line = order_line(ann, [1, 2], Wanted { ..past_dates(), max_spread_days: 1 })
    add_scene(day(-18), [1])
    helpers.run()
    helpers.uphold(helpers.complain(ann, line, 1, [1]))
    add_scene(day(-12), [2])
    add_scene(day(first_date), [1])

    archive = begin()
    if not is_mid_plan { move(3, -17) }
    take_turn(line, archive, () => move(3, -17))
    expect held(line) == "- -"

    helpers.run()
    expect held(line) == "3 -" and charges(ann) == [100, 0]
  })
}

test "a replacement doesn't wait for a corrected scene that's of other tiles or dates" {
  with_server(() => {
    ann = sign_up("ann")
    line = order_line(ann, [1], Wanted { ..past_dates(), max_spread_days: 1 })
    add_scene(day(-18), [1])
    helpers.run()
    helpers.uphold(helpers.complain(ann, line, 1, [1]))
    add_scene(day(-12), [1])
    add_scene(day(-12), [2])

    archive = begin()
    move(1, -9)
    move(3, -13)
    take_turn(line, archive, () => {})
    expect held(line) == "2"
  })
}

// What became of a scene before a line was ordered, and which of Ann's lines may be sent it.
table Fate            | suits_ordinary: Bool | suits_exclusive: Bool {
  unsold              | true                 | true
  too_old             | false                | false
  too_new             | false                | false
  cloudy              | false                | false
  blurred             | false                | false
  withdrawn           | false                | false
  sold_to_bo          | true                 | false
  reserved_by_bo      | false                | false
  once_reserved_by_bo | true                 | false
  sold_to_ann         | true                 | true
  reserved_by_ann     | true                 | true
}

// Registers a scene of tile 1, and orders its other tile if it's to be sold.
fn add_fated_scene(id: Int, fate: Fate, ann: scenarios.TestClient, bo: scenarios.TestClient) {
  offset = match fate {
    :too_old => -21
    :too_new => -9
    else => [-20, -10, -15, -20, -10][id - 1]
  }

  cloud = if fate == :cloudy { 21 } else { 20 }
  add_scene(day(offset), [1, 100 + id], cloud, if fate == :blurred { 49 } else { 50 })
  match fate {
    :withdrawn => expect helpers.withdraw(id).status() == 200
    :sold_to_bo => _ = order_line(bo, [100 + id])
    :reserved_by_bo => _ = order_line(bo, [100 + id], Wanted { exclusive_days: 2 })
    :once_reserved_by_bo => _ = order_line(bo, [100 + id], Wanted { exclusive_days: 1 })
    :sold_to_ann => _ = order_line(ann, [100 + id])
    :reserved_by_ann => _ = order_line(ann, [100 + id], Wanted { exclusive_days: 2 })
    else => {}
  }
}

// Returns the scenes whose pictures are loaded for the line's first tile.
fn loaded_scenes(line: Int) -> List<Int>? {
  archive = begin()
  with db.Pool = db.new_pool(), db.Db = test_db.of_scene() {
    found = try db.snapshot(tx => survey(edit tx, line, archive))
    found.situation.slots[0].pictures.map(picture => picture.scene_id).sorted()
  }
}

// The search goes another way if there are many scenes that the line isn't barred from.
fn expect_only_usable_scenes_loaded(fates: [Fate], has_many_others: Bool) {
  with_server(() => {
    (ann, bo) = (sign_up("ann"), sign_up("bo"))
    for i, fate in fates { add_fated_scene(i + 1, fate, ann, bo) }
    if has_many_others {
      for _ in 0..=few_scenes { add_scene(day(-15), [2]) }
    }

    helpers.run()
    helpers.pass_days(1)

    for exclusive_days in [0, 1] {
      line = order_line(ann, [1], Wanted { ..past_dates(), exclusive_days })
      usable = List.filled_by(fates.size, i => i + 1).filter(id => {
        if exclusive_days > 0 {
          fates[id - 1].suits_exclusive
        } else {
          fates[id - 1].suits_ordinary
        }
      })

      expect loaded_scenes(line) == if usable.is_empty() { none } else { some(usable) }
    }
  })
}

// Whatever else it loads, it loads again every night.
test "a line's turn loads just the pictures that it may be sent" (
  fates: [Fate; 5],
  has_many_others: Bool,
) {
  set_time_limit(5m)
  expect_only_usable_scenes_loaded(fates, has_many_others)
}

test "a line's turn loads nothing if its only picture can't be sent, whatever the reason" {
  set_time_limit(5m)
  expect_only_usable_scenes_loaded([each(Fate.all)], each(false, true))
}
