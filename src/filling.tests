import keys
import server/scenarios
import server/test_db
import ./helpers {
  Wanted, add_scene, charges, current_dates, day, held, move_scene, order_line, past_dates,
  server_keys, sign_up, with_server,
}
import ./staging { before_first_save, begin_run, try_line }

with scenarios
with Keys, keys.KeyChecks = server_keys()

fn try_during(line: Int, change: concurrent fn()) -> Turn {
  before_first_save(() => try_line(line, begin_run()), change)
}

// It may be the line's last try, which would put it in `failed_lines`.
test "a try doesn't fail if its line is closed while it's planned" {
  with_server(() => {
    ann = sign_up("ann")
    line = order_line(ann, [1])
    helpers.run()
    add_scene("2027-02-10", [1])
    expect try_during(line, () => expect helpers.close(ann, line).status() == 200) == :done
    expect charges(ann).is_empty()
  })
}

test "a plan isn't saved if its scene has been corrected" {
  offset = each(-14, -5)
  with_server(() => {
    ann = sign_up("ann")
    line = order_line(ann, [1], past_dates())
    helpers.run()
    add_scene(day(-15), [1])
    expect try_during(line, () => move_scene(1, offset)) fails error.Error { status: 503, .. }
    expect charges(ann).is_empty()
  })
}

test "a plan isn't saved if a correction has taken what the line holds too far from it" {
  with_server(() => {
    line = order_line(sign_up("ann"), [1, 2], Wanted { max_spread_days: 1 })
    add_scene(day(-15), [1])
    helpers.run()
    add_scene(day(-14), [2])
    expect try_during(line, () => move_scene(1, -16)) fails error.Error { status: 503, .. }
    expect held(line) == "1 -"
  })
}

// What became of a scene before a line was ordered, and which of Ann's lines may be sent it.
table Fate            | suits_ordinary: Bool | suits_exclusive: Bool {
  unsold              | true                 | true
  too_old             | false                | false
  too_new             | false                | false
  cloudy              | false                | false
  blurred             | false                | false
  withdrawn           | false                | false
  sold_to_bo          | true                 | false
  reserved_by_bo      | false                | false
  once_reserved_by_bo | true                 | false
  sold_to_ann         | true                 | true
  reserved_by_ann     | true                 | true
}

// Registers a scene of tile 1, and orders its other tile if it's to be sold.
fn add_fated_scene(id: Int, fate: Fate, ann: scenarios.TestClient, bo: scenarios.TestClient) {
  offset = match fate {
    :too_old => -21
    :too_new => -9
    else => [-20, -10, -15, -20, -10][id - 1]
  }

  cloud = if fate == :cloudy { 21 } else { 20 }
  add_scene(day(offset), [1, 100 + id], cloud, if fate == :blurred { 49 } else { 50 })
  match fate {
    :withdrawn => expect helpers.withdraw(id).status() == 200
    :sold_to_bo => _ = order_line(bo, [100 + id])
    :reserved_by_bo => _ = order_line(bo, [100 + id], Wanted { exclusive_days: 2 })
    :once_reserved_by_bo => _ = order_line(bo, [100 + id], Wanted { exclusive_days: 1 })
    :sold_to_ann => _ = order_line(ann, [100 + id])
    :reserved_by_ann => _ = order_line(ann, [100 + id], Wanted { exclusive_days: 2 })
    else => {}
  }
}

// Returns the scenes whose pictures are loaded for the line's first tile.
fn loaded_scenes(line: Int) -> List<Int>? {
  at_start = begin_run()
  with db.Pool = db.new_pool(), db.Db = test_db.of_scene() {
    found = try db.snapshot(tx => survey(edit tx, line, at_start))
    found.situation.slots[0].pictures.map(picture => picture.scene_id).sorted()
  }
}

// The search goes another way if there are many scenes that the line isn't barred from.
fn expect_only_usable_scenes_loaded(fates: [Fate], has_many_others: Bool) {
  with_server(() => {
    (ann, bo) = (sign_up("ann"), sign_up("bo"))
    for i, fate in fates { add_fated_scene(i + 1, fate, ann, bo) }
    if has_many_others {
      for _ in 0..=search.few_scenes { add_scene(day(-15), [2]) }
    }

    helpers.run()
    helpers.pass_days(1)

    for exclusive_days in [0, 1] {
      line = order_line(ann, [1], Wanted { ..past_dates(), exclusive_days })
      usable = List.filled_by(fates.size, i => i + 1).filter(id => {
        if exclusive_days > 0 {
          fates[id - 1].suits_exclusive
        } else {
          fates[id - 1].suits_ordinary
        }
      })

      expect loaded_scenes(line) == if usable.is_empty() { none } else { some(usable) }
    }
  })
}

// Whatever else it loads, it loads again every night.
test "a line's turn loads just the pictures that it may be sent" (
  fates: [Fate; 5],
  has_many_others: Bool,
) {
  set_time_limit(5m)
  expect_only_usable_scenes_loaded(fates, has_many_others)
}

test "a line's turn loads nothing if its only picture can't be sent, whatever the reason" {
  set_time_limit(5m)
  expect_only_usable_scenes_loaded([each(Fate.all)], each(false, true))
}

// The search goes one way for up to 20 scenes that the line isn't barred from, and another for
// more.
test "a line that's barred from one scene is filled from all of the others" {
  count = each(20, 21, 22)
  with_server(() => {
    (ann, columns) = (sign_up("ann"), List.filled_by(count, i => 10 + i))
    add_scene(day(-15), columns + [99], 5, 80)
    exclusive = order_line(sign_up("bo"), [99], Wanted { ..current_dates(), exclusive_days: 30 })
    helpers.run()
    expect held(exclusive) == "1"

    for column in columns { add_scene(day(-15), [column], 5, 80) }
    line = order_line(ann, columns, current_dates())
    helpers.run()
    expect held(line) == List.filled_by(count, i => "{2 + i}").join(" ")
    expect charges(ann) == [100 * count]
  })
}
