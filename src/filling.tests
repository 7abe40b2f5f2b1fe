import keys
import server/scenarios
import server/test_db
import ./helpers {
  Wanted, add_scene, charges, correct, day, held, order_line, past_dates, server_keys, sign_up,
  with_server,
}

with scenarios
with Keys, keys.KeyChecks = server_keys()

// It may be the line's last try, which would put it in `failed_lines`.
test "a try doesn't fail if its line is closed while it's planned" {
  with_server(() => {
    ann = sign_up("ann")
    line = order_line(ann, [1])
    helpers.run()
    add_scene("2027-02-10", [1])
    with db.Pool = db.new_pool(), db.Db = test_db.of_scene() {
      archive = db.snapshot(tx => agenda(edit tx)).archive
      found = db.snapshot(tx => survey(edit tx, line, archive)) else panic("scene 1 would do")
      proposal = found.plan()
      expect proposal.size == 1 and helpers.close(ann, line).status() == 200
      db.transaction(tx => confirm(edit tx, 1, line, archive, proposal, found.owed()))
    }

    expect charges(ann).is_empty()
  })
}

// These two take run 1's steps by hand, so that a correction can come between any two of them.
fn begin() -> Archive {
  with db.Pool = db.new_pool(), db.Db = test_db.of_scene() {
    db.snapshot(tx => agenda(edit tx)).archive
  }
}

fn take_turn(line: Int, archive: Archive, before_saving: fn()) {
  with db.Pool = db.new_pool(), db.Db = test_db.of_scene() {
    found = db.snapshot(tx => survey(edit tx, line, archive)) else return
    proposal = found.plan()
    before_saving()
    if not proposal.is_empty() {
      db.transaction(tx => confirm(edit tx, 1, line, archive, proposal, found.owed()))
    }
  }
}

fn move(scene: Int, offset: Int) { expect correct(scene, day(offset)).status() == 200 }

test "a plan isn't saved if its scene has been corrected" {
  offset = each(-14, -5)
  with_server(() => {
    ann = sign_up("ann")
    line = order_line(ann, [1], past_dates())
    helpers.run()
    add_scene(day(-15), [1])
    expect take_turn(line, begin(), () => move(1, offset)) fails error.Error { status: 503, .. }
    expect charges(ann).is_empty()
  })
}

test "a plan isn't saved if a correction has taken what the line holds too far from it" {
  with_server(() => {
    line = order_line(sign_up("ann"), [1, 2], Wanted { max_spread_days: 1 })
    add_scene(day(-15), [1])
    helpers.run()
    add_scene(day(-14), [2])
    expect take_turn(line, begin(), () => move(1, -16)) fails error.Error { status: 503, .. }
    expect held(line) == "1 -"
  })
}

test "a scene that's corrected after an exclusive line's turn doesn't go to a later line" {
  first_date = each(-25, -15)  // The second is corrected away and back.
  with_server(() => {
    exclusive = order_line(sign_up("ann"), [1], Wanted { ..past_dates(), exclusive_days: 1 })
    ordinary = order_line(sign_up("bo"), [1, 2])
    helpers.run()
    add_scene(day(first_date), [1])
    add_scene(day(-16), [2])
    move(2, -15)  // A correction from before the run doesn't hold a scene back.

    archive = begin()
    move(1, -25)
    take_turn(exclusive, archive, () => {})
    move(1, -15)
    move(2, -15)  // Nor does giving it the date that it has.
    take_turn(ordinary, archive, () => {})
    expect held(ordinary) == "- 2"

    helpers.run()
    expect held(exclusive) == "1" and held(ordinary) == "- 2"
  })
}

test "a line isn't billed for new ground while a corrected scene could replace its tile" {
  (first_date, is_mid_plan) = each((-18, false), (-25, false), (-25, true))
  with_server(() => {
    ann = sign_up("ann")
    line = order_line(ann, [1, 2], Wanted { ..past_dates(), max_spread_days: 1 })
    add_scene(day(-18), [1])
    helpers.run()
    helpers.uphold(helpers.complain(ann, line, 1, [1]))
    add_scene(day(-12), [2])
    add_scene(day(first_date), [1])

    archive = begin()
    if not is_mid_plan { move(3, -17) }
    take_turn(line, archive, () => move(3, -17))
    expect held(line) == "- -"

    helpers.run()
    expect held(line) == "3 -" and charges(ann) == [100, 0]
  })
}

test "a replacement doesn't wait for a corrected scene that's of other tiles or dates" {
  with_server(() => {
    ann = sign_up("ann")
    line = order_line(ann, [1], Wanted { ..past_dates(), max_spread_days: 1 })
    add_scene(day(-18), [1])
    helpers.run()
    helpers.uphold(helpers.complain(ann, line, 1, [1]))
    add_scene(day(-12), [1])
    add_scene(day(-12), [2])

    archive = begin()
    move(1, -9)
    move(3, -13)
    take_turn(line, archive, () => {})
    expect held(line) == "2"
  })
}
