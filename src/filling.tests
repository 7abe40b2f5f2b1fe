import keys
import server/scenarios
import server/test_db
import ./helpers { add_scene, charges, order_line, server_keys, sign_up, with_server }

with scenarios
with Keys, keys.KeyChecks = server_keys()

// It may be the line's last try, which would put it in `failed_lines`.
test "a try doesn't fail if its line is closed while it's planned" {
  with_server(() => {
    ann = sign_up("ann")
    line = order_line(ann, [1])
    helpers.run()
    add_scene("2027-02-10", [1])
    with db.Pool = db.new_pool(), db.Db = test_db.of_scene() {
      found = db.snapshot(tx => survey(edit tx, line, Set.of([1]))) else panic("scene 1 would do")
      proposal = found.plan()
      expect proposal.size == 1 and helpers.close(ann, line).status() == 200
      db.transaction(tx => confirm(edit tx, 1, line, proposal, found.owed()))
    }

    expect charges(ann).is_empty()
  })
}
