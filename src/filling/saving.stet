// Saves a plan as a delivery note.
import sql { Row }
import server/db { Tx }
import server/row
import ../access
import ../planner { Delivery }
import ./loading { Situation }

pub fn issue_note(
  edit tx: Tx,
  run_id: Int,
  line_id: Int,
  situation: Situation,
  deliveries: [Delivery],
) {
  (line, now) = (situation.line, situation.now)
  note_id = row.required(tx.execute_one<Int>("""
    insert into {access.for_run().notes} (customer_id, line_id, run_id, issued_at, exclusive_until, cents)
    values ({line.customer_id}, {line_id}, {run_id}, {now}, {line.terms.exclusive_until(now)},
      {deliveries.sum(sent => sent.cents)})
    returning id
    """))
  save_deliveries(edit tx, note_id, line_id, deliveries)
}

data SaleRow is Row { scene_id: Int, note_id: Int }
data DeliveryRow is Row { note_id: Int, line_id: Int, delivery: Delivery }

fn save_deliveries(edit tx: Tx, note_id: Int, line_id: Int, deliveries: [Delivery]) {
  all = access.for_run()
  by_scene = deliveries.group_by(sent => (sent.picture.scene_id, sent.picture.taken_on))
  for (scene_id, taken_on), from_scene in by_scene {
    tx.insert(all.sales, SaleRow { scene_id, note_id })
    tx.must_change("""
      update {all.slots} set state = 'delivered', scene_id = {scene_id}, taken_on = {taken_on}
      where line_id = {line_id} and tile = any({from_scene.map(sent => sent.tile)})
      """)
  }

  rows = deliveries.map(delivery => DeliveryRow { note_id, line_id, delivery })
  _ = tx.insert_all(all.deliveries, rows)
}
