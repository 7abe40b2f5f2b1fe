// Fills a line: loads what the planner needs, and saves what it decides as a delivery note.
import sql { Row }
import time { Date }
import server/db { Tx }
import server/row
import ./access
import ./grid { Picture, Tile }
import ./lines { SlotState }
import ./planner { Delivery, Slot }

data Candidate is Row { line_id: Int, tile: Tile, is_open: Bool, picture: Picture }

// The pictures that might do for each slot. The planner applies the line's limits itself, and
// they're only here so that a run doesn't load the same cloudy pictures every night.
fn candidates() -> sql.Rows<Candidate> {
  all = access.for_run()
  """
    select slot.line_id, slot.tile, slot.is_open,
      picture.scene_id, picture.taken_on, picture.cloud, picture.sharpness
    from {all.lines} line
    join {all.slots} slot on slot.line_id = line.id
    join {all.pictures} picture on picture.tile = slot.tile
    where picture.taken_on between line.first_day and line.last_day
      and picture.cloud <= line.max_cloud and picture.sharpness >= line.min_sharpness
      and (slot.is_open or (slot.state = 'delivered' and line.max_spread_days is not null))
    """
}

// Returns the lines that may have something to gain, in the order in which to fill them.
pub fn lines_to_fill() -> List<Int> {
  db.all<Int>("""
    select id from {access.for_run().lines} line
    where exists (
      select 1 from {candidates()} candidate
      where candidate.line_id = line.id and candidate.is_open)
    order by id
    """)
}

// Does nothing if there's nothing new to deliver, so it's safe to repeat.
pub fn fill_line(edit tx: Tx, run_id: Int, line_id: Int) {
  line = row.required(
    tx.one<planner.Line>("select * from {access.for_run().lines} where id = {line_id}")
  )
  slots = load_slots(edit tx, line_id)
  deliveries = planner.plan(line, slots).filter_map(delivery => delivery)
  if not deliveries.is_empty() { issue_note(edit tx, run_id, line_id, line, deliveries) }
}

data SlotRow is Row { tile: Tile, state: SlotState, taken_on: Date? }
data TilePicture is Row { tile: Tile, picture: Picture }

fn SlotRow.planner_state(self) -> planner.State {
  match @state {
    :wanted => :wanted
    :delivered => :delivered(@taken_on else panic("a constraint gives a delivered slot a date"))
  }
}

fn load_slots(edit tx: Tx, line_id: Int) -> List<Slot> {
  var pictures = Map<Tile, List<Picture>>()
  for found in tx.all<TilePicture>(
    "select * from {candidates()} candidate where line_id = {line_id}"
  ) {
    pictures.get_or_insert(found.tile, []).push(found.picture)
  }

  rows = tx.all<SlotRow>("select * from {access.for_run().slots} where line_id = {line_id}")
  rows.map(slot => Slot {
    tile: slot.tile,
    state: slot.planner_state(),
    pictures: pictures.swap_remove(slot.tile) else [],
  })
}

data DeliveryRow is Row { note_id: Int, line_id: Int, delivery: Delivery }

fn issue_note(edit tx: Tx, run_id: Int, line_id: Int, line: planner.Line, deliveries: [Delivery]) {
  all = access.for_run()
  note_id = row.required(tx.execute_one<Int>("""
    insert into {all.notes} (customer_id, line_id, run_id, issued_at, cents)
    values ({line.customer_id}, {line_id}, {run_id}, {Clock.now()}, {deliveries.sum(sent => sent.cents)})
    returning id
    """))
  _ = tx.insert_all(all.deliveries, deliveries.map(delivery => DeliveryRow {
    note_id,
    line_id,
    delivery,
  }))

  for (scene_id, taken_on), sent in deliveries.group_by(
    one => (one.picture.scene_id, one.picture.taken_on)
  ) {
    tx.must_change("""
      update {all.slots} set state = 'delivered', scene_id = {scene_id}, taken_on = {taken_on}
      where line_id = {line_id} and tile = any({sent.map(one => one.tile)})
      """)
  }
}
