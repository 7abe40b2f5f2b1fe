// Reads what the planner is told about a line.
import sql { Row }
import time { Date }
import server/db { Tx }
import server/row
import ../access
import ../grid { Picture, Tile }
import ../lines { SlotState }
import ../planner { Delivery, Slot }
import ../rights { Sale }
import ../terms { Terms }

pub data TilePicture { tile: Tile, picture: Picture, is_withdrawn: Bool }
pub TilePicture is Row

// The pictures to choose from.
pub data Stock {
  pictures: Map<Tile, List<Picture>> = Map(),
  withdrawn: Map<Tile, Set<Int>> = Map(),
  scene_ids: Set<Int> = Set(),
}

pub fn Stock.add(edit self, found: TilePicture) {
  @pictures.get_or_insert(found.tile, []).push(found.picture)
  _ = @scene_ids.add(found.picture.scene_id)
  if found.is_withdrawn {
    _ = @withdrawn.get_or_insert(found.tile, Set()).add(found.picture.scene_id)
  }
}

// Returns the pictures that a plan would send, as they are now.
pub fn proposed_stock(edit tx: Tx, proposal: [Delivery]) -> Stock {
  var stock = Stock {}
  for found in tx.all<TilePicture>("""
    select * from {access.for_run().pictures} where (scene_id, tile) in (
      select * from unnest(
        {proposal.map(sent => sent.picture.scene_id)}::int8[],
        {proposal.map(sent => sent.tile)}::text[]))
    """) {
    stock.add(found)
  }

  stock
}

// All that the planner is told.
pub data Situation { line: planner.Line, slots: List<Slot>, sales: List<Sale>, now: Moment }

pub fn Situation.plan(self) -> List<Delivery> {
  planner.plan(@line, @slots, @sales, @now).filter_map(delivery => delivery)
}

// The tiles that are waiting for a replacement, and the terms that those have to meet. It's
// compared whole, to see if either has changed.
pub data AwaitedReplacements { tiles: List<Tile>, terms: Terms }

pub fn Situation.awaited(self) -> AwaitedReplacements? {
  tiles = @slots.filter_map(slot => if slot.state is :reopened { some(slot.tile) } else { none })
  if tiles.is_empty() { none } else { AwaitedReplacements { tiles, terms: @line.terms } }
}

pub fn is_closed(edit tx: Tx, line_id: Int) -> Bool {
  row.required(tx.one<Bool>("select is_closed from {access.for_run().lines} where id = {line_id}"))
}

pub fn load_line(edit tx: Tx, line_id: Int) -> planner.Line {
  row.required(tx.one<planner.Line>("select * from {access.for_run().lines} where id = {line_id}"))
}

pub fn load(edit tx: Tx, line_id: Int, take stock: Stock) -> Situation {
  line = load_line(edit tx, line_id)
  sales = load_sales(edit tx, stock.scene_ids)

  // All copies of the server go by the database's clock.
  now = row.required(tx.one<Moment>("select now()"))
  Situation { line, slots: load_slots(edit tx, line_id, stock), sales, now }
}

data SlotRow is Row { tile: Tile, state: SlotState, taken_on: Date? }

fn SlotRow.planner_state(self) -> planner.State? {
  match @state {
    :wanted => :wanted
    :reopened => :reopened
    :canceled | :credited => none
    :delivered => :delivered(@taken_on else panic("a constraint gives a delivered slot a date"))
  }
}

fn load_slots(edit tx: Tx, line_id: Int, take stock: Stock) -> List<Slot> {
  var slots = List<Slot>()
  for slot in tx.all<SlotRow>(
    "select * from {access.for_run().slots} where line_id = {line_id} order by tile"
  ) {
    state = slot.planner_state() else continue
    slots.push(Slot {
      tile: slot.tile,
      state,
      pictures: stock.pictures.swap_remove(slot.tile) else [],
      withdrawn: stock.withdrawn.swap_remove(slot.tile) else Set(),
    })
  }

  slots
}

// Returns one sale for each scene and customer, with the latest end of an exclusive period.
fn load_sales(edit tx: Tx, scene_ids: Set<Int>) -> List<Sale> {
  all = access.for_run()
  tx.all<Sale>("""
    select sale.scene_id, note.customer_id, max(note.exclusive_until) as exclusive_until
    from {all.sales} sale join {all.notes} note on note.id = sale.note_id
    where sale.scene_id = any({scene_ids.keys()})
    group by sale.scene_id, note.customer_id
    """)
}
