// Finds the pictures that a line might be sent. The planner applies the line's limits, and keeps
// out withdrawn pictures and barred scenes, whatever it's given. They're left out here too so that
// a run doesn't load the same useless pictures every night.
import sql { Row }
import server/db { Tx }
import ../access
import ../grid { Tile }
import ../planner
import ../rights { Sale }
import ./loading { Situation, Stock, TilePicture }

// Returns the line's pictures from the scenes that `may_use` allows. Returns none if no scene has a
// picture of a missing tile that it could be sent.
pub fn find_stock(edit tx: Tx, line_id: Int, may_use: fn(Int) -> Bool) -> Stock? {
  usable = try usable_candidates(edit tx, line_id)
  tiles = tx.all<Tile>("select tile from {access.for_run().slots} where line_id = {line_id}")

  // A tile can have thousands of pictures, and requests wait while a statement's rows are read.
  var stock = Stock {}
  for few in tiles.chunks(50) {
    for found in tx.all<TilePicture>("select * from {usable} candidate where tile = any({few})") {
      if may_use(found.picture.scene_id) { stock.add(found) }
    }
  }

  stock
}

// Whether any of these few scenes has a picture that the line could be sent. It doesn't go through
// `candidates`, so it's quick enough for a transaction that writes.
pub fn has_usable_picture(
  edit tx: Tx,
  line_id: Int,
  situation: Situation,
  scene_ids: [Int],
) -> Bool {
  all = access.for_run()
  barred = find_barred(edit tx, situation.line, all.scenes.where("id = any({scene_ids})"))
  found = tx.one<Int>("""
    select picture.scene_id from {all.lines} line, {all.pictures} picture
    where line.id = {line_id} and picture.scene_id = any({scene_ids.filter(id => not barred.has(id))})
      and picture.tile = any({situation.slots.map(slot => slot.tile)}) and {picture_suits_line}
    limit 1
    """)
  found is not none
}

const picture_suits_line: Sql = """
  not picture.is_withdrawn and picture.taken_on between line.first_day and line.last_day
    and picture.cloud <= line.max_cloud and picture.sharpness >= line.min_sharpness
  """

data Candidate is Row { line_id: Int, is_open: Bool, found: TilePicture }

// The pictures that might do for each slot that's open, or that could be retaken.
pub fn candidates() -> sql.Rows<Candidate> {
  all = access.for_run()
  """
    select slot.line_id, slot.tile, slot.is_open,
      picture.scene_id, picture.taken_on, picture.cloud, picture.sharpness, picture.is_withdrawn
    from {all.lines} line
    join {all.slots} slot on slot.line_id = line.id
    join {all.pictures} picture on picture.tile = slot.tile
    where {picture_suits_line}
      and (slot.is_open or (slot.state = 'delivered' and line.max_spread_days is not null))
    """
}

// Looking up each tile in this many scenes is quicker than passing over a year's pictures of it.
pub const few_scenes = 20

// The line's candidates, without the scenes that it's barred from. Returns none if that leaves no
// picture of a missing tile.
fn usable_candidates(edit tx: Tx, line_id: Int) -> sql.Rows<Candidate>? {
  suitable = candidates().where("line_id = {line_id}")

  // On most nights an open line has no picture to be sent, so find that out before reading any
  // sales.
  if not fills_a_tile(edit tx, suitable) { return none }

  line = loading.load_line(edit tx, line_id)
  all = access.for_run()
  scenes = all.scenes.where("taken_on between {line.terms.first_day} and {line.terms.last_day}")
  barred = find_barred(edit tx, line, scenes)
  if barred.is_empty() { return suitable }

  left = tx.all<Int>(
    "select id from {scenes} where id not in (select unnest({barred}::int8[])) limit {few_scenes + 1}"
  )
  usable = if left.size <= few_scenes {
    suitable.where("scene_id = any({left})")
  } else {
    suitable.where("scene_id not in (select unnest({barred}::int8[]))")
  }

  // Ask again, since those pictures may all have been in barred scenes.
  if fills_a_tile(edit tx, usable) { usable } else { none }
}

fn fills_a_tile(edit tx: Tx, rows: sql.Rows<Candidate>) -> Bool {
  tx.one<Int>("select line_id from {rows} candidate where is_open limit 1") is not none
}

// Like `rights.barred_scenes`, without loading the sales.
fn find_barred(edit tx: Tx, line: planner.Line, scenes: access.All<access.Scenes>) -> List<Int> {
  all = access.for_run()
  is_in_the_way: sql.Fragment<Sale> = if line.terms.is_exclusive() {
    "true"
  } else {
    "note.exclusive_until > now()"
  }

  tx.all<Int>("""
    select id from {scenes} where exists (
      select 1 from {all.sales} sale join {all.notes} note on note.id = sale.note_id
      where sale.scene_id = scene.id and note.customer_id <> {line.customer_id} and {is_in_the_way})
    """)
}
