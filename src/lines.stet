// How far each line has been filled, and what its customer can do if it falls short. A line has a
// slot for each of its tiles.
import error
import json { Json }
import sql { Row }
import time { Date }
import server/db { Tx }
import server/http { MaybeStaff }
import server/row_ids { Id }
import server/verbs { Verbs }
import ./access { Orders }
import ./credits
import ./grid { Tile }
import ./terms { Relaxation, Terms }

pub fn add_routes(edit router: http.Router<Text>) {
  router.query("GET /lines/:id", show_line)
  router.query("GET /lines/:id/tiles", list_tiles)
  router.change("POST /lines/:id/cancel", cancel)
  router.change("POST /lines/:id/relax", relax)
  router.change("POST /lines/:id/close", close)
}

// A reopened slot has been paid for, and lost its picture to a complaint. On a closed line, it's
// credited instead.
pub type SlotState = wanted | delivered | reopened | canceled | credited
SlotState is Json
pub SlotState is Row

// How many of a line's slots are in each state.
pub data Counts { wanted: Int, delivered: Int, reopened: Int, canceled: Int, credited: Int }
Counts is Row

pub type Status = open | expired | complete | canceled | closed

pub data Line {
  id: Int,
  order_id: Int,
  terms: Terms,
  ordered_terms: Terms,
  tile_cents: Int,
  status: Status,
  tiles: Counts,
}

pub Line is Json

data LineRow is Row {
  id: Int,
  order_id: Int,
  terms: Terms,
  ordered_terms: json.AsText<Terms>?,  // none until it's first relaxed
  tile_cents: Int,
  is_closed: Bool,
  tiles: Counts,
}

fn LineRow.status(self, today: Date) -> Status {
  if @is_closed { return :closed }
  if @tiles.wanted == 0 and @tiles.reopened == 0 {
    return if @tiles.canceled > 0 { :canceled } else { :complete }
  }

  if today <= @terms.last_day { :open } else { :expired }
}

fn LineRow.view(self) -> Line {
  status = @status(time.date(Clock.now()))
  Line {
    id: @id,
    order_id: @order_id,
    terms: @terms,
    ordered_terms: @ordered_terms?.value else @terms,
    tile_cents: @tile_cents,
    status,
    tiles: @tiles,
  }
}

fn counted_lines(user: MaybeStaff<Text>) -> sql.Rows<LineRow> {
  """
    select line.*, counts.* from {access.visible_lines(user)} line, lateral (
      select count(*) filter (where slot.state = 'wanted') as wanted,
        count(*) filter (where slot.state = 'delivered') as delivered,
        count(*) filter (where slot.state = 'reopened') as reopened,
        count(*) filter (where slot.state = 'canceled') as canceled,
        count(*) filter (where slot.state = 'credited') as credited
      from {access.visible_slots(user)} slot where slot.line_id = line.id) counts
    """
}

pub fn of_order(user: MaybeStaff<Text>, edit tx: Tx, order_id: Id<Orders>) -> List<Line> {
  tx.all<LineRow>(
    "select * from {counted_lines(user)} line where order_id = {order_id} order by id"
  ).map(line => line.view())
}

fn show_line(user: MaybeStaff<Text>, edit tx: Tx, id: Int) -> Line {
  error.found(tx.find<LineRow>(counted_lines(user), id)).view()
}

// Gives up the tiles that have never been delivered. Those that are paid for are still owed.
fn cancel(user: MaybeStaff<Text>, edit tx: Tx, id: Int) -> Line {
  check_own_line(user, edit tx, id)
  cancel_wanted_tiles(user, edit tx, id)
  show_line(user, edit tx, id)
}

// Ends the line for good, and credits the tiles that it was still owed.
fn close(user: MaybeStaff<Text>, edit tx: Tx, id: Int) -> Line {
  check_own_line(user, edit tx, id)
  tx.execute(
    "update {access.own_lines(user)} set is_closed = true where id = {id} and not is_closed"
  )
  credits.settle_as_customer(user, edit tx, id)
  cancel_wanted_tiles(user, edit tx, id)
  show_line(user, edit tx, id)
}

// Fails with 404 if it's anyone else's, even for staff, who can read it.
fn check_own_line(user: MaybeStaff<Text>, edit tx: Tx, id: Int) {
  _ = error.found(tx.one<Int>("select id from {access.own_lines(user)} where id = {id}"))
}

fn cancel_wanted_tiles(user: MaybeStaff<Text>, edit tx: Tx, id: Int) {
  tx.execute("""
    update {access.own_slots(user)} set state = 'canceled' where line_id = {id} and state = 'wanted'
    """)
}

data Relaxable is Row { terms: Terms, is_closed: Bool }

fn relax(user: MaybeStaff<Text>, edit tx: Tx, id: Int, asked: Relaxation) -> Line {
  lines = access.own_lines(user)
  line = error.found(tx.one<Relaxable>("select * from {lines} where id = {id}"))
  if line.is_closed {
    fail error.conflict("That line is closed.", code: "line_closed")
  }

  eased = line.terms.relaxed(asked)
    else fail error.conflict("Each term must be the same or looser.", code: "not_looser")
  if eased != line.terms {
    tx.must_change("""
      update {lines}
      set first_day = {eased.first_day}, last_day = {eased.last_day}, max_cloud = {eased.max_cloud},
        min_sharpness = {eased.min_sharpness}, max_spread_days = {eased.max_spread_days},
        ordered_terms = coalesce(ordered_terms, {json.AsText(line.terms)})
      where id = {id}
      """)
  }

  show_line(user, edit tx, id)
}

data SlotView is Json, Row { tile: Tile, state: SlotState, scene_id: Int?, taken_on: Date? }
data Tiles is Json { items: List<SlotView> }

fn list_tiles(user: MaybeStaff<Text>, edit tx: Tx, id: Int) -> Tiles {
  items = tx.all<SlotView>(
    "select * from {access.visible_slots(user)} where line_id = {id} order by tile"
  )

  // Every line has a tile, so this one doesn't exist or is someone else's.
  if items.is_empty() { fail error.not_found() }
  Tiles { items }
}
