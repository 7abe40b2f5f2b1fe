// A credit note gives back a closed line's price for tiles that it paid for and no longer holds. It
// never changes.
import json { Json }
import sql { Row }
import server/db { Page, Tx }
import server/http { MaybeStaff, Staff }
import server/owned
import server/verbs { Verbs }
import ./access { Lines, Slots }
import ./grid { Tile }

pub fn add_routes(edit router: http.Router<Text>) { router.read("GET /credits", list_credits) }

data Credit is Json, Row {
  id: Int,
  customer_id: Int,
  line_id: Int,
  issued_at: Moment,
  tiles: List<Tile>,
  cents: Int,
}

data Filter is http.Query { line_id: Int? = none }

fn list_credits(user: MaybeStaff<Text>, filter: Filter, paging: owned.Wanted<100>) -> Page<Credit> {
  var rows = access.visible_credits(user)
  if filter.line_id is some(line_id) { rows = rows.where("line_id = {line_id}") }
  db.page<Credit>(rows, "id", paging.page())
}

// The database dates it, as it does a delivery note.
data NewCredit is Row { line_id: Int, tiles: List<Tile>, cents: Int }
data CustomerCredit is Row { customer_id: Int, credit: NewCredit }

pub fn settle_as_customer(user: MaybeStaff<Text>, edit tx: Tx, line_id: Int) {
  lines = access.own_lines(user).read_only()
  due = credit_tiles(edit tx, lines, access.own_slots(user), line_id) else return
  tx.insert(access.own_credits(user), due.credit)
}

pub fn settle_as_staff(staff: Staff<Text>, edit tx: Tx, line_id: Int) {
  lines = access.lines(staff).read_only()
  due = credit_tiles(edit tx, lines, access.slots(staff), line_id) else return
  tx.insert(access.credits(staff), due)
}

data ClosedLine is Row { customer_id: Int, tile_cents: Int }

// Marks a closed line's reopened tiles as credited, and returns the credit note to issue for them.
// Returns none if the line isn't closed, or has no such tiles.
fn credit_tiles<W: sql.Ownership>(
  edit tx: Tx,
  lines: sql.Rows<Lines>,
  slots: sql.Writable<Slots, W>,
  line_id: Int,
) -> CustomerCredit? {
  line = try tx.one<ClosedLine>("select * from {lines} where id = {line_id} and is_closed")
  tiles = tx.all<Tile>(
    "select tile from {slots} where line_id = {line_id} and state = 'reopened' order by tile"
  )
  if tiles.is_empty() { return none }

  tx.must_change(
    "update {slots} set state = 'credited' where line_id = {line_id} and state = 'reopened'"
  )
  credit = NewCredit { line_id, cents: line.tile_cents * tiles.size, tiles }
  CustomerCredit { customer_id: line.customer_id, credit }
}
