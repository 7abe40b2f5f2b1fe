// A delivery note says what one run sent to one line, and what that cost. It never changes.
import error
import json { Json }
import sql { Row }
import server/db { Page, Tx }
import server/http { MaybeStaff }
import server/owned
import server/verbs { Verbs }
import ./access
import ./planner { Delivery }

pub fn add_routes(edit router: http.Router<Text>) {
  router.read("GET /notes", list_notes)
  router.query("GET /notes/:id", show_note)
}

data Note is Json, Row {
  id: Int,
  customer_id: Int,
  line_id: Int,
  run_id: Int,
  issued_at: Moment,
  exclusive_until: Moment?,
  cents: Int,
}

data Filter is http.Query { line_id: Int? = none, run_id: Int? = none }

fn list_notes(user: MaybeStaff<Text>, filter: Filter, paging: owned.Wanted<100>) -> Page<Note> {
  var rows = access.visible_notes(user)
  if filter.line_id is some(line_id) { rows = rows.where("line_id = {line_id}") }
  if filter.run_id is some(run_id) { rows = rows.where("run_id = {run_id}") }
  db.page<Note>(rows, "id", paging.page())
}

data NoteWithDeliveries is Json { note: Note, deliveries: List<Delivery> }

fn show_note(user: MaybeStaff<Text>, edit tx: Tx, id: Int) -> NoteWithDeliveries {
  note = error.found(tx.find<Note>(access.visible_notes(user), id))
  deliveries = tx.all<Delivery>(
    "select * from {access.visible_deliveries(user)} where note_id = {id} order by tile"
  )
  NoteWithDeliveries { note, deliveries }
}
