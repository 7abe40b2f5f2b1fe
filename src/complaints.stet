// A customer complains about pictures that they hold, and an operator decides.
import error
import json { Json }
import sql { Row }
import server/db { Page, Tx }
import server/http { Created, MaybeStaff, Staff }
import server/owned
import server/row
import server/row_ids { Id }
import server/verbs { Verbs }
import ./access { Complaints }
import ./credits
import ./grid { Area, Tile }

pub fn add_routes(edit router: http.Router<Text>) {
  router.with(
    http.Options { max_body: 256 << 10 },
    large => large.change("POST /complaints", complain),
  )
  router.read("GET /complaints", list_complaints)
  router.change("POST /complaints/:id/uphold", uphold)
  router.change("POST /complaints/:id/dismiss", dismiss)
}

type Status = pending | upheld | dismissed
Status is Json
Status is Row

type Reason = Text where 1 <= it.char_count() <= 2_000
data NewComplaint is Json { line_id: Int, scene_id: Int, tiles: Area, reason: Reason }

data Complaint is Json, Row {
  id: Id<Complaints>,
  customer_id: Int,
  line_id: Int,
  scene_id: Int,
  tiles: List<Tile>,
  reason: Text,
  status: Status,
}

fn complain(user: MaybeStaff<Text>, edit tx: Tx, new: NewComplaint) -> Created<Complaint> {
  _ = error.found(tx.one<Int>("select id from {access.own_lines(user)} where id = {new.line_id}"))
  held = row.required(tx.one<Int>("""
    select count(*) from {access.own_slots(user)}
    where line_id = {new.line_id} and scene_id = {new.scene_id} and tile = any({new.tiles})
    """))
  if held < new.tiles.size {
    fail error.conflict("The line doesn't hold all those tiles from that scene.", code: "not_held")
  }

  complaints = access.own_complaints(user)
  pending = tx.one<Int>("""
    select id from {complaints}
    where line_id = {new.line_id} and scene_id = {new.scene_id} and status = 'pending'
      and tiles && {new.tiles}::text[]
    limit 1
    """)
  if pending is not none {
    fail error.conflict("One of those pictures already has a complaint.", code: "already_pending")
  }

  Created(row.required(tx.execute_one<Complaint>("""
    insert into {complaints} (line_id, scene_id, tiles, reason)
    values ({new.line_id}, {new.scene_id}, {new.tiles}::text[], {new.reason})
    returning *
    """)))
}

data Filter is http.Query { status: Status? = none }

fn list_complaints(
  user: MaybeStaff<Text>,
  filter: Filter,
  paging: owned.Wanted<50>,
) -> Page<Complaint> {
  var rows = access.visible_complaints(user)
  if filter.status is some(status) { rows = rows.where("status = {status}") }
  db.page<Complaint>(rows, "id", paging.page())
}

fn uphold(staff: Staff<Text>, edit tx: Tx, id: Int) -> Complaint {
  complaint = decide(staff, edit tx, id, :upheld)

  // Their registered quality can't be trusted now, so no other line gets them either.
  tx.execute("""
    update {access.pictures(staff)} set is_withdrawn = true
    where scene_id = {complaint.scene_id} and tile = any({complaint.tiles})
    """)

  // A tile that has since been retaken from another scene stays as it is.
  tx.execute("""
    update {access.slots(staff)} set state = 'reopened', scene_id = null, taken_on = null
    where line_id = {complaint.line_id} and scene_id = {complaint.scene_id}
      and tile = any({complaint.tiles})
    """)

  // A closed line gets no replacement, so it's credited instead.
  credits.settle_as_staff(staff, edit tx, complaint.line_id)
  complaint
}

fn dismiss(staff: Staff<Text>, edit tx: Tx, id: Int) -> Complaint {
  decide(staff, edit tx, id, :dismissed)
}

fn decide(staff: Staff<Text>, edit tx: Tx, id: Int, status: Status) -> Complaint {
  complaint = error.found(tx.find<Complaint>(access.complaints(staff), id))
  if complaint.status != :pending {
    fail error.conflict("That complaint has been decided.", code: "already_decided")
  }

  decided = Complaint { ..copy complaint, status }
  tx.save(access.complaints(staff), complaint, decided)
  decided
}
