// What needs another pass of the satellite, with the most pressing first.
import error
import json { Json }
import sql { Row }
import time { Date }
import server/db { Page }
import server/http { Staff }
import server/owned
import server/verbs { Verbs }
import ./access
import ./grid { Tile }
import ./terms { Terms }

pub fn add_routes(edit router: http.Router<Text>) { router.read("GET /gaps", list_gaps) }

// One usable pass over `missing` and `retake`, by the deadline, completes the line.
data Gap is Row {
  line_id: Int,
  terms: Terms,
  deadline: Date,
  value_cents: Int,
  cents_per_day: Int,
  missing: List<Tile>,
  retake: List<Tile>,

  // Minus the unrounded cents per day, since all of a page's columns sort the same way.
  sort_key: F64 = 0.0,
}

Gap is Json { skip sort_key }

// The ranking changes with the day, so a `next` ends with the day on which it was ranked.
fn list_gaps(staff: Staff<Text>, paging: owned.Wanted<50>) -> Page<Gap> {
  (today, wanted) = (time.date(Clock.now()), paging.page())
  after = wanted.after.map(next => copy next.cut('.').0)

  // This comes first, so that what was never a `next` gets 400.
  page = db.page<Gap>(gaps(staff, today), "sort_key, deadline, line_id", db.PageRequest {
    after,
    limit: wanted.limit,
  })

  if wanted.after is some(next) and not next.ends_with(".{today}") {
    fail error.conflict(
      "The gaps are ranked anew each day. Start again from the first page.",
      code: "stale_page",
    )
  }

  Page { items: page.items, next: page.next.map(next => "{next}.{today}") }
}

fn gaps(staff: Staff<Text>, today: Date) -> sql.Rows<Gap> {
  slots = access.slots(staff)
  """
    select line.*, line.id as line_id, due.deadline, due.value_cents,
      due.value_cents / remaining.days as cents_per_day,
      -due.value_cents::float8 / remaining.days as sort_key,
      array(
        select slot.tile from {slots} slot
        where slot.line_id = line.id and slot.is_open order by slot.tile) as missing,
      array(
        select slot.tile from {slots} slot
        where slot.line_id = line.id and slot.taken_on + line.max_spread_days < due.deadline
        order by slot.tile) as retake
    from {shortfalls(staff, today)} due join {access.lines(staff)} line on line.id = due.line_id,
      lateral (select due.deadline - {today}::date + 1 as days) remaining
    """
}

data Shortfall is Row { line_id: Int, deadline: Date, value_cents: Int }

// The lines that a pass could still help. While a new picture could join those that a line holds,
// its deadline is the last day on which it could. After that, it's the line's own last day.
fn shortfalls(staff: Staff<Text>, today: Date) -> sql.Rows<Shortfall> {
  """
    select line.id as line_id,
      line.tile_cents * count(*) filter (where slot.is_open) as value_cents,
      case when min(slot.taken_on) + line.max_spread_days between {today}::date and line.last_day
        then min(slot.taken_on) + line.max_spread_days
        else line.last_day
      end as deadline
    from {access.lines(staff)} line join {access.slots(staff)} slot on slot.line_id = line.id
    where line.last_day >= {today}::date
    group by line.id, line.tile_cents, line.max_spread_days, line.last_day
    having bool_or(slot.is_open)
    """
}
