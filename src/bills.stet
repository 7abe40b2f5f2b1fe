// A customer's bill for a period adds up the delivery notes and credit notes that were issued in
// it.
import error
import json { Json }
import sql { Row }
import time { Date }
import server/db { Page }
import server/http { MaybeStaff }
import server/owned
import server/verbs { Verbs }
import ./access

pub fn add_routes(edit router: http.Router<Text>) { router.read("GET /bills", list_bills) }

data Period is http.Query { first_day: Date, last_day: Date }

data Bill is Json, Row {
  customer_id: Int,
  notes: Int,
  cents: Int,
  credit_cents: Int,
  due_cents: Int,
}

fn list_bills(user: MaybeStaff<Text>, period: Period, paging: owned.Wanted<100>) -> Page<Bill> {
  if period.last_day < period.first_day {
    fail error.bad_request("The last day is before the first.", code: "empty_dates")
  }

  bills: sql.Rows<Bill> = """
    select customer_id, sum(notes) as notes, sum(cents)::bigint as cents,
      sum(credit_cents)::bigint as credit_cents, sum(cents - credit_cents)::bigint as due_cents
    from (
      select customer_id, issued_at, 1 as notes, cents, 0::bigint as credit_cents
      from {access.visible_notes(user)}
      union all
      select customer_id, issued_at, 0, 0::bigint, cents from {access.visible_credits(user)}) entry
    where issued_at >= {period.first_day.start_of_day()}
      and issued_at - {24h} < {period.last_day.start_of_day()}
    group by customer_id
    """
  db.page<Bill>(bills, "customer_id", paging.page())
}
