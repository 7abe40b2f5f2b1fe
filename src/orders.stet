// Customers place orders. Each line of an order is an area, with its own terms.
import error
import json { Json }
import sql { Row }
import server/db { Database, Db, Page, Tx }
import server/http { Created, MaybeStaff }
import server/owned
import server/repeats
import server/row
import server/row_ids { Id }
import server/verbs { Verbs }
import ./access { Orders }
import ./grid { Area, Tile }
import ./lines { Line }
import ./tariff { Tariff }
import ./terms { Terms }

pub fn add_routes(edit router: http.Router<Text>, read_committed: Database) {
  from read_committed

  router.with(
    http.Options { max_body: 2 << 20 },
    large => add_place_route(edit large, read_committed),
  )
  router.read("GET /orders", list_orders)
  router.query("GET /orders/:id", show_order)
}

const max_lines = 20
const max_lines_per_day = 1_000
const max_wanted_tiles = 250_000

data NewLine is Json { tiles: Area, terms: Terms }

type Reference = Text where 1 <= it.char_count() <= 100
type NewLines = List<NewLine> where 1 <= it.size <= max_lines
data NewOrder is Json { reference: Reference, lines: NewLines }

data Order is Json, Row { id: Id<Orders>, customer_id: Int, reference: Text, placed_at: Moment }
data OrderWithLines is Json { order: Order, lines: List<Line> }

fn place(user: MaybeStaff<Text>, edit tx: Tx, new: NewOrder) -> Created<OrderWithLines> {
  claim before check_quota(_, _, _) { Tx.lock(_, _) returned _ }
  claim before check_room(_, _, _) { Tx.lock(_, _) returned _ }

  if new.lines.any(line => line.terms.last_day < line.terms.first_day) {
    fail error.bad_request("A line's last day is before its first.", code: "empty_dates")
  }

  // A customer's orders take turns. Nothing else adds to what the quota and the limit count.
  tx.lock(user.caller.owner())
  check_quota(user, edit tx, new.lines.size)
  prices = tariff.current(edit tx) else fail error.conflict("No prices are set.", code: "no_tariff")

  order = tx.execute_one<Order>("""
    insert into {access.own_orders(user)} (reference, placed_at)
    values ({new.reference}, {Clock.now()})
    on conflict (customer_id, reference) do nothing returning *
    """)
    else fail error.conflict("You have an order with that reference.", code: "reference_taken")

  check_room(user, edit tx, new.lines.sum(line => line.tiles.size))
  for line in new.lines { add_line(user, edit tx, order.id, line, prices) }
  Created(with_lines(user, edit tx, order))
}

fn check_quota(user: MaybeStaff<Text>, edit tx: Tx, added: Size) {
  recent = row.required(tx.one<Int>("""
    select count(*) from {access.own_orders(user)} placed
    join {access.own_lines(user)} line on line.order_id = placed.id
    where placed.placed_at > {Clock.now() - 24h}
    """))
  if recent > max_lines_per_day - added { fail error.new(429, code: "daily_quota") }
}

// The ids and `is_open` are for the index. Without them, Postgres reads everyone's slots.
fn check_room(user: MaybeStaff<Text>, edit tx: Tx, added: Int) {
  wanted = row.required(tx.one<Int>("""
    select count(*) from {access.own_slots(user)}
    where line_id = any(array(select line.id from {access.own_lines(user)} line))
      and is_open and state = 'wanted'
    """))
  if wanted > max_wanted_tiles - added {
    fail error.conflict(
      "You may have at most {max_wanted_tiles} wanted tiles, and have {wanted}. Canceling lines makes room.",
      code: "too_many_wanted_tiles",
    )
  }
}

data NewSlot is Row { tile: Tile }

fn add_line(
  user: MaybeStaff<Text>,
  edit tx: Tx,
  order_id: Id<Orders>,
  line: NewLine,
  prices: Tariff,
) {
  terms = line.terms
  line_id = row.required(tx.execute_one<Int>("""
    insert into {access.own_lines(user)}
      (order_id, tile_cents, first_day, last_day, max_cloud, min_sharpness, max_spread_days,
        exclusive_days)
    values ({order_id}, {prices.price_per_tile(terms)}, {terms.first_day}, {terms.last_day},
      {terms.max_cloud}, {terms.min_sharpness}, {terms.max_spread_days}, {terms.exclusive_days})
    returning id
    """))
  _ = tx.insert_all(
    access.own_slots(user).under_parent(line_id),
    line.tiles.map(tile => NewSlot { tile }),
  )
}

fn list_orders(user: MaybeStaff<Text>, paging: owned.Wanted<100>) -> Page<Order> {
  db.page<Order>(access.visible_orders(user), "id", paging.page())
}

fn show_order(user: MaybeStaff<Text>, edit tx: Tx, id: Int) -> OrderWithLines {
  order = error.found(tx.find<Order>(access.visible_orders(user), id))
  with_lines(user, edit tx, order)
}

fn with_lines(user: MaybeStaff<Text>, edit tx: Tx, order: Order) -> OrderWithLines {
  OrderWithLines { order, lines: lines.of_order(user, edit tx, order.id) }
}

// ## The route that calls `place`
// Orders are placed at read committed. Everyone's new rows are neighbors in the same indexes, so
// serializable ones would conflict, and the longest would lose. `router.change` always uses the
// database that's provided to the whole server, so this takes the same steps by hand.

data PlaceInputs { new: NewOrder }
type PlaceReply = Created<OrderWithLines>

const place_route =
  http.plan<http.Writes, Text, MaybeStaff<Text>>("POST /orders", [], http.taken_by<PlaceInputs>)

fn add_place_route(edit router: http.Router<Text>, read_committed: Database) {
  from read_committed

  router.writes(place_route, call => {
    with Db = read_committed { place_or_repeat(call) }
  })
}

// A request that repeats an idempotency key gets the first reply.
fn place_or_repeat(call: http.Call<MaybeStaff<Text>>) -> http.Response {
  verbs.change_once<http.Router<Text>, MaybeStaff<Text>, PlaceInputs, PlaceReply, error.Error>(
    call,
    repeats.key_sent(call),
    :optional,
    (user, tx) => place(user, edit tx, call.inputs<PlaceInputs>().new),
  )
}
