// The prices, which an admin sets. A line keeps the price at which it was ordered.
import error
import json { Json }
import sql { Row }
import server/db { Tx }
import server/http { SignedIn }
import server/verbs { Verbs }
import ./access { Admin }
import ./terms { Terms }

pub fn add_routes(edit router: http.Router<Text>) {
  router.query("GET /tariff", show_tariff)
  router.change("PUT /tariff", set_tariff)
}

pub type Rate = Int where 0 <= it <= 100_000_000

pub data Tariff { tile_cents: Rate, exclusive_day_cents: Rate }
pub Tariff is Json
pub Tariff is Row

pub fn Tariff.price_per_tile(self, terms: Terms) -> Size {
  @tile_cents + @exclusive_day_cents * terms.exclusive_days
}

pub fn current(edit tx: Tx) -> Tariff? { tx.one<Tariff>("select * from {access.public_tariff()}") }

fn show_tariff(_: SignedIn<Text>, edit tx: Tx) -> Tariff { error.found(current(edit tx)) }

fn set_tariff(admin: Admin, edit tx: Tx, new: Tariff) -> Tariff {
  tx.execute("delete from {access.editable_tariff(admin)} where is_only_row")
  tx.insert(access.editable_tariff(admin), new)
  new
}
