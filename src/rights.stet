// Who may be sent a scene, given who has been sent it before.
import sql { Row }

// A scene that was delivered to a customer. If that was exclusive, this says when the period ends.
pub data Sale { scene_id: Int, customer_id: Int, exclusive_until: Moment? }
pub Sale is Row

// Returns the scenes that the customer can't be sent now. A scene can't be sold exclusively once
// anyone else has had it, since they'd still have their copy.
pub fn barred_scenes(sales: [Sale], customer_id: Int, is_exclusive: Bool, now: Moment) -> Set<Int> {
  bars = sales.filter(
    sale => sale.customer_id != customer_id and (is_exclusive or sale.is_exclusive_at(now))
  )
  Set.of(bars.map(sale => sale.scene_id))
}

fn Sale.is_exclusive_at(self, now: Moment) -> Bool { @exclusive_until is some(end) and now < end }
