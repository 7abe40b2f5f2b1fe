// Decides what to deliver to a line, and what to charge for it.
part planner_proofs

import json { Json }
import sql { Row }
import time { Date }
import ./cover
import ./grid { Picture, Tile }
import ./rights { Sale }
import ./terms { Days, Terms }
import ./windows { Choices, Window }

pub data Line { customer_id: Int, terms: Terms, tile_cents: Size }
pub Line is Row

// A delivered tile has the day on which its picture was taken. A reopened one has been paid for.
pub type State = wanted | delivered(Date) | reopened

// One of a line's tiles, and the pictures that there are of it. `withdrawn` has the scenes whose
// picture of this tile is off sale.
pub data Slot { tile: Tile, state: State, pictures: List<Picture>, withdrawn: Set<Int> = Set() }

// A replacement follows a complaint. A retake keeps the line's dates close enough together.
pub type Kind = first | replacement | retake
pub Kind is Json
pub Kind is Row

pub data Delivery { tile: Tile, picture: Picture, kind: Kind, cents: Size }
pub Delivery is Json
pub Delivery is Row

// Returns what to deliver for each slot, if anything. `sales` are those of the pictures' scenes.
pub fn plan(line: Line, slots: [Slot], sales: [Sale], now: Moment) -> List<Delivery?> {
  claim result.size == slots.size

  // What's delivered is a picture of that tile, within the line's limits.
  claim every i, slot in slots {
    if result[i] is some(sent) {
      sent.tile == slot.tile
        and slot.pictures.has(sent.picture)
        and line.terms.first_day <= sent.picture.taken_on <= line.terms.last_day
        and sent.picture.cloud <= line.terms.max_cloud
        and sent.picture.sharpness >= line.terms.min_sharpness
    }
  }

  // A withdrawn picture is never sent.
  claim every i, slot in slots {
    if result[i] is some(sent) { not slot.withdrawn.has(sent.picture.scene_id) }
  }

  // A tile costs the line's price the first time, and nothing after that.
  claim every i, slot in slots {
    if result[i] is some(sent) {
      sent.cents == if slot.state is :wanted { line.tile_cents } else { 0 }
    }
  }

  // A delivery's kind says what the customer had before. The database bills only a `first`.
  claim every i, slot in slots {
    if result[i] is some(sent) {
      (sent.kind is :first) == (slot.state is :wanted)
        and (sent.kind is :replacement) == (slot.state is :reopened)
        and (sent.kind is :retake) == (slot.state is :delivered(_))
    }
  }

  // Any delivery leaves all of the line's pictures, old and new, within its spread.
  claim if line.terms.max_spread_days is some(spread) and result.any(sent => sent is not none) {
    every i, one in slots {
      every j, other in slots {
        if day_held(one, result[i]) is some(a) and day_held(other, result[j]) is some(b) {
          b.day_number() - a.day_number() <= spread
        }
      }
    }
  }

  // Nothing comes from a scene that's exclusively someone else's, and an exclusive line gets no
  // scene that someone else has had.
  claim every i, _ in slots {
    every sale in sales {
      if result[i] is some(sent) { not stands_in_the_way(sale, line, sent.picture, now) }
    }
  }

  // With no spread, a missing tile is delivered if any picture would do, and no other tile is.
  claim if line.terms.max_spread_days is none {
    every i, slot in slots {
      if slot.state is :delivered(_) {
        result[i] is none
      } else {
        every picture in slot.pictures {
          result[i] is not none or not may_send(picture, slot, line, sales, now)
        }
      }
    }
  }

  // With a spread, no other dates that leave the line all that it has would fill more of its
  // missing tiles, or as many with more replacements, or as many of both with fewer retakes.
  claim every other: Window {
    if line.terms.max_spread_days == other.spread and every slot in slots {
      not is_outside(slot, other) or can_send(slot, other, line, sales, now)
    } {
      fillable = slots.count(
        slot => slot.state is not :delivered(_) and can_send(slot, other, line, sales, now)
      )
      replaceable =
        slots.count(slot => slot.state is :reopened and can_send(slot, other, line, sales, now))
      filled(result) > fillable
        or (filled(result) == fillable and replaced(result) > replaceable)
        or (filled(result) == fillable
          and replaced(result) == replaceable
          and retaken(result) <= slots.count(slot => is_outside(slot, other)))
    }
  }

  // A line that's within its spread is never sent retakes unless it gains a tile by them.
  claim every current: Window {
    if line.terms.max_spread_days == current.spread
        and every slot in slots { not is_outside(slot, current) } {
      retaken(result) == 0 or filled(result) > 0
    }
  }

  barred_scenes = rights.barred_scenes(sales, line.customer_id, line.terms.is_exclusive(), now)
  buyer = Buyer { line, barred_scenes }
  prove every slot in slots {
    every picture in slot.pictures {
      buyer.accepts(slot, picture) == may_send(picture, slot, line, sales, now)
    }
  }

  spread = line.terms.max_spread_days else return deliver_all(buyer, slots, none)
  prove every other: Window {
    every slot in slots {
      can_send(slot, other, line, sales, now) == is_offered(buyer, slot, other)
    }
  }

  prove every other: Window {
    slots.count(slot => slot.state is not :delivered(_) and can_send(slot, other, line, sales, now))
      == gain(buyer, slots, other)
  }

  prove every other: Window {
    slots.count(slot => slot.state is :reopened and can_send(slot, other, line, sales, now))
      == replacements(buyer, slots, other)
  }

  window = best_window(buyer, slots, spread) else return List.filled(slots.size, none)
  deliver_all(buyer, slots, window)
}

// Nobody pays for more tiles than they would have on other dates that left as few missing.
pub proof fn no_cheaper_dates(
  line: Line,
  slots: [Slot],
  sales: [Sale],
  now: Moment,
  other: Window,
) {
  require line.terms.max_spread_days == other.spread
  require every slot in slots {
    not is_outside(slot, other) or can_send(slot, other, line, sales, now)
  }

  spec new = slots.count(slot => slot.state is :wanted and can_send(slot, other, line, sales, now))
  spec paid =
    slots.count(slot => slot.state is :reopened and can_send(slot, other, line, sales, now))
  spec sent = plan(line, slots, sales, now)
  claim filled(sent) > new + paid or billed(sent) <= new

  prove billed(sent) + replaced(sent) <= filled(sent)
  prove new + paid == slots.count(
    slot => slot.state is not :delivered(_) and can_send(slot, other, line, sales, now)
  )
}

// The picture is within the line's limits, isn't withdrawn, and isn't barred by an earlier sale.
spec fn may_send(picture: Picture, slot: Slot, line: Line, sales: [Sale], now: Moment) -> Bool {
  line.terms.first_day <= picture.taken_on <= line.terms.last_day
    and picture.cloud <= line.terms.max_cloud
    and picture.sharpness >= line.terms.min_sharpness
    and not slot.withdrawn.has(picture.scene_id)
    and every sale in sales { not stands_in_the_way(sale, line, picture, now) }
}

spec fn can_send(slot: Slot, window: Window, line: Line, sales: [Sale], now: Moment) -> Bool {
  any picture in slot.pictures {
    window.has(picture.taken_on) and may_send(picture, slot, line, sales, now)
  }
}

// The customer holds a picture of this tile, which they couldn't keep in that window.
spec fn is_outside(slot: Slot, window: Window) -> Bool {
  slot.state is :delivered(day) and not window.has(day)
}

spec fn filled(plan: [Delivery?]) -> Int {
  plan.count(sent => sent is some(one) and one.kind is not :retake)
}

spec fn billed(plan: [Delivery?]) -> Int { plan.count(sent => sent is some(one) and one.cents > 0) }

spec fn replaced(plan: [Delivery?]) -> Int {
  plan.count(sent => sent is some(one) and one.kind is :replacement)
}

spec fn retaken(plan: [Delivery?]) -> Int {
  plan.count(sent => sent is some(one) and one.kind is :retake)
}

// The day of the picture that the customer has for a slot, once `sent` is delivered.
spec fn day_held(slot: Slot, sent: Delivery?) -> Date? {
  if sent is some(delivery) { return delivery.picture.taken_on }
  if slot.state is :delivered(day) { day } else { none }
}

spec fn stands_in_the_way(sale: Sale, line: Line, picture: Picture, now: Moment) -> Bool {
  sale.scene_id == picture.scene_id
    and sale.customer_id != line.customer_id
    and (line.terms.exclusive_days > 0 or (sale.exclusive_until is some(end) and now < end))
}

fn Slot.held(self) -> Date? {
  if @state is :delivered(day) { day } else { none }
}

data Buyer { line: Line, barred_scenes: Set<Int> }

fn Buyer.accepts(self, slot: Slot, picture: Picture) -> Bool {
  @line.terms.accepts(picture)
    and not slot.withdrawn.has(picture.scene_id)
    and not @barred_scenes.has(picture.scene_id)
}

fn Buyer.choices(self, slot: Slot) -> Choices {
  Choices {
    held: slot.held(),
    is_reopened: slot.state is :reopened,
    pictures: slot.pictures.filter(picture => @accepts(slot, picture)),
  }
}

fn best_window(buyer: Buyer, slots: [Slot], spread: Days) -> Window? {
  claim if result is some(best) { best.spread == spread and loses_nothing(buyer, slots, best) }
  claim every other: Window {
    if other.spread == spread and loses_nothing(buyer, slots, other) {
      serves_as_well(result, other, buyer, slots)
    }
  }

  choices = slots.map(slot => buyer.choices(slot))
  ranked = windows.best_first(choices, spread)
  best = windows.first_without_loss(ranked, choices)

  prove every window: Window {
    loses_nothing(buyer, slots, window) == windows.covers_all_held(window, choices)
  } by {
    counts_agree(buyer, slots, choices, window)
  }

  prove every other: Window {
    if other.spread == spread and loses_nothing(buyer, slots, other) {
      serves_as_well(best, other, buyer, slots)
    }
  } by {
    first_is_best(buyer, slots, choices, ranked, best, other)
  }

  best
}

fn deliver_all(buyer: Buyer, slots: [Slot], window: Window?) -> List<Delivery?> {
  claim result.size == slots.size
  claim every i, slot in slots { is_right(result[i], buyer, slot, window) }
  claim if window is some(days) {
    every i, slot in slots {
      if (not is_outside(slot, days) or is_offered(buyer, slot, days))
          and day_held(slot, result[i]) is some(day) {
        days.has(day)
      }
    }
  }

  claim if window is some(days) {
    filled(result) == gain(buyer, slots, days)
      and replaced(result) == replacements(buyer, slots, days)
      and retaken(result) <= moves(slots, days)
  }

  ranks = cover.rank_scenes(slots.map(slot => options(buyer, slot, window)))
  deliveries = slots.map(slot => deliver(buyer, slot, window, ranks))
  proof deliveries_add_up(deliveries, buyer, slots, window)
  deliveries
}

fn is_inside(day: Date, window: Window?) -> Bool { (window else return true).has(day) }

// Returns the pictures that could be delivered for the slot, or none if it keeps the one it has.
fn options(buyer: Buyer, slot: Slot, window: Window?) -> List<Picture> {
  if slot.held() is some(day) and is_inside(day, window) { return [] }
  slot.pictures.filter(
    picture => is_inside(picture.taken_on, window) and buyer.accepts(slot, picture)
  )
}

fn deliver(buyer: Buyer, slot: Slot, window: Window?, ranks: Map<Int, Int>) -> Delivery? {
  claim is_right(result, buyer, slot, window)

  // Scenes that weren't chosen come after all that were.
  picture =
    try options(buyer, slot, window).min_by(option => ranks.get(option.scene_id) else ranks.size)
  match slot.state {
    :wanted => Delivery { tile: slot.tile, picture, kind: :first, cents: buyer.line.tile_cents }
    :reopened => Delivery { tile: slot.tile, picture, kind: :replacement, cents: 0 }
    :delivered(_) => Delivery { tile: slot.tile, picture, kind: :retake, cents: 0 }
  }
}
