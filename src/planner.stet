// Decides what to deliver to a line, and what to charge for it.
import json { Json }
import sql { Row }
import time { Date }
import ./cover
import ./grid { Picture, Tile }
import ./terms { Terms }

pub data Line { customer_id: Int, terms: Terms, tile_cents: Size }
pub Line is Row

// A delivered tile has the day on which its picture was taken. A reopened one has been paid for.
pub type State = wanted | delivered(Date) | reopened

// One of a line's tiles, and the pictures that there are of it.
pub data Slot { tile: Tile, state: State, pictures: List<Picture> }

pub type Kind = first | replacement
pub Kind is Json
pub Kind is Row

pub data Delivery { tile: Tile, picture: Picture, kind: Kind, cents: Size }
pub Delivery is Json
pub Delivery is Row

// Returns what to deliver for each slot, if anything.
pub fn plan(line: Line, slots: [Slot]) -> List<Delivery?> {
  claim result.size == slots.size

  // What's delivered is a picture of that tile, within the line's limits.
  claim every i, slot in slots {
    if result[i] is some(sent) {
      sent.tile == slot.tile
        and slot.pictures.has(sent.picture)
        and line.terms.first_day <= sent.picture.taken_on <= line.terms.last_day
        and sent.picture.cloud <= line.terms.max_cloud
        and sent.picture.sharpness >= line.terms.min_sharpness
    }
  }

  // A tile costs the line's price the first time, and nothing after that.
  claim every i, slot in slots {
    if result[i] is some(sent) {
      sent.cents == if slot.state is :wanted { line.tile_cents } else { 0 }
    }
  }

  // No tile is left waiting if there's a picture that would do.
  claim every i, slot in slots {
    if slot.state is not :delivered(_)
        and slot.pictures.any(picture => line.terms.accepts(picture)) {
      result[i] is not none
    }
  }

  ranks = cover.rank_scenes(slots.map(slot => options(line, slot)))
  slots.map(slot => deliver(line, slot, ranks))
}

// Returns the pictures that could be delivered for the slot now.
fn options(line: Line, slot: Slot) -> List<Picture> {
  if slot.state is :delivered(_) { return [] }
  slot.pictures.filter(picture => line.terms.accepts(picture))
}

fn deliver(line: Line, slot: Slot, ranks: Map<Int, Int>) -> Delivery? {
  // Scenes that weren't chosen come after all that were.
  picture = try options(line, slot).min_by(option => ranks.get(option.scene_id) else ranks.size)
  match slot.state {
    :wanted => Delivery { tile: slot.tile, picture, kind: :first, cents: line.tile_cents }
    :delivered(_) | :reopened => Delivery { tile: slot.tile, picture, kind: :replacement, cents: 0 }
  }
}
