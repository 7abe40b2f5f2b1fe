// Chooses which scenes to fill a line from. No rule depends on this choice, since the planner only
// uses it to pick among pictures that it may deliver anyway.
import time { Date }
import ./grid { Picture }

// What a scene would add to those that have been chosen so far.
data Offer { taken_on: Date, tiles: List<Size> = [], new_tiles: Int = 0, cloud: Int = 0 }

// `options` has the pictures that would do for each tile. This takes the scene that covers the most
// tiles, then the one that covers the most of the rest, and so on. A tie goes to the one with less
// cloud on those tiles, then the newer, and then the one that was registered first.
// Returns each chosen scene's place in that order, by its id.
pub fn rank_scenes(options: [List<Picture>]) -> Map<Int, Int> {
  var offers = gather_offers(options)
  var ranks = Map<Int, Int>(), is_covered = List.filled(options.size, false)
  while best_scene(offers) is some(scene_id) {
    ranks[scene_id] = ranks.size
    chosen = offers.swap_remove(scene_id) else panic("the best scene is on offer")
    for tile in chosen.tiles {
      if is_covered[tile] { continue }
      is_covered[tile] = true
      for picture in options[tile] {
        if edit offers.get(picture.scene_id) is some(other) {
          other.new_tiles -= 1
          other.cloud -= picture.cloud
        }
      }
    }
  }

  ranks
}

fn gather_offers(options: [List<Picture>]) -> Map<Int, Offer> {
  var offers = Map<Int, Offer>()
  for tile, pictures in options {
    for picture in pictures {
      edit offer = offers.get_or_insert(picture.scene_id, Offer { taken_on: picture.taken_on })
      offer.tiles.push(tile)
      offer.new_tiles += 1
      offer.cloud += picture.cloud
    }
  }

  offers
}

fn best_scene(offers: Map<Int, Offer>) -> Int? {
  scores = offers.map((id, offer) => (offer.new_tiles, -offer.cloud, offer.taken_on, -id))
  (new_tiles, _, _, negated_id) = try scores.max()
  if new_tiles > 0 { -negated_id } else { none }
}
