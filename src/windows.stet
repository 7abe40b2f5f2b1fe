// A line with a limit on its spread takes all of its pictures from one window of days. This module
// says which windows would serve it best, and the planner decides which it may use.
import time { Date }
import ./grid { Picture }
import ./terms { Days }

// From `start` to `spread` days later, inclusive.
pub data Window { start: Date, spread: Days }

pub fn Window.has(self, day: Date) -> Bool { 0 <= time.days_between(@start, day) <= @spread }

// The day of the picture that a tile has now, and the pictures that it could have.
pub data Choices { held: Date?, pictures: List<Picture> }

// Returns the windows that are worth trying, with those that cover the most tiles first. A tie goes
// to the one with the fewest retakes, then the one with the scene that adds the most tiles, and
// then the latest, which leaves the most time for another pass.
pub fn best_first(tiles: [Choices], spread: Days) -> List<Window> {
  days_by_tile = tiles.map(tile => tile.sorted_days())
  gains = gains_by_scene(tiles)

  // A window loses nothing by moving up to its first picture, so other starts needn't be tried.
  var starts = Set<Date>()
  for days in days_by_tile { starts.extend(days) }

  scores = starts.map(start => {
    window = Window { start, spread }
    covered = days_by_tile.count(days => window.has_any(days))
    kept = tiles.count(tile => tile.held is some(day) and window.has(day))
    best_gain = gains
        .filter_map(((_, day), gain) => if window.has(day) { some(gain) } else { none })
        .max()
      else 0
    (covered, kept, best_gain, start)
  })

  scores.sorted().reversed().map(((_, _, _, start)) => Window { start, spread })
}

fn Choices.sorted_days(self) -> List<Date> {
  var days = @pictures.map(picture => picture.taken_on)
  if @held is some(day) { days.push(day) }
  days.sort()
  days
}

fn Window.has_any(self, sorted_days: [Date]) -> Bool {
  sorted_days.get(sorted_days.partition_point(day => day < @start)) is some(next) and @has(next)
}

// Returns how many missing tiles each scene covers, by the scene's id and day.
fn gains_by_scene(tiles: [Choices]) -> Map<(Int, Date), Int> {
  var gains = Map<(Int, Date), Int>()
  for tile in tiles {
    if tile.held is not none { continue }
    for picture in tile.pictures { gains.increment((picture.scene_id, picture.taken_on)) }
  }

  gains
}
