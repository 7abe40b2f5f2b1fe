// A line with a limit on its spread takes all of its pictures from one window of days. This module
// says which windows would serve it best, and which of those it may use.
import time { Date }
import ./grid { Picture }
import ./terms { Days }

// From `start` to `spread` days later, inclusive.
pub data Window { start: Date, spread: Days }

pub fn Window.has(self, day: Date) -> Bool {
  claim result == (@start.day_number() <= day.day_number() <= @start.day_number() + @spread)

  0 <= time.days_between(@start, day) <= @spread
}

// The day of the picture that a tile has now, and the pictures that it could have. A reopened tile
// has been paid for, and is waiting for a replacement.
pub data Choices { held: Date?, is_reopened: Bool, pictures: List<Picture> }

pub spec fn keeps(window: Window, tile: Choices) -> Bool {
  tile.held is some(day) and window.has(day)
}

pub spec fn covers(window: Window, tile: Choices) -> Bool {
  keeps(window, tile) or any picture in tile.pictures { window.has(picture.taken_on) }
}

pub spec fn replaces(window: Window, tile: Choices) -> Bool {
  tile.is_reopened and covers(window, tile)
}

// It covers more tiles than the other, or as many with more replacements, or as many of both with
// no more retakes.
pub spec fn is_as_good(one: Window, other: Window, tiles: [Choices]) -> Bool {
  lead = tiles.count(tile => covers(one, tile)) - tiles.count(tile => covers(other, tile))
  replaced_lead =
    tiles.count(tile => replaces(one, tile)) - tiles.count(tile => replaces(other, tile))
  kept_lead = tiles.count(tile => keeps(one, tile)) - tiles.count(tile => keeps(other, tile))
  lead > 0 or (lead == 0 and (replaced_lead > 0 or (replaced_lead == 0 and kept_lead >= 0)))
}

// It covers and keeps each tile that the other does.
pub spec fn includes(one: Window, other: Window, tiles: [Choices]) -> Bool {
  every tile in tiles {
    (covers(one, tile) or not covers(other, tile)) and (keeps(one, tile) or not keeps(other, tile))
  }
}

// Returns the windows that are worth trying, with those that cover the most tiles first. A tie goes
// to the one with the most replacements, then the fewest retakes, then the one with the scene that
// adds the most tiles, and then the latest, which leaves the most time for another pass.
pub fn best_first(tiles: [Choices], spread: Days) -> List<Window> {
  claim every window in result { window.spread == spread }
  claim every i in 0..result.size {
    every j in i..result.size { is_as_good(result[i], result[j], tiles) }
  }

  // A window that's left out has nothing that one of these doesn't have.
  claim every other: Window {
    if other.spread == spread and any tile in tiles { covers(other, tile) } {
      any window in result { includes(window, other, tiles) }
    }
  }

  days_by_tile = tiles.map(tile => tile.sorted_days())
  gains = gains_by_scene(tiles)

  // A window loses nothing by moving up to its first picture, so other starts needn't be tried.
  starts = all_days(days_by_tile)
  scores = starts.map(start => score(Window { start, spread }, tiles, days_by_tile, gains))
  ranked = scores.sorted().reversed()
  windows = ranked.map(((_, _, _, _, start)) => Window { start, spread })
  prove every i, window in windows {
    ranked[i].0 == tiles.count(tile => covers(window, tile))
      and ranked[i].1 == tiles.count(tile => replaces(window, tile))
      and ranked[i].2 == tiles.count(tile => keeps(window, tile))
  }

  prove every start in starts { windows.has(Window { start, spread }) }

  proof moving_up_loses_nothing(tiles, spread, starts, windows)
  windows
}

pub spec fn covers_all_held(window: Window, tiles: [Choices]) -> Bool {
  every tile in tiles { tile.held is none or covers(window, tile) }
}

// A line may only move to a window in which each delivered tile can be kept or retaken.
pub fn first_without_loss(ranked: [Window], tiles: [Choices]) -> Window? {
  claim result == ranked.first_where(window => covers_all_held(window, tiles))

  held = tiles.filter(tile => tile.held is not none)
  days_by_tile = held.map(tile => tile.sorted_days())
  prove every window: Window {
    days_by_tile.all(days => window.has_any(days)) == covers_all_held(window, tiles)
  } by {
    prove every i, tile in held { window.has_any(days_by_tile[i]) == covers(window, tile) }
  }

  ranked.first_where(window => days_by_tile.all(days => window.has_any(days)))
}

fn all_days(days_by_tile: [List<Date>]) -> List<Date> {
  claim every days in days_by_tile {
    every day in days { result.has(day) }
  }

  var all = Set<Date>()
  for at, days in days_by_tile {
    invariant every done in days_by_tile[..at] {
      every day in done { all.has(day) }
    }

    all.extend(days)
  }

  all.keys()
}

// Returns what `best_first` sorts by, with the most important first.
fn score(
  window: Window,
  tiles: [Choices],
  days_by_tile: [List<Date>],
  gains: Map<(Int, Date), Int>,
) -> (Int, Int, Int, Int, Date) {
  proved require days_by_tile.size == tiles.size
  proved require every i, tile in tiles { lists_days(days_by_tile[i], tile) }
  claim result.0 == tiles.count(tile => covers(window, tile))
  claim result.1 == tiles.count(tile => replaces(window, tile))
  claim result.2 == tiles.count(tile => keeps(window, tile))
  claim result.4 == window.start

  prove every i, tile in tiles { window.has_any(days_by_tile[i]) == covers(window, tile) }
  covered = days_by_tile.count(days => window.has_any(days))
  var replaced = 0
  for at, tile in tiles {
    invariant replaced == tiles[..at].count(done => replaces(window, done))

    if tile.is_reopened and window.has_any(days_by_tile[at]) { replaced += 1 }
  }

  kept = tiles.count(tile => tile.held is some(day) and window.has(day))
  best_gain = gains
      .filter_map(((_, day), gain) => if window.has(day) { some(gain) } else { none })
      .max()
    else 0
  (covered, replaced, kept, best_gain, window.start)
}

fn Choices.sorted_days(self) -> List<Date> {
  claim lists_days(result, self)

  var days = @pictures.map(picture => picture.taken_on)
  if @held is some(day) { days.push(day) }
  days.sort()
  days
}

fn Window.has_any(self, sorted_days: [Date]) -> Bool {
  claim if is_in_order(sorted_days) {
    result == any day in sorted_days { @has(day) }
  }

  sorted_days.get(sorted_days.partition_point(day => day < @start)) is some(next) and @has(next)
}

// Returns how many missing tiles each scene covers, by the scene's id and day.
fn gains_by_scene(tiles: [Choices]) -> Map<(Int, Date), Int> {
  var gains = Map<(Int, Date), Int>()
  for tile in tiles {
    if tile.held is not none { continue }
    for picture in tile.pictures { gains.increment((picture.scene_id, picture.taken_on)) }
  }

  gains
}

// ## For the proofs

spec fn has_day(tile: Choices, day: Date) -> Bool {
  tile.held == some(day) or any picture in tile.pictures { picture.taken_on == day }
}

spec fn is_in_order(days: [Date]) -> Bool {
  every i in 0..days.size {
    every j in i..days.size { days[i].day_number() <= days[j].day_number() }
  }
}

spec fn lists_days(days: [Date], tile: Choices) -> Bool {
  is_in_order(days) and every day: Date { days.has(day) == has_day(tile, day) }
}

spec fn earliest_in(window: Window, days: [Date]) -> Date? {
  claim if result is some(first) {
    days.has(first) and window.has(first) and every day in days {
      if window.has(day) { first.day_number() <= day.day_number() }
    }
  } else {
    every day in days { not window.has(day) }
  }

  last = days.last() else return none
  before = earliest_in(window, days[..days.size - 1])
  if not window.has(last) or (before is some(day) and day.day_number() <= last.day_number()) {
    before
  } else {
    last
  }
}

proof fn moving_up_loses_nothing(
  tiles: [Choices],
  spread: Days,
  starts: [Date],
  windows: [Window],
) {
  require every tile in tiles {
    every day: Date {
      if has_day(tile, day) { starts.has(day) }
    }
  }

  require every start in starts { windows.has(Window { start, spread }) }
  claim every other: Window {
    if other.spread == spread and any tile in tiles { covers(other, tile) } {
      any window in windows { includes(window, other, tiles) }
    }
  } by {
    prove every tile in tiles {
      every picture in tile.pictures { has_day(tile, picture.taken_on) }
    }

    prove every tile in tiles {
      if tile.held is some(day) { has_day(tile, day) }
    }

    if earliest_in(other, starts) is some(start) {
      prove includes(Window { start, spread }, other, tiles)
      prove windows.has(Window { start, spread })
    }
  }
}
