import ./grid { Cloud, Coordinate, Sharpness }
import ./terms { Days }

fn march(day: Int) -> Date { Date.of(2027, 3, day) else panic("that's a day in March") }

const usual = Terms { first_day: march(2), last_day: march(20), max_cloud: 20, min_sharpness: 50 }

data Scene {
  columns: List<Int>,
  day: Int = 10,
  cloud: Cloud = 0,
  sharpness: Sharpness = 90,
  withdrawn_columns: List<Int> = [],
  sold: List<Sold> = [],
}

// An earlier sale of a scene. "Ended" is the very moment of the plan, and "running" just after it.
table Sold       | customer_id: Int | micros_left: Int? {
  ours           | 1                | none
  ours_running   | 1                | 1
  theirs         | 2                | none
  theirs_ended   | 2                | 0
  theirs_running | 3                | 1
}

fn sales_of(scenes: [Scene]) -> List<Sale> {
  var sales = List<Sale>()
  for scene_id, scene in scenes {
    for sold in scene.sold {
      exclusive_until = sold.micros_left.map(left => Moment.epoch() + 1us * left)
      sales.push(Sale { scene_id, customer_id: sold.customer_id, exclusive_until })
    }
  }

  sales
}

// A tile's column is its position in `states`, and a scene's id is its position in `scenes`.
fn slots_of(states: [State], scenes: [Scene]) -> List<Slot> {
  var slots = List.filled_by(states.size, x => Slot {
    tile: Tile { x, y: 0 },
    state: states[x],
    pictures: [],
  })

  for scene_id, scene in scenes {
    for x in scene.columns {
      slots[x].pictures.push(Picture {
        scene_id,
        taken_on: march(scene.day),
        cloud: scene.cloud,
        sharpness: scene.sharpness,
      })
    }

    for x in scene.withdrawn_columns { _ = slots[x].withdrawn.add(scene_id) }
  }

  slots
}

fn planned(states: [State], scenes: [Scene], terms: Terms = usual) -> List<Delivery?> {
  plan(
    Line { customer_id: 1, terms, tile_cents: 100 },
    slots_of(states, scenes),
    sales_of(scenes),
    Moment.epoch(),
  )
}

// Returns the scene that each tile gets, as in "0 - 1".
fn chosen(states: [State], scenes: [Scene], terms: Terms = usual) -> Text {
  planned(states, scenes, terms)
    .map(sent => sent.map(one => "{one.picture.scene_id}") else "-")
    .join(" ")
}

fn wanted(count: Size) -> List<State> { List.filled(count, State.wanted) }

test "every limit is inclusive" {
  expect chosen(wanted(1), [Scene { columns: [0], day: each(2, 20), cloud: 20, sharpness: 50 }])
    == "0"
  near_misses = [
    Scene { columns: [0], day: 1 },
    Scene { columns: [0], day: 21 },
    Scene { columns: [0], cloud: 21 },
    Scene { columns: [0], sharpness: 49 },
  ]
  expect chosen(wanted(1), near_misses) == "-"
}

test "each scene is the one that covers the most of what's left" {
  scenes = [
    Scene { columns: [2, 3, 4] },
    Scene { columns: [0, 1, 2, 3], cloud: 20 },
    Scene { columns: [4, 5] },
  ]
  expect chosen(wanted(7), scenes) == "1 1 1 1 2 2 -"
}

test "a tie goes to less cloud, then the newer scene, and then the first registered" {
  expect chosen(wanted(1), [Scene { columns: [0], day: 11, cloud: 1 }, Scene { columns: [0] }])
    == "1"
  expect chosen(wanted(1), [Scene { columns: [0] }, Scene { columns: [0], day: 11 }]) == "1"
  expect chosen(wanted(1), [Scene { columns: [0] }, Scene { columns: [0] }]) == "0"
}

test "only new ground is billed" {
  sent = planned([:wanted, :delivered(march(9)), :reopened], [Scene { columns: [0, 1, 2] }])
  expect sent.map(one => one?.cents) == [some(100), none, some(0)]
}

fn within(days: Days) -> Terms { Terms { ..usual, max_spread_days: days } }

test "a spread takes the dates that cover the most, and then the largest scene" {
  scenes = [
    Scene { columns: [0, 1, 2], day: 5 },
    Scene { columns: [0, 1], day: 10 },
    Scene { columns: [2, 3], day: 12 },
  ]
  expect chosen(wanted(4), scenes, within(2)) == "1 1 2 2"
  expect chosen(wanted(4), scenes, within(1)) == "0 0 0 -"
  expect chosen(
    wanted(4),
    [Scene { columns: [0, 1, 2, 3], day: 5 }, scenes[1], scenes[2]],
    within(2),
  ) == "0 0 0 0"
}

test "a withdrawn picture isn't sent, but the rest of its scene is" {
  scenes = [Scene { columns: [0, 1, 2], withdrawn_columns: [0, 1] }, Scene { columns: [0] }]
  expect chosen([:reopened, :wanted, :wanted], scenes, each(usual, within(0))) == "1 - 0"
}

test "a line only moves to new dates if it loses no tile and gains one" {
  states: List<State> = [:delivered(march(3)), :wanted, :wanted]
  expect chosen(states, [Scene { columns: [1, 2] }], within(2)) == "- - -"
  expect chosen(states, [Scene { columns: [0] }], within(2)) == "- - -"
  expect chosen(states, [Scene { columns: [0, 1] }], within(2)) == "0 0 -"
}

test "a replacement comes before a new tile" {
  states: List<State> = [:delivered(march(10)), :reopened, :wanted]
  scenes = [Scene { columns: [1], day: 8 }, Scene { columns: [2], day: 12 }]
  expect chosen(states, scenes, within(2)) == "- 0 -"
}

test "more replacements come before the scene that adds the most" {
  scenes = [
    Scene { columns: [0], day: 5 },
    Scene { columns: [1], day: 6 },
    Scene { columns: [1, 2], day: 12 },
  ]
  expect chosen([:reopened, :reopened, :wanted], scenes, within(1)) == "0 1 -"
}

test "a replacement isn't worth losing a tile" {
  states: List<State> = [:delivered(march(3)), :reopened, :wanted]
  scenes = [Scene { columns: [2], day: 3 }, Scene { columns: [1, 2], day: 12 }]
  expect chosen(states, scenes, within(1)) == "- - 0"
}

// These have few values, on both sides of the limits, so that scenes often overlap and tie.
type FewDays = Int where 1 <= it <= 7
type FewClouds = Int where 18 <= it <= 21
type Column = Int where 0 <= it <= 4

data Sketch {
  covers: [Bool; 5],
  day: FewDays,
  cloud: FewClouds,
  withdrawn: Column?,
  sold: (Sold?, Sold?),
}

fn Sketch.scene(self) -> Scene {
  columns = [0, 1, 2, 3, 4].filter(x => @covers[x])
  Scene {
    columns,
    day: @day,
    cloud: @cloud,
    withdrawn_columns: columns.filter(x => @withdrawn == x),
    sold: [@sold.0, @sold.1].filter_map(sold => sold),
  }
}

// The columns that the models may take from a scene.
fn Scene.usable_columns(self, is_exclusive: Bool) -> List<Int> {
  is_barred = @sold.has(:theirs_running)
    or (is_exclusive and (@sold.has(:theirs) or @sold.has(:theirs_ended)))
  if is_barred or @day < 2 or @cloud > 20 { return [] }
  @columns.filter(x => not @withdrawn_columns.has(x))
}

type Start = wanted | delivered | reopened

test "the choice of scenes agrees with counting afresh at each step" (
  sketches: List<Sketch>,
  starts: [Start; 5],
  is_exclusive: Bool,
) {
  scenes = sketches.map(sketch => sketch.scene())
  var model: List<Text> = ["-", "-", "-", "-", "-"]
  for _ in 0..5 {
    needed = [0, 1, 2, 3, 4].filter(x => model[x] == "-" and starts[x] != :delivered)
    gains = scenes.map(scene => scene.usable_columns(is_exclusive).filter(x => needed.has(x)))
    var scores = List<(Int, Int, Int, Int)>()
    for id, scene in scenes { scores.push((-gains[id].size, scene.cloud, -scene.day, id)) }
    (_, _, _, best) = scores.min() else break
    for x in gains[best] { model[x] = "{best}" }
  }

  states = starts.map(start => match start {
    :wanted => State.wanted
    :delivered => :delivered(march(9))
    :reopened => :reopened
  })

  terms = Terms { ..usual, exclusive_days: if is_exclusive { 1 } else { 0 } }
  expect chosen(states, scenes, terms) == model.join(" ")
}

type FewSpreads = Int where 0 <= it <= 3

// Tries every window, and returns the most tiles that one covers, how many it can then replace, and
// how many it can then leave alone.
fn best_outcome(
  states: [State],
  scenes: [Scene],
  spread: Int,
  is_exclusive: Bool,
) -> (Int, Int, Int) {
  held = states.map(state => if state is :delivered(date) { some(Int(date.day)) } else { none })
  var best = (0, 0, 0)
  for start in 0..=7 {
    inside = scenes.filter(scene => start <= scene.day <= start + spread)
    var covered = 0, replacing = 0, kept = 0, lost = 0
    for x, day in held {
      if day is some(taken) and start <= taken <= start + spread {
        covered += 1
        kept += 1
      } else if inside.any(scene => scene.usable_columns(is_exclusive).has(x)) {
        covered += 1
        if states[x] is :reopened { replacing += 1 }
      } else if day is not none {
        lost += 1
      }
    }

    if lost == 0 { best = max(best, (covered, replacing, kept)) }
  }

  best
}

// Before the night's scenes come in, a complaint about one tile may be upheld.
data Night { upheld: Column?, sketches: List<Sketch> }

test "each night covers as much as any window could, with the most replacements and fewest retakes" (
  nights: List<Night>,
  spread: FewSpreads,
  is_exclusive: Bool,
) {
  terms = Terms { ..within(spread), exclusive_days: if is_exclusive { 1 } else { 0 } }
  var scenes = List<Scene>(), states = wanted(5), scene_held = Map<Int, Int>(), paid = 0
  for night in nights {
    if night.upheld is some(x) and scene_held.swap_remove(x) is some(scene_id) {
      states[x] = :reopened
      scenes[scene_id].withdrawn_columns.push(x)
    }

    scenes += night.sketches.map(sketch => sketch.scene())
    best = best_outcome(states, scenes, spread, is_exclusive)
    deliveries = planned(states, scenes, terms).filter_map(sent => sent)
    for sent in deliveries {
      states[sent.tile.x] = :delivered(sent.picture.taken_on)
      scene_held[sent.tile.x] = sent.picture.scene_id
      paid += sent.cents
    }

    covered = states.count(state => state is :delivered(_))
    replacing = deliveries.count(sent => sent.kind is :replacement)
    expect (covered, replacing, covered - deliveries.size) == best
    expect paid == 100 * states.count(state => state is not :wanted)
  }
}

// A run relies on this when it confirms a plan.
test "a plan is the same if it's made again from just the pictures that it chose" (
  nights: List<Night>,
  spread: FewSpreads?,
) {
  line = Line { customer_id: 1, terms: Terms { ..usual, max_spread_days: spread }, tile_cents: 100 }
  var scenes = List<Scene>(), states = wanted(5)
  for night in nights {
    if night.upheld is some(x) and states[x] is :delivered(_) { states[x] = :reopened }
    scenes += night.sketches.map(sketch => sketch.scene())
    first = planned(states, scenes, line.terms)
    var narrowed = slots_of(states, [])
    for x, sent in first {
      picture = sent?.picture else continue
      narrowed[x].pictures.push(picture)
      states[x] = :delivered(picture.taken_on)
    }

    expect plan(line, narrowed, sales_of(scenes), Moment.epoch()) == first
  }
}
