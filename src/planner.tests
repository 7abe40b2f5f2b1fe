import ./grid { Cloud, Coordinate, Sharpness }

fn march(day: Int) -> Date { Date.of(2027, 3, day) else panic("that's a day in March") }

const usual = Terms { first_day: march(2), last_day: march(20), max_cloud: 20, min_sharpness: 50 }

data Scene { columns: List<Int>, day: Int = 10, cloud: Cloud = 0, sharpness: Sharpness = 90 }

// A tile's column is its position in `states`, and a scene's id is its position in `scenes`.
fn slots_of(states: [State], scenes: [Scene]) -> List<Slot> {
  var slots = List.filled_by(states.size, x => Slot {
    tile: Tile { x, y: 0 },
    state: states[x],
    pictures: [],
  })

  for scene_id, scene in scenes {
    for x in scene.columns {
      slots[x].pictures.push(Picture {
        scene_id,
        taken_on: march(scene.day),
        cloud: scene.cloud,
        sharpness: scene.sharpness,
      })
    }
  }

  slots
}

fn planned(states: [State], scenes: [Scene], terms: Terms = usual) -> List<Delivery?> {
  plan(Line { customer_id: 1, terms, tile_cents: 100 }, slots_of(states, scenes))
}

// Returns the scene that each tile gets, as in "0 - 1".
fn chosen(states: [State], scenes: [Scene], terms: Terms = usual) -> Text {
  planned(states, scenes, terms)
    .map(sent => sent.map(one => "{one.picture.scene_id}") else "-")
    .join(" ")
}

fn wanted(count: Size) -> List<State> { List.filled(count, State.wanted) }

test "every limit is inclusive" {
  expect chosen(wanted(1), [Scene { columns: [0], day: each(2, 20), cloud: 20, sharpness: 50 }])
    == "0"
  near_misses = [
    Scene { columns: [0], day: 1 },
    Scene { columns: [0], day: 21 },
    Scene { columns: [0], cloud: 21 },
    Scene { columns: [0], sharpness: 49 },
  ]
  expect chosen(wanted(1), near_misses) == "-"
}

test "each scene is the one that covers the most of what's left" {
  scenes = [
    Scene { columns: [2, 3, 4] },
    Scene { columns: [0, 1, 2, 3], cloud: 20 },
    Scene { columns: [4, 5] },
  ]
  expect chosen(wanted(7), scenes) == "1 1 1 1 2 2 -"
}

test "a tie goes to less cloud, then the newer scene, and then the first registered" {
  expect chosen(wanted(1), [Scene { columns: [0], day: 11, cloud: 1 }, Scene { columns: [0] }])
    == "1"
  expect chosen(wanted(1), [Scene { columns: [0] }, Scene { columns: [0], day: 11 }]) == "1"
  expect chosen(wanted(1), [Scene { columns: [0] }, Scene { columns: [0] }]) == "0"
}

test "only new ground is billed" {
  sent = planned([:wanted, :delivered(march(9)), :reopened], [Scene { columns: [0, 1, 2] }])
  expect sent.map(one => one?.cents) == [some(100), none, some(0)]
}

// These have few values, on both sides of the limits, so that scenes often overlap and tie.
type FewDays = Int where 1 <= it <= 7
type FewClouds = Int where 18 <= it <= 21
data Sketch { covers: [Bool; 5], day: FewDays, cloud: FewClouds }

fn Sketch.scene(self) -> Scene {
  Scene { columns: [0, 1, 2, 3, 4].filter(x => @covers[x]), day: @day, cloud: @cloud }
}

test "the choice of scenes agrees with counting afresh at each step" (sketches: List<Sketch>) {
  scenes = sketches.map(sketch => sketch.scene())
  var model: List<Text> = ["-", "-", "-", "-", "-"]
  for _ in 0..5 {
    var scores = List<(Int, Int, Int, Int)>()
    for id, scene in scenes {
      gain = scene.columns.count(x => model[x] == "-")
      if scene.day >= 2 and scene.cloud <= 20 { scores.push((-gain, scene.cloud, -scene.day, id)) }
    }

    (_, _, _, best) = scores.min() else break
    for x in scenes[best].columns {
      if model[x] == "-" { model[x] = "{best}" }
    }
  }

  expect chosen(wanted(5), scenes) == model.join(" ")
}
