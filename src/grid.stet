// The grid's tiles, and the measures of a picture of one.
import sql { Row }
import time { Date }

pub type Coordinate = Int where 0 <= it <= 999_999_999

// It's written as "x,y", in JSON and in the database.
pub data Tile { x: Coordinate, y: Coordinate }

pub Tile is Shown {
  fn text(self) -> Text { "{@x},{@y}" }
}

pub Tile is FromText {
  misfit = "must be a tile's column and row, such as 12,34"

  fn read(text: Str) -> Tile? {
    (x, y) = text.cut(',')
    Tile { x: try read_coordinate(x), y: try read_coordinate(try y) }
  }
}

fn read_coordinate(text: Str) -> Coordinate? { Coordinate.of(try text.to_u64()) }

const max_area = 2_500

pub type Area = List<Tile>
  where 1 <= it.size <= max_area and Set.of(it).size == it.size,
    "must have 1 to 2,500 tiles, all different"

// The percentage of a tile that's under cloud.
pub type Cloud = Int where 0 <= it <= 100

// The operators' score for a picture. Higher is sharper.
pub type Sharpness = Int where 0 <= it <= 100

// One scene's picture of one tile.
pub data Picture { scene_id: Int, taken_on: Date, cloud: Cloud, sharpness: Sharpness }
pub Picture is Row

test "a tile reads back" (tile: Tile) { expect Tile.read("{tile}") == tile }

expect Tile.read("007,08") == Tile { x: 7, y: 8 }

test "anything else isn't a tile" {
  expect Tile.read(each("", "1", "1,", ",1", "1,2,3", "-1,2", "1, 2", "1,1000000000")) is none
}
