// Operators register scenes. A scene has a picture of each tile that it covers.
import error
import json { Json }
import sql { Row }
import time { Date }
import server/db { Page, Tx }
import server/http { Created, Staff }
import server/owned
import server/row_ids { Id }
import server/verbs { Verbs }
import ./access { Scenes }
import ./grid { Cloud, Sharpness, Tile }

pub fn add_routes(edit router: http.Router<Text>) {
  router.with(http.Options { max_body: 2 << 20 }, large => large.change("POST /scenes", register))
  router.read("GET /scenes", list_scenes)
  router.query("GET /scenes/:id/pictures", list_pictures)
}

const max_pictures = 10_000

type SceneName = Text where 1 <= it.char_count() <= 100

data NewPicture is Json { tile: Tile, cloud: Cloud, sharpness: Sharpness }
type NewPictures = List<NewPicture> where 1 <= it.size <= max_pictures
data NewScene is Json { name: SceneName, taken_on: Date, pictures: NewPictures }

data Scene is Json, Row { id: Id<Scenes>, name: Text, taken_on: Date }
data PictureRow is Row { scene_id: Id<Scenes>, taken_on: Date, picture: NewPicture }

fn register(staff: Staff<Text>, edit tx: Tx, new: NewScene) -> Created<Scene> {
  if new.taken_on > time.date(Clock.now()) {
    fail error.bad_request("A scene can't have been taken in the future.", code: "future_scene")
  }

  if Set.of(new.pictures.map(picture => picture.tile)).size < new.pictures.size {
    fail error.bad_request("A scene has only one picture of a tile.", code: "repeated_tile")
  }

  scene = tx.execute_one<Scene>("""
    insert into {access.scenes(staff)} (name, taken_on) values ({new.name}, {new.taken_on})
    on conflict (name) do nothing returning *
    """)
    else fail error.conflict("That scene is already registered.", code: "name_taken")

  rows =
    new.pictures.map(picture => PictureRow { scene_id: scene.id, taken_on: new.taken_on, picture })
  _ = tx.insert_all(access.pictures(staff), rows)
  Created(scene)
}

fn list_scenes(staff: Staff<Text>, paging: owned.Wanted<100>) -> Page<Scene> {
  db.page<Scene>(access.scenes(staff), "id", paging.page())
}

data Picture is Json, Row { tile: Tile, cloud: Cloud, sharpness: Sharpness, is_withdrawn: Bool }

fn list_pictures(
  staff: Staff<Text>,
  edit tx: Tx,
  id: Int,
  paging: owned.Wanted<1000>,
) -> Page<Picture> {
  _ = error.found(tx.find<Scene>(access.scenes(staff), id))
  tx.page<Picture>(access.pictures(staff).where("scene_id = {id}"), "tile", paging.page())
}
