// Operators register, correct and withdraw scenes. A scene has a picture of each tile that it
// covers.
import error
import json { Json }
import sql { Row }
import time { Date }
import server/db { Page, Tx }
import server/http { Created, Staff }
import server/owned
import server/row
import server/row_ids { Id }
import server/verbs { Verbs }
import ./access { Scenes }
import ./grid { Cloud, Sharpness, Tile }

pub fn add_routes(edit router: http.Router<Text>) {
  router.with(http.Options { max_body: 2 << 20 }, large => large.change("POST /scenes", register))

  // Any number of lines may hold a scene, so a correction gets as long as the database gives a
  // transaction. A withdrawal may have to wait for one.
  router.with(http.Options { time_limit: 30m }, long => {
    long.change("POST /scenes/:id/correct", correct)
    long.change("POST /scenes/:id/withdraw", withdraw)
  })

  router.read("GET /scenes", list_scenes)
  router.query("GET /scenes/:id/pictures", list_pictures)
}

const max_pictures = 10_000

type SceneName = Text where 1 <= it.char_count() <= 100

data NewPicture is Json { tile: Tile, cloud: Cloud, sharpness: Sharpness }
type NewPictures = List<NewPicture> where 1 <= it.size <= max_pictures
data NewScene is Json { name: SceneName, taken_on: Date, pictures: NewPictures }

data Scene is Json, Row { id: Id<Scenes>, name: Text, taken_on: Date }
data PictureRow is Row { scene_id: Id<Scenes>, taken_on: Date, picture: NewPicture }

fn check_not_future(taken_on: Date) {
  if taken_on > time.date(Clock.now()) {
    fail error.bad_request("A scene can't have been taken in the future.", code: "future_scene")
  }
}

fn register(staff: Staff<Text>, edit tx: Tx, new: NewScene) -> Created<Scene> {
  check_not_future(new.taken_on)
  if Set.of(new.pictures.map(picture => picture.tile)).size < new.pictures.size {
    fail error.bad_request("A scene has only one picture of a tile.", code: "repeated_tile")
  }

  scene = tx.execute_one<Scene>("""
    insert into {access.scenes(staff)} (name, taken_on) values ({new.name}, {new.taken_on})
    on conflict (name) do nothing returning *
    """)
    else fail error.conflict("That scene is already registered.", code: "name_taken")

  rows =
    new.pictures.map(picture => PictureRow { scene_id: scene.id, taken_on: new.taken_on, picture })
  _ = tx.insert_all(access.pictures(staff), rows)
  Created(scene)
}

// Postgres has no year 0, and that has to be refused even if the scene doesn't exist.
type StorableDate = Date where it.year >= 1, "must be in the year 1 or later"
data Correction is Json { taken_on: StorableDate }

// A change to a scene is a correction or a withdrawal. It conflicts with the notes that are saved
// meanwhile, so a run could make it lose every try. This lock has the run give way, and no rule
// depends on it. Its key dates from before withdrawals, and has to match that of older builds.
const scene_change_lock: Sql = "hashtext(current_schema() || '.correction')"

// Waits for any note that's being saved. Runs then save nothing until the transaction ends.
pub fn hold_off_runs(edit tx: Tx) {
  tx.execute("select pg_advisory_xact_lock({scene_change_lock})")
}

// Keeps changes to scenes waiting until the transaction ends, or returns false if one is under way.
// It doesn't queue, or it would get in ahead of that change's next try.
pub fn hold_off_changes(edit tx: Tx) -> Bool {
  row.required(tx.execute_one<Bool>("select pg_try_advisory_xact_lock_shared({scene_change_lock})"))
}

fn correct(staff: Staff<Text>, edit tx: Tx, id: Int, new: Correction) -> Scene {
  check_not_future(new.taken_on)
  scenes = access.scenes(staff)
  scene = error.found(tx.find<Scene>(scenes, id))
  if scene.taken_on == new.taken_on { return scene }

  hold_off_runs(edit tx)
  if first_unsuited_line(staff, edit tx, id, new.taken_on) is some(line_id) {
    fail error.conflict(
      "Line {line_id} holds this scene, and that day is outside its dates or its spread. To take the scene off sale, send POST /scenes/{id}/withdraw.",
      code: "outside_terms",
    )
  }

  // Foreign keys pass the date on to its pictures, and to the slots that hold them.
  tx.must_change(
    "update {scenes} set taken_on = {new.taken_on}, corrections = corrections + 1 where id = {id}"
  )
  Scene { ..scene, taken_on: new.taken_on }
}

// Returns the oldest line that holds a picture from the scene, and couldn't if it had that date.
fn first_unsuited_line(staff: Staff<Text>, edit tx: Tx, scene_id: Int, day: Date) -> Int? {
  slots = access.slots(staff)
  tx.one<Int>("""
    select line.id from {access.lines(staff)} line
    where line.id = any(array(select distinct line_id from {slots} where scene_id = {scene_id}))
      and ({day}::date not between line.first_day and line.last_day or line.max_spread_days < (
        select max(abs(other.taken_on - {day}::date)) from {slots} other
        where other.line_id = line.id and other.scene_id <> {scene_id}))
    order by line.id limit 1
    """)
}

// Takes all of the scene's pictures off sale. Lines that hold them keep them.
fn withdraw(staff: Staff<Text>, edit tx: Tx, id: Int) -> Scene {
  scene = error.found(tx.find<Scene>(access.scenes(staff), id))
  hold_off_runs(edit tx)
  tx.execute("""
    update {access.pictures(staff)} set is_withdrawn = true where scene_id = {id} and not is_withdrawn
    """)
  scene
}

fn list_scenes(staff: Staff<Text>, paging: owned.Wanted<100>) -> Page<Scene> {
  db.page<Scene>(access.scenes(staff), "id", paging.page())
}

data Picture is Json, Row { tile: Tile, cloud: Cloud, sharpness: Sharpness, is_withdrawn: Bool }

fn list_pictures(
  staff: Staff<Text>,
  edit tx: Tx,
  id: Int,
  paging: owned.Wanted<1000>,
) -> Page<Picture> {
  _ = error.found(tx.find<Scene>(access.scenes(staff), id))
  tx.page<Picture>(access.pictures(staff).where("scene_id = {id}"), "tile", paging.page())
}
