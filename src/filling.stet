// Fills a line: loads what the planner needs, and saves what it decides as a delivery note.
import cores
import error
import sql { Row }
import tasks
import time { Date }
import server/db { Tx }
import server/marks
import server/row
import ./access
import ./grid { Picture, Tile }
import ./lines { SlotState }
import ./planner { Delivery, Slot }
import ./rights { Sale }
import ./scenes
import ./terms { Terms }

data Candidate is Row { line_id: Int, is_open: Bool, found: TilePicture }
data TilePicture is Row { tile: Tile, picture: Picture, is_withdrawn: Bool }

// The pictures that might do for each slot that's open, or that could be retaken. The planner
// applies the line's limits and keeps out withdrawn pictures itself. Both are repeated here so that
// a run doesn't load the same useless pictures every night.
pub fn candidates() -> sql.Rows<Candidate> {
  all = access.for_run()
  """
    select slot.line_id, slot.tile, slot.is_open,
      picture.scene_id, picture.taken_on, picture.cloud, picture.sharpness, picture.is_withdrawn
    from {all.lines} line
    join {all.slots} slot on slot.line_id = line.id
    join {all.pictures} picture on picture.tile = slot.tile and not picture.is_withdrawn
    where picture.taken_on between line.first_day and line.last_day
      and picture.cloud <= line.max_cloud and picture.sharpness >= line.min_sharpness
      and (slot.is_open or (slot.state = 'delivered' and line.max_spread_days is not null))
    """
}

// What there was when a run began. A scene that's registered or corrected later waits for the next
// run, or it would go to the lines that come last.
pub data Agenda { line_ids: List<Int>, archive: Archive }

// How many times each scene had been corrected, by its id.
pub data Archive { corrections: Map<Int, Int> }

data SceneRow is Row { id: Int, corrections: Int }

fn Archive.of(scenes: [SceneRow]) -> Archive {
  Archive { corrections: Map.of(scenes, scene => (scene.id, scene.corrections)) }
}

fn Archive.has(self, scene_id: Int) -> Bool { @corrections.has(scene_id) }

// Returns those of its scenes that have been corrected since, as they are now.
fn Archive.outdated(self, edit tx: Tx) -> Archive {
  corrected = tx.all<SceneRow>("select * from {access.for_run().scenes} where corrections > 0")
  Archive.of(
    corrected.filter(scene => @corrections.get(scene.id) is some(n) and n != scene.corrections)
  )
}

// Its lines are those with a tile missing, in the order in which to fill them. Exclusive lines go
// first, since an ordinary delivery would put a new scene out of their reach.
pub fn agenda(edit tx: Tx) -> Agenda {
  all = access.for_run()
  line_ids = tx.all<Int>("""
    select id from {all.lines} line
    where exists (select 1 from {all.slots} slot where slot.line_id = line.id and slot.is_open)
    order by exclusive_days > 0 desc, id
    """)
  scenes = tx.all<SceneRow>("select id, corrections from {all.scenes}")
  Agenda { line_ids, archive: Archive.of(scenes) }
}

// A line is held back if it should be sent a scene that has to wait for the next run.
pub type Turn = done | held_back

// Does nothing if those scenes have nothing new to deliver, so it's safe to repeat.
pub fn fill_line(run_id: Int, line_id: Int, archive: Archive) -> Turn {
  loop {
    found = db.snapshot(tx => survey(edit tx, line_id, archive)) else return :done
    proposal = cores.compute(() => found.situation.plan())
      else fail error.unavailable("the run was canceled")
    if proposal.is_empty() { return :done }
    if found.holds_back(proposal) { return :held_back }
    if between_scene_changes(tx => confirm(edit tx, run_id, line_id, archive, found, proposal)) {
      return :done
    }
  }
}

// Runs a transaction once no scene is being corrected or withdrawn. The wait uses none of the
// line's tries.
fn between_scene_changes(change: marks.Change<Tx, Bool>) -> Bool {
  loop {
    outcome = db.transaction(tx => {
      if scenes.hold_off_changes(edit tx) { some(change(edit tx)) } else { none }
    })

    if outcome is some(answer) { return answer }
    if tasks.sleep(100ms) is not :woke { fail error.unavailable("the run was canceled") }
  }
}

// What a line is planned from. `corrected` has the scenes that had been corrected during the run.
data Survey { situation: Situation, corrected: Archive }

fn Survey.holds_back(self, proposal: [Delivery]) -> Bool {
  proposal.any(sent => @corrected.has(sent.picture.scene_id))
}

// Returns none if the line can't be sent a picture of any missing tile.
fn survey(edit tx: Tx, line_id: Int, archive: Archive) -> Survey? {
  usable = try usable_candidates(edit tx, line_id)
  var stock = Stock {}
  corrected = archive.outdated(edit tx)
  tiles = tx.all<Tile>("select tile from {access.for_run().slots} where line_id = {line_id}")

  // A tile can have thousands of pictures, and requests wait while a statement's rows are read.
  for few in tiles.chunks(50) {
    for found in tx.all<TilePicture>("select * from {usable} candidate where tile = any({few})") {
      if archive.has(found.picture.scene_id) { stock.add(found) }
    }
  }

  var situation = load(edit tx, line_id, stock)
  if not situation.may_wait() {
    for edit slot in situation.slots {
      slot.pictures.retain(picture => not corrected.has(picture.scene_id))
    }
  }

  Survey { situation, corrected }
}

// Looking up each tile in this many scenes is quicker than passing over a year's pictures of it.
const few_scenes = 20

// The line's candidates, without the scenes that it's barred from. Returns none if that leaves no
// picture of a missing tile.
fn usable_candidates(edit tx: Tx, line_id: Int) -> sql.Rows<Candidate>? {
  suitable = candidates().where("line_id = {line_id}")
  if not fills_a_tile(edit tx, suitable) { return none }

  line = load_line(edit tx, line_id)
  all = access.for_run()
  scenes = all.scenes.where("taken_on between {line.terms.first_day} and {line.terms.last_day}")
  barred = find_barred(edit tx, line, scenes)
  if barred.is_empty() { return suitable }

  left = tx.all<Int>(
    "select id from {scenes} where id not in (select unnest({barred}::int8[])) limit {few_scenes + 1}"
  )
  usable = if left.size <= few_scenes {
    suitable.where("scene_id = any({left})")
  } else {
    suitable.where("scene_id not in (select unnest({barred}::int8[]))")
  }

  if fills_a_tile(edit tx, usable) { usable } else { none }
}

fn fills_a_tile(edit tx: Tx, rows: sql.Rows<Candidate>) -> Bool {
  tx.one<Int>("select line_id from {rows} candidate where is_open limit 1") is not none
}

// Like `rights.barred_scenes`, without loading the sales. It's only to save work, since the planner
// applies that rule itself.
fn find_barred(edit tx: Tx, line: planner.Line, scenes: access.All<access.Scenes>) -> List<Int> {
  all = access.for_run()
  is_in_the_way: sql.Fragment<Sale> = if line.terms.is_exclusive() {
    "true"
  } else {
    "note.exclusive_until > now()"
  }

  tx.all<Int>("""
    select id from {scenes} where exists (
      select 1 from {all.sales} sale join {all.notes} note on note.id = sale.note_id
      where sale.scene_id = scene.id and note.customer_id <> {line.customer_id} and {is_in_the_way})
    """)
}

// Plans again with just the proposed pictures, which is quick. So the planner's claims hold of the
// rows as they are in this transaction, whatever has happened since the survey. Returns false if a
// correction calls for another survey, which uses none of the line's tries.
fn confirm(
  edit tx: Tx,
  run_id: Int,
  line_id: Int,
  archive: Archive,
  surveyed: Survey,
  proposal: [Delivery],
) -> Bool {
  all = access.for_run()

  // A line that has been closed since needs nothing, so that mustn't count as a failed try.
  if row.required(tx.one<Bool>("select is_closed from {all.lines} where id = {line_id}")) {
    return true
  }

  var stock = Stock {}
  for found in tx.all<TilePicture>("""
    select * from {all.pictures} where (scene_id, tile) in (
      select * from unnest(
        {proposal.map(sent => sent.picture.scene_id)}::int8[],
        {proposal.map(sent => sent.tile)}::text[]))
    """) {
    stock.add(found)
  }

  current = load(edit tx, line_id, stock)
  if current.may_wait() and has_new_choices(edit tx, current, archive, surveyed) { return false }
  deliveries = current.plan()

  // If a tile has been reopened since, or the terms relaxed, other dates may now have more
  // replacements. Their pictures aren't loaded here.
  may_prefer_other_dates =
    current.line.terms.max_spread_days is not none and current.owed() != surveyed.situation.owed()
  if deliveries != proposal or may_prefer_other_dates {
    fail error.unavailable("the line changed while it was planned")
  }

  (line, now) = (current.line, current.now)
  note_id = row.required(tx.execute_one<Int>("""
    insert into {all.notes} (customer_id, line_id, run_id, issued_at, exclusive_until, cents)
    values ({line.customer_id}, {line_id}, {run_id}, {now}, {line.terms.exclusive_until(now)},
      {deliveries.sum(sent => sent.cents)})
    returning id
    """))
  save_deliveries(edit tx, note_id, line_id, deliveries)
  true
}

// Whether a scene that's been corrected since the survey has a picture that's worth planning with.
fn has_new_choices(edit tx: Tx, current: Situation, archive: Archive, surveyed: Survey) -> Bool {
  moved = archive.outdated(edit tx).corrections.filter_map((id, count) => {
    if surveyed.corrected.corrections.get(id) == count { none } else { some(id) }
  })

  if moved.is_empty() { return false }

  (all, terms) = (access.for_run(), current.line.terms)
  barred = find_barred(edit tx, current.line, all.scenes.where("id = any({moved})"))
  suitable = tx.one<Int>("""
    select scene_id from {all.pictures}
    where scene_id = any({moved.filter(id => not barred.has(id))})
      and tile = any({current.slots.map(slot => slot.tile)}) and not is_withdrawn
      and taken_on between {terms.first_day} and {terms.last_day}
      and cloud <= {terms.max_cloud} and sharpness >= {terms.min_sharpness}
    limit 1
    """)
  suitable is not none
}

// The pictures to choose from.
data Stock {
  pictures: Map<Tile, List<Picture>> = Map(),
  withdrawn: Map<Tile, Set<Int>> = Map(),
  scene_ids: Set<Int> = Set(),
}

fn Stock.add(edit self, found: TilePicture) {
  @pictures.get_or_insert(found.tile, []).push(found.picture)
  _ = @scene_ids.add(found.picture.scene_id)
  if found.is_withdrawn {
    _ = @withdrawn.get_or_insert(found.tile, Set()).add(found.picture.scene_id)
  }
}

// All that the planner is told.
data Situation { line: planner.Line, slots: List<Slot>, sales: List<Sale>, now: Moment }

fn Situation.plan(self) -> List<Delivery> {
  planner.plan(@line, @slots, @sales, @now).filter_map(delivery => delivery)
}

// The tiles that are waiting for a replacement, and the terms that it has to meet.
data Owed { tiles: List<Tile>, terms: Terms }

fn Situation.owed(self) -> Owed? {
  tiles = @slots.filter_map(slot => if slot.state is :reopened { some(slot.tile) } else { none })
  if tiles.is_empty() { none } else { Owed { tiles, terms: @line.terms } }
}

// Most lines do without a scene that's corrected during the run. One with a spread that's owed a
// replacement is planned with it, or it could be billed for new ground on other dates.
fn Situation.may_wait(self) -> Bool {
  @line.terms.max_spread_days is not none and @owed() is not none
}

fn load_line(edit tx: Tx, line_id: Int) -> planner.Line {
  row.required(tx.one<planner.Line>("select * from {access.for_run().lines} where id = {line_id}"))
}

fn load(edit tx: Tx, line_id: Int, take stock: Stock) -> Situation {
  line = load_line(edit tx, line_id)
  sales = load_sales(edit tx, stock.scene_ids)

  // All copies of the server go by the database's clock.
  now = row.required(tx.one<Moment>("select now()"))
  Situation { line, slots: load_slots(edit tx, line_id, stock), sales, now }
}

data SlotRow is Row { tile: Tile, state: SlotState, taken_on: Date? }

fn SlotRow.planner_state(self) -> planner.State? {
  match @state {
    :wanted => :wanted
    :reopened => :reopened
    :canceled | :credited => none
    :delivered => :delivered(@taken_on else panic("a constraint gives a delivered slot a date"))
  }
}

fn load_slots(edit tx: Tx, line_id: Int, take stock: Stock) -> List<Slot> {
  var slots = List<Slot>()
  for slot in tx.all<SlotRow>(
    "select * from {access.for_run().slots} where line_id = {line_id} order by tile"
  ) {
    state = slot.planner_state() else continue
    slots.push(Slot {
      tile: slot.tile,
      state,
      pictures: stock.pictures.swap_remove(slot.tile) else [],
      withdrawn: stock.withdrawn.swap_remove(slot.tile) else Set(),
    })
  }

  slots
}

// Returns one sale for each scene and customer, with the latest end of an exclusive period.
fn load_sales(edit tx: Tx, scene_ids: Set<Int>) -> List<Sale> {
  all = access.for_run()
  tx.all<Sale>("""
    select sale.scene_id, note.customer_id, max(note.exclusive_until) as exclusive_until
    from {all.sales} sale join {all.notes} note on note.id = sale.note_id
    where sale.scene_id = any({scene_ids.keys()})
    group by sale.scene_id, note.customer_id
    """)
}

data SaleRow is Row { scene_id: Int, note_id: Int }
data DeliveryRow is Row { note_id: Int, line_id: Int, delivery: Delivery }

fn save_deliveries(edit tx: Tx, note_id: Int, line_id: Int, deliveries: [Delivery]) {
  all = access.for_run()
  by_scene = deliveries.group_by(sent => (sent.picture.scene_id, sent.picture.taken_on))
  for (scene_id, taken_on), from_scene in by_scene {
    tx.insert(all.sales, SaleRow { scene_id, note_id })
    tx.must_change("""
      update {all.slots} set state = 'delivered', scene_id = {scene_id}, taken_on = {taken_on}
      where line_id = {line_id} and tile = any({from_scene.map(sent => sent.tile)})
      """)
  }

  rows = deliveries.map(delivery => DeliveryRow { note_id, line_id, delivery })
  _ = tx.insert_all(all.deliveries, rows)
}
