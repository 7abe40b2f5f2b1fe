// Fills a line: loads what the planner needs, and saves what it decides as a delivery note.
import cores
import error
import sql { Row }
import tasks
import server/db { Tx }
import server/marks
import ./access
import ./filling/loading { Situation }
import ./filling/saving
import ./filling/search
import ./planner { Delivery }
import ./scenes

// What there was when a run began. A scene that's registered or corrected later waits for the next
// run, or it would go to the lines that come last.
pub data Agenda { line_ids: List<Int>, archive: Archive }

// How many times each scene had been corrected, by its id.
pub data Archive { corrections: Map<Int, Int> }

data SceneRow is Row { id: Int, corrections: Int }

fn Archive.of(scenes: [SceneRow]) -> Archive {
  Archive { corrections: Map.of(scenes, scene => (scene.id, scene.corrections)) }
}

fn Archive.has(self, scene_id: Int) -> Bool { @corrections.has(scene_id) }

// Returns those of its scenes that have been corrected since, as they are now.
fn Archive.outdated(self, edit tx: Tx) -> Archive {
  corrected = tx.all<SceneRow>("select * from {access.for_run().scenes} where corrections > 0")
  Archive.of(
    corrected.filter(scene => @corrections.get(scene.id) is some(n) and n != scene.corrections)
  )
}

// Its lines are those with a tile missing, in the order in which to fill them. Exclusive lines go
// first, since an ordinary delivery would put a new scene out of their reach.
pub fn agenda(edit tx: Tx) -> Agenda {
  all = access.for_run()
  line_ids = tx.all<Int>("""
    select id from {all.lines} line
    where exists (select 1 from {all.slots} slot where slot.line_id = line.id and slot.is_open)
    order by exclusive_days > 0 desc, id
    """)
  scenes = tx.all<SceneRow>("select id, corrections from {all.scenes}")
  Agenda { line_ids, archive: Archive.of(scenes) }
}

// A line is held back if it should be sent a scene that has to wait for the next run.
pub type Turn = done | held_back

// Does nothing if those scenes have nothing new to deliver, so it's safe to repeat.
pub fn fill_line(run_id: Int, line_id: Int, archive: Archive) -> Turn {
  loop {
    found = db.snapshot(tx => survey(edit tx, line_id, archive)) else return :done
    proposal = cores.compute(() => found.situation.plan())
      else fail error.unavailable("the run was canceled")
    if proposal.is_empty() { return :done }
    if found.holds_back(proposal) { return :held_back }
    if between_scene_changes(tx => confirm(edit tx, run_id, line_id, archive, found, proposal)) {
      return :done
    }
  }
}

// Runs a transaction once no scene is being corrected or withdrawn. The wait uses none of the
// line's tries.
fn between_scene_changes(change: marks.Change<Tx, Bool>) -> Bool {
  loop {
    outcome = db.transaction(tx => {
      if scenes.hold_off_changes(edit tx) { some(change(edit tx)) } else { none }
    })

    if outcome is some(answer) { return answer }
    if tasks.sleep(100ms) is not :woke { fail error.unavailable("the run was canceled") }
  }
}

// What a line is planned from. `corrected` has the scenes that had been corrected during the run.
data Survey { situation: Situation, corrected: Archive }

fn Survey.holds_back(self, proposal: [Delivery]) -> Bool {
  proposal.any(sent => @corrected.has(sent.picture.scene_id))
}

// Returns none if the line can't be sent a picture of any missing tile.
fn survey(edit tx: Tx, line_id: Int, archive: Archive) -> Survey? {
  stock = try search.find_stock(edit tx, line_id, scene_id => archive.has(scene_id))
  var situation = loading.load(edit tx, line_id, stock)
  corrected = archive.outdated(edit tx)
  if not may_wait(situation) {
    for edit slot in situation.slots {
      slot.pictures.retain(picture => not corrected.has(picture.scene_id))
    }
  }

  Survey { situation, corrected }
}

// Plans again with just the proposed pictures, which is quick. So the planner's claims hold of the
// rows as they are in this transaction, whatever has happened since the survey. Returns false if a
// correction calls for another survey, which uses none of the line's tries.
fn confirm(
  edit tx: Tx,
  run_id: Int,
  line_id: Int,
  archive: Archive,
  surveyed: Survey,
  proposal: [Delivery],
) -> Bool {
  // A line that has been closed since needs nothing, so that mustn't count as a failed try.
  if loading.is_closed(edit tx, line_id) { return true }

  current = loading.load(edit tx, line_id, loading.proposed_stock(edit tx, proposal))
  if may_wait(current) and has_new_choices(edit tx, current, archive, surveyed) { return false }
  deliveries = current.plan()

  // If a tile has been reopened since, or the terms relaxed, other dates may now have more
  // replacements. Their pictures aren't loaded here.
  may_prefer_other_dates = current.line.terms.max_spread_days is not none
    and current.awaited() != surveyed.situation.awaited()
  if deliveries != proposal or may_prefer_other_dates {
    fail error.unavailable("the line changed while it was planned")
  }

  saving.issue_note(edit tx, run_id, line_id, current, deliveries)
  true
}

// Whether a scene that's been corrected since the survey has a picture that's worth planning with.
fn has_new_choices(edit tx: Tx, current: Situation, archive: Archive, surveyed: Survey) -> Bool {
  moved = archive.outdated(edit tx).corrections.filter_map((id, count) => {
    if surveyed.corrected.corrections.get(id) == count { none } else { some(id) }
  })

  if moved.is_empty() { return false }

  (all, terms) = (access.for_run(), current.line.terms)
  barred = search.find_barred(edit tx, current.line, all.scenes.where("id = any({moved})"))
  suitable = tx.one<Int>("""
    select scene_id from {all.pictures}
    where scene_id = any({moved.filter(id => not barred.has(id))})
      and tile = any({current.slots.map(slot => slot.tile)}) and not is_withdrawn
      and taken_on between {terms.first_day} and {terms.last_day}
      and cloud <= {terms.max_cloud} and sharpness >= {terms.min_sharpness}
    limit 1
    """)
  suitable is not none
}

// Most lines do without a scene that's corrected during the run. One with a spread that's owed a
// replacement is planned with it, or it could be billed for new ground on other dates.
fn may_wait(situation: Situation) -> Bool {
  situation.line.terms.max_spread_days is not none and situation.awaited() is not none
}
