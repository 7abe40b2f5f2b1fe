// A line's turn in a run. It's surveyed in a snapshot and planned outside any transaction, since
// both can take seconds. A short transaction then confirms the plan, and saves it.
import cores
import error
import tasks
import server/db { Tx }
import server/marks
import ./filling/loading { Situation }
import ./filling/saving
import ./filling/search
import ./filling/waiting { CorrectedScenes, ScenesAtStart }
import ./planner { Delivery }
import ./scenes

// A line is held back if it should be sent a scene that has to wait for the next run.
pub type Turn = done | held_back

// This is one of the line's tries, so failing uses one up and going round the loop doesn't. It does
// nothing if those scenes have nothing new to deliver, so it's safe to repeat.
pub fn fill_line(run_id: Int, line_id: Int, at_start: ScenesAtStart) -> Turn {
  loop {
    found = db.snapshot(tx => survey(edit tx, line_id, at_start)) else return :done
    proposal = cores.compute(() => found.situation.plan())
      else fail error.unavailable("the run was canceled")
    if proposal.is_empty() { return :done }
    if found.corrected.holds_back(proposal) { return :held_back }

    match between_scene_changes(
      tx => confirm(edit tx, run_id, line_id, at_start, found, proposal)
    ) {
      :saved | :line_closed => return :done
      :new_choices => continue
      :line_changed => fail error.unavailable("the line changed while it was planned")
    }
  }
}

// What a line is planned from.
data Survey { situation: Situation, corrected: CorrectedScenes }

// Returns none if the line can't be sent a picture of any missing tile.
fn survey(edit tx: Tx, line_id: Int, at_start: ScenesAtStart) -> Survey? {
  stock = try search.find_stock(edit tx, line_id, scene_id => at_start.has(scene_id))
  var situation = loading.load(edit tx, line_id, stock)
  corrected = at_start.corrected_since(edit tx)
  corrected.set_aside(edit situation)
  Survey { situation, corrected }
}

// What became of a plan. In every case but the first, nothing was written.
type Outcome = saved | line_closed | new_choices | line_changed

// Plans again with just the proposed pictures, which is quick, and saves that if it's the same. So
// the planner's claims hold of the rows as they are in this transaction, whatever has happened
// since the survey.
fn confirm(
  edit tx: Tx,
  run_id: Int,
  line_id: Int,
  at_start: ScenesAtStart,
  surveyed: Survey,
  proposal: [Delivery],
) -> Outcome {
  if loading.is_closed(edit tx, line_id) { return :line_closed }

  current = loading.load(edit tx, line_id, loading.proposed_stock(edit tx, proposal))
  if waiting.has_new_choices(edit tx, line_id, current, at_start, surveyed.corrected) {
    return :new_choices
  }

  deliveries = current.plan()
  if deliveries != proposal or may_prefer_other_dates(current, surveyed.situation) {
    return :line_changed
  }

  saving.issue_note(edit tx, run_id, line_id, current, deliveries)
  :saved
}

// If a tile has been reopened since the survey, or the terms relaxed, other dates may now have more
// replacements. Planning again wouldn't show that, since their pictures aren't loaded.
fn may_prefer_other_dates(current: Situation, surveyed: Situation) -> Bool {
  current.line.terms.max_spread_days is not none and current.awaited() != surveyed.awaited()
}

// Runs a transaction once no scene is being corrected or withdrawn, however long that takes.
fn between_scene_changes(change: marks.Change<Tx, Outcome>) -> Outcome {
  loop {
    attempt = db.transaction(tx => {
      if scenes.hold_off_changes(edit tx) { some(change(edit tx)) } else { none }
    })

    if attempt is some(outcome) { return outcome }
    if tasks.sleep(100ms) is not :woke { fail error.unavailable("the run was canceled") }
  }
}
