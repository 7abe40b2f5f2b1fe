// What a run does about a scene that's registered or corrected while it's under way.
//
// Such a scene waits for the next run, or it would go to the lines that happen to come last. Most
// lines just do without it. The exception is a line with a spread that's owed a replacement, which
// could then be billed for new ground on other dates. So for that line:
// - A corrected scene is planned with the rest (`set_aside`).
// - If the plan uses it, the line waits for the next run too (`holds_back`).
// - If a correction gives it another picture before its plan is saved, it's planned again
//   (`has_new_choices`).
import sql { Row }
import server/db { Tx }
import ../access
import ../planner { Delivery }
import ./loading { Situation }
import ./search

// The scenes that there were when the run began, and how many times each had been corrected by
// then.
pub type ScenesAtStart { corrections: Map<Int, Int> }

// Those of them that have been corrected during the run, with their counts as they are now.
pub type CorrectedScenes { corrections: Map<Int, Int> }

data SceneRow is Row { id: Int, corrections: Int }

fn counts_by_id(scenes: [SceneRow]) -> Map<Int, Int> {
  Map.of(scenes, scene => (scene.id, scene.corrections))
}

pub fn scenes_at_start(edit tx: Tx) -> ScenesAtStart {
  scenes = tx.all<SceneRow>("select id, corrections from {access.for_run().scenes}")
  ScenesAtStart { corrections: counts_by_id(scenes) }
}

// No line is planned with a scene that was registered later.
pub fn ScenesAtStart.has(self, scene_id: Int) -> Bool { @corrections.has(scene_id) }

pub fn ScenesAtStart.corrected_since(self, edit tx: Tx) -> CorrectedScenes {
  ever = tx.all<SceneRow>("select * from {access.for_run().scenes} where corrections > 0")
  since = ever.filter(scene => @corrections.get(scene.id) is some(n) and n != scene.corrections)
  CorrectedScenes { corrections: counts_by_id(since) }
}

fn may_wait(situation: Situation) -> Bool {
  situation.line.terms.max_spread_days is not none and situation.awaited() is not none
}

// Takes their pictures out of the line's choices, unless it may wait for them.
pub fn CorrectedScenes.set_aside(self, edit situation: Situation) {
  if may_wait(situation) { return }

  for edit slot in situation.slots {
    slot.pictures.retain(picture => not @corrections.has(picture.scene_id))
  }
}

pub fn CorrectedScenes.holds_back(self, proposal: [Delivery]) -> Bool {
  proposal.any(sent => @corrections.has(sent.picture.scene_id))
}

// Whether the line may wait, and a correction that it wasn't planned with has a picture for it.
pub fn has_new_choices(
  edit tx: Tx,
  line_id: Int,
  current: Situation,
  at_start: ScenesAtStart,
  planned_with: CorrectedScenes,
) -> Bool {
  if not may_wait(current) { return false }

  moved = at_start.corrected_since(edit tx).corrections.filter_map((id, count) => {
    if planned_with.corrections.get(id) == count { none } else { some(id) }
  })

  not moved.is_empty() and search.has_usable_picture(edit tx, line_id, current, moved)
}
