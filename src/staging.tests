// Has something change while a run is under way.
import error
import tasks
import server/db
import server/scenarios { wait }
import server/test_db
import ./filling { Archive, Turn }
import ./helpers
import ./scenes

pub type Holder = note | scene_change

// Holds the lock of src/scenes.stet for that long, as the saving of a note or a change to a scene
// does.
pub fn hold_lock(time: Duration, holder: Holder) {
  until = Clock.now() + time
  with db.Pool = db.new_pool(), db.Db = test_db.of_scene() {
    db.transaction(tx => {
      match holder {
        :note => expect scenes.hold_off_changes(edit tx)
        :scene_change => scenes.hold_off_runs(edit tx)
      }

      while Clock.now() < until { _ = tx.one<Int>("select 1") }  // A transaction can't sleep.
    })
  }
}

// Has `change` happen once `work` has made its first plan, and before it saves that. It holds the
// lock that a save gives way to. A correction or a withdrawal queues for that, and so goes next.
pub fn before_first_save<R: Owned>(
  work: concurrent fn() -> R fails error.Error,
  change: concurrent fn(),
) -> R {
  // The lock is taken at once, and planning takes a fraction of a second.
  (_, outcome, _) = tasks.all(
    () => hold_lock(3s, :scene_change),
    () => {
      wait(200ms)
      work()
    },
    () => {
      wait(2s)
      change()
    },
  )

  outcome
}

// Has `change` happen before a new run saves its first plan. Returns the run's `failed_lines`.
pub fn run_during(change: concurrent fn()) -> List<Int> {
  // That's too soon for a line to have used up its tries.
  helpers.failed_lines(before_first_save(helpers.start_run, change), limit: 5s)
}

// These two call a run's own steps, so that a test can choose what comes between lines, and see
// each try fail. They act as run 1, which has to exist.
pub fn begin_run() -> Archive {
  with db.Pool = db.new_pool(), db.Db = test_db.of_scene() {
    db.snapshot(tx => filling.agenda(edit tx)).archive
  }
}

pub fn try_line(line: Int, archive: Archive) -> Turn {
  with db.Pool = db.new_pool(), db.Db = test_db.of_scene() { filling.fill_line(1, line, archive) }
}
