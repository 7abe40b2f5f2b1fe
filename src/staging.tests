// Has something change while a run is under way. If a test needs the change at one exact point, use
// `before_first_save`, which `run_during` does for a whole run. If its rule has to hold whenever
// the change comes, use `race_run`.
import error
import tasks
import server/db
import server/row
import server/scenarios { wait }
import server/test_db
import ./filling { Turn }
import ./filling/waiting { ScenesAtStart }
import ./helpers
import ./scenes

// ## At one point

pub type Holder = note | scene_change

// Holds the lock of src/scenes.stet for that long, as the saving of a note or a change to a scene
// does.
pub fn hold_lock(time: Duration, holder: Holder) {
  until = Clock.now() + time
  with db.Pool = db.new_pool(), db.Db = test_db.of_scene() {
    db.transaction(tx => {
      match holder {
        :note => expect scenes.hold_off_changes(edit tx)
        :scene_change => scenes.hold_off_runs(edit tx)
      }

      while Clock.now() < until { _ = tx.one<Int>("select 1") }  // A transaction can't sleep.
    })
  }
}

// Has `change` happen once `work` has made its first plan, and before it saves that. It holds the
// lock that a save gives way to. A correction or a withdrawal queues for that, and so goes next.
pub fn before_first_save<R: Owned>(
  work: concurrent fn() -> R fails error.Error,
  change: concurrent fn(),
) -> R {
  // The lock is taken at once, and planning takes a fraction of a second.
  (_, outcome, _) = tasks.all(
    () => hold_lock(3s, :scene_change),
    () => {
      wait(200ms)
      work()
    },
    () => {
      wait(2s)
      change()
    },
  )

  outcome
}

// Has `change` happen before a new run saves its first plan. Returns the run's `failed_lines`.
pub fn run_during(change: concurrent fn()) -> List<Int> {
  // That's too soon for a line to have used up its tries.
  helpers.failed_lines(before_first_save(helpers.start_run, change), limit: 5s)
}

// These two call a run's own steps, so that a test can choose what comes between lines, and see
// each try fail. They act as run 1, which has to exist.
pub fn begin_run() -> ScenesAtStart {
  with db.Pool = db.new_pool(), db.Db = test_db.of_scene() {
    db.snapshot(tx => waiting.scenes_at_start(edit tx))
  }
}

pub fn try_line(line: Int, at_start: ScenesAtStart) -> Turn {
  with db.Pool = db.new_pool(), db.Db = test_db.of_scene() { filling.fill_line(1, line, at_start) }
}

// ## At every moment

// Starts a run, and returns its id partway through it. The test is repeated with each `step` of the
// run gone by, from none until it has finished, so it covers the run however long that takes.
pub fn race_run(step: Duration = 10ms) -> Int {
  with db.Pool = db.new_pool(), db.Db = test_db.of_scene() {
    // Connecting takes longer than a step, so it's done first. A statement then fits within one.
    expect count_unfinished_runs() == 0
    run_id = helpers.start_run()

    // At each step, one run of the test returns and another goes on.
    while each(false, true) {
      (unfinished, _) = tasks.all(() => count_unfinished_runs(), () => wait(step))
      if unfinished == 0 { break }
    }

    run_id
  }
}

fn count_unfinished_runs() -> Int {
  row.required(db.one<Int>(db.unchecked("select count(*) from run where finished_at is null")))
}
