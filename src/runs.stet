// A run fills every open line that it can. An operator starts one once the night's scenes are all
// registered, so that it can choose among them.
import error
import json { Json }
import sql { Row }
import tasks
import server/db { Tx }
import server/http { Accepted, Staff }
import server/jobs
import server/jobs_sql
import server/row
import server/verbs { Verbs }
import ./access
import ./filling
import ./filling/waiting { ScenesAtStart }

pub fn add_routes(edit router: http.Router<Text>) {
  router.change("POST /runs", start_run)
  router.query("GET /runs/:id", show_run)
  router.background(work)
}

data Run is Json, Row { id: Int, started_at: Moment, finished_at: Moment?, failed_lines: List<Int> }

data Queued { run_id: Int }
Queued is Json { is_saved = true }

data Queue {}

Queue is jobs_sql.Queue<Text> {
  name = "runs"
  Value = Queued
}

fn start_run(staff: Staff<Text>, edit tx: Tx) -> Accepted<Run> {
  run = row.required(
    tx.execute_one<Run>(
      "insert into {access.runs(staff)} (started_at) values ({Clock.now()}) returning *"
    )
  )

  // Runs take turns, across all copies of the server, so that lines are filled in order.
  Queue {}.add(edit tx, "operators", Queued { run_id: run.id }, line: "runs")
  Accepted(run)
}

fn show_run(staff: Staff<Text>, edit tx: Tx, id: Int) -> Run {
  error.found(tx.find<Run>(access.runs(staff), id))
}

// A run takes as long as there are lines, so the limits are on each line.
const run_options = jobs.Options {
  give_up: :not_ever,
  try_timeout: forever,
  limits: tasks.Limits {},
}

const line_limits = tasks.Limits { cpu: :total(1m), memory: 2 << 30 }

fn work() { Queue {}.run(:exact, fill_lines, finish, run_options) }

// What there was when a run began. Anything that comes later waits for the next run.
data Agenda { line_ids: List<Int>, scenes: ScenesAtStart }

// Its lines are those with a tile missing, in the order in which to fill them. Exclusive lines go
// first, since an ordinary delivery would put a new scene out of their reach.
fn read_agenda(edit tx: Tx) -> Agenda {
  all = access.for_run()
  line_ids = tx.all<Int>("""
    select id from {all.lines} line
    where exists (select 1 from {all.slots} slot where slot.line_id = line.id and slot.is_open)
    order by exclusive_days > 0 desc, id
    """)
  Agenda { line_ids, scenes: waiting.scenes_at_start(edit tx) }
}

// Each line has a transaction of its own. Returns those that failed or were held back, so that
// one such line doesn't hold up the rest.
fn fill_lines(_: Text, job: jobs.Job<Queued>) -> List<Int> {
  run_id = job.value.run_id
  agenda = db.snapshot(tx => read_agenda(edit tx))
  var failed = List<Int>()
  for line_id in agenda.line_ids {
    turn = with_retries(() => filling.fill_line(run_id, line_id, agenda.scenes)) catch e {
      // A shutdown or an outage isn't the line's fault. The run will start again.
      if tasks.is_canceled() { fail error.unavailable("the run was interrupted") }
      Log.line("run {run_id} couldn't fill line {line_id}: {e}")
      failed.push(line_id)
      continue
    }

    if turn == :held_back {
      Log.line("run {run_id} held line {line_id} back for a corrected scene")
      failed.push(line_id)
    }
  }

  failed
}

// Together they outlast the job's lease, so an outage cancels the run before it fails a line.
const retry_waits = [100ms, 1s, 5s, run_options.lease]

fn with_retries(attempt: concurrent fn() -> filling.Turn fails error.Error) -> filling.Turn {
  for wait in retry_waits {
    return tasks.isolated(limits: line_limits, attempt) catch e {
      if tasks.sleep(wait) is :woke { continue }
      fail e
    }
  }

  tasks.isolated(limits: line_limits, attempt)
}

fn finish(_: Text, edit tx: Tx, queued: Queued, failed_lines: List<Int>) {
  tx.must_change("""
    update {access.for_run().runs}
    set finished_at = {Clock.now()}, failed_lines = {failed_lines}::bigint[]
    where id = {queued.run_id}
    """)
}
