// Integrates uploaded runs in the background, and stores their peaks.
import cores
import error
import json { Json }
import sql { Row }
import tasks
import server/db { Tx }
import server/jobs
import server/jobs_sql { Outcome }
import ./access { Lab }
import ./analysis { Finding, Input }
import ./measure { Measured }
import ./removal
import ./runs { Status }

// `gave_up` is for an integration whose every try crashed or ran out of time, and `blank_removed`
// for one whose blank was removed while it waited.
pub type Failure = too_many_peaks | gave_up | blank_removed
pub Failure is Json, Row

// A job that was saved before runs had several integrations is for the first.
data Task { run_id: Int, integration: Int = 1 }
Task is Json { is_saved = true }

data IntegrationQueue {}

IntegrationQueue is jobs_sql.Queue<Lab> {
  name = "integrations"
  Value = Task
}

// Call this in the transaction that stores the integration, so that neither is saved alone.
pub fn enqueue(edit tx: Tx, lab: Lab, run_id: Int, integration: Int) {
  claim if succeeds {
    jobs_sql.Queue.add<IntegrationQueue, Lab>(owner: lab) returned _
  }

  IntegrationQueue {}.add(edit tx, lab, Task { run_id, integration })
}

// The queue itself never gives up, so that an integration is marked as failed and not left pending.
// Only a few run at once, since each holds its whole trace in memory. A million rough samples take
// about 4 seconds, which is too near the usual limit of 10.
pub fn run() {
  limits = tasks.Limits { cpu: :total(1m) }
  options = jobs.Options { give_up: :not_ever, max_concurrent: 4, limits }
  IntegrationQueue {}.run(:exact, try_to_integrate, save, options)
}

const tries = jobs.Options { give_up: :after_tries(10) }

// What may be removed while a job waits.
type Removed = run | blank

type Answer = found(Finding) | removed(Removed)

fn try_to_integrate(lab: Lab, job: jobs.Job<Task>) -> Outcome<Answer> {
  claim before analysis.find(given) {
    any load(from, task) returned :ready(loaded) {
      from == lab and task == job.value and identical(loaded, given)
    }
  }

  claim if succeeds and result is :answered(:found(finding)) {
    any analysis.find(_) returned found { identical(found, finding) }
  }

  // So that a run that's being removed isn't worked out on each turn.
  _ = db.snapshot(tx => hold_run(lab, edit tx, job.value.run_id))

  jobs_sql.unless_given_up(job, tries, () => match load(lab, job.value) {
    :ready(input) => {
      // On a helper thread, since work that holds one of the server's cores for seconds is stopped.
      found = cores.compute(() => analysis.find(input))
      Answer.found(found else fail error.unavailable("the integration was cut short"))
    }
    :removed(what) => Answer.removed(what)
  })
}

data InputRow is Row { input: Input, needs_blank: Bool }

type Loaded = ready(Input) | removed(Removed)

fn load(lab: Lab, task: Task) -> Loaded {
  row = db.one<InputRow>("""
    select samples, standards, interval_seconds, integration.noise, integration.skim_ratio,
      from_seconds, to_seconds, integration.blank_id is not null as needs_blank,
      (select blank.samples from {access.traces_for_job(lab)} blank
        where blank.run_id = integration.blank_id) as blank
    from {access.runs_for_job(lab)} join {access.traces_for_job(lab)} on trace.run_id = run.id
      join {access.integrations_for_job(lab)} on integration.run_id = run.id
    where run.id = {task.run_id} and number = {task.integration}
    """)
    else return :removed(:run)

  if row.needs_blank and row.input.blank is none {
    :removed(:blank)
  } else {
    :ready(take row.input)
  }
}

pub data PeakRow is Row { run_id: Int, integration_number: Int, peak: Measured }

// This is the transaction that ends the job, so its peaks appear once, and all together.
fn save(lab: Lab, edit tx: Tx, task: Task, outcome: Outcome<Answer>) {
  claim before db.Tx.insert_all<access.Peaks, sql.OneOwner, PeakRow>(_, _, items, _) {
    outcome is :answered(:found(:peaks(found)))
      and items.size == found.size
      and every index, item in items {
        item.run_id == task.run_id
          and item.integration_number == task.integration
          and identical(item.peak, found[index])
      }
  }

  claim if succeeds and outcome is :answered(:found(:peaks(_))) {
    db.Tx.insert_all.calls.size == 1 or hold_run(lab, _, task.run_id) returned false
  }

  // A removed run is given no peaks.
  claim before db.Tx.insert_all<access.Peaks, sql.OneOwner, PeakRow>(_, _, _, _) {
    hold_run(lab, _, task.run_id) returned true
  }

  if not hold_run(lab, edit tx, task.run_id) { return }

  match outcome {
    :answered(:found(:peaks(peaks))) => {
      rows = peaks.map(peak => PeakRow {
        run_id: task.run_id,
        integration_number: task.integration,
        peak,
      })

      _ = tx.insert_all(access.peaks_for_job(lab), rows)
      finish(lab, edit tx, task, :integrated, peak_count: peaks.size)
    }
    :answered(:found(:too_many_peaks)) =>
      finish(lab, edit tx, task, :failed, failure: :too_many_peaks)
    :answered(:removed(:blank)) => finish(lab, edit tx, task, :failed, failure: :blank_removed)
    :answered(:removed(:run)) => panic("a removed run never comes back")
    :unknown => finish(lab, edit tx, task, :failed, failure: :gave_up)
  }
}

// It's false if the run is gone. During a removal, the job gives up its worker until later, since
// that may yet fail. Those turns don't count as tries.
fn hold_run(lab: Lab, edit tx: Tx, run_id: Int) -> Bool {
  match removal.try_to_hold(edit tx, access.runs_for_job(lab).read_only(), run_id) {
    :held => true
    :being_removed => fail jobs.again_in(2s)
    :gone => false
  }
}

// The run has the same outcome, if this is its current integration.
fn finish(
  lab: Lab,
  edit tx: Tx,
  task: Task,
  status: Status,
  peak_count: Int? = none,
  failure: Failure? = none,
) {
  tx.must_change("""
    update {access.integrations_for_job(lab)}
    set status = {status}, peak_count = {peak_count}, failure = {failure}
    where run_id = {task.run_id} and number = {task.integration}
    """)
  tx.execute("""
    update {access.runs_for_job(lab)}
    set status = {status}, peak_count = {peak_count}, failure = {failure}
    where id = {task.run_id} and integration_number = {task.integration}
    """)
}
