// Instruments upload runs, and their lab reads them.
import error
import json { Json }
import sql { Row }
import server/db { Page, Tx }
import server/http { Accepted }
import server/owned
import server/row
import server/row_ids { Id }
import server/verbs { Verbs }
import ./access { Member, Runs }
import ./labs { Name }
import ./measure { Interval, Measured }
import ./retention { Ladder, Standard }
import ./signal { Count, Noise }
import ./skim { SkimRatio }
import ./worker { Failure }

pub fn add_routes(edit router: http.Router<Text>) {
  // The longest trace takes 15 MB, and more if it's indented.
  router.with(http.Options { max_body: 32 << 20, cpu: 5s }, group => {
    group.change("POST /runs", upload)
  })

  router.query("GET /runs", list_runs)
  router.query("GET /runs/:id", show_run)
  router.query("GET /runs/:id/peaks", list_peaks)
  router.with(http.Options { cpu: 5s }, group => group.query("GET /runs/:id/trace", show_trace))
}

pub type Paging = owned.Wanted<1000>

pub type Status = pending | integrated | failed
pub Status is Json, Row

// Its settings and its outcome are those of `integration`, which is the current one.
pub data Run {
  id: Id<Runs>,
  name: Text?,
  column: Text,
  interval: Interval,
  sample_count: Int,
  noise: Noise,
  skim_ratio: SkimRatio,
  uploaded_at: Moment,
  status: Status,
  peak_count: Int?,  // Once it's integrated.
  failure: Failure?,
  integration: Int,
  blank: Id<Runs>?,
}

pub Run is Json { writes_null = true }

pub Run is Row {
  column as "column_name"
  interval as "interval_seconds"
  integration as "integration_number"
  blank as "blank_id"
}

// A repeated choice is shown it even once its blank is removed.
pub Run is row_ids.Searchable { skip blank }

type Samples = List<Count> where 3 <= it.size <= signal.max_samples
type Standards = List<Standard> where it.size <= 1000

data Upload is Json {
  name: Name?,
  column: Name,
  interval: Interval,
  samples: Samples,
  standards: Standards,
  noise: Noise?,
}

// Its first integration keeps the ratio that its lab has now, so a later change can't alter it.
fn upload(member: Member, edit tx: Tx, new: Upload) -> Accepted<Run> {
  // No run is accepted without the job that integrates it.
  claim if succeeds {
    worker.enqueue(_, member.lab, result.value.id.value, 1) returned _
  }

  runs = access.runs_to_upload(member)
  _ = error.check_field(
    "standards",
    Ladder.of(new.standards),
    "must be two or more, whose indexes rise with their times",
  )

  noise = new.noise else signal.estimate_noise(new.samples, new.interval)
  skim_ratio = labs.show_lab(member, edit tx).skim_ratio
  run = row.required(tx.execute_one<Run>("""
    insert into {runs} (name, column_name, interval_seconds, sample_count, noise, skim_ratio)
    values ({new.name}, {new.column}, {new.interval}, {new.samples.size}, {noise}, {skim_ratio})
    returning *
    """))

  tx.execute("""
    insert into {access.traces_to_upload(member)} (run_id, samples, standards)
    values ({run.id}, {new.samples}::bigint[], {json.AsText(new.standards)})
    """)
  tx.execute("""
    insert into {access.integrations_to_upload(member)} (run_id, number, skim_ratio, noise)
    values ({run.id}, 1, {skim_ratio}, {noise})
    """)
  worker.enqueue(edit tx, member.lab, run.id.value, 1)
  Accepted(run)
}

fn list_runs(member: Member, edit tx: Tx, paging: Paging) -> Page<Run> {
  tx.page<Run>(access.runs(member), "id desc", paging.page())
}

pub fn show_run(member: Member, edit tx: Tx, id: Id<Runs>) -> Run {
  error.found(tx.find<Run>(access.runs(member), id))
}

pub data UploadedTrace is Json {
  interval: Interval,
  samples: List<Count>,
  standards: List<Standard>,
}

data TraceRow is Row { samples: List<Count>, standards: json.AsText<List<Standard>> }

pub fn show_trace(member: Member, edit tx: Tx, id: Id<Runs>) -> UploadedTrace {
  run = show_run(member, edit tx, id)
  TraceRow { samples, standards } = row.required(
    tx.one<TraceRow>("select samples, standards from {access.traces(member)} where run_id = {id}")
  )
  UploadedTrace { interval: run.interval, samples, standards: standards.value }
}

pub fn list_peaks(member: Member, edit tx: Tx, id: Id<Runs>, paging: Paging) -> Page<Measured> {
  run = show_run(member, edit tx, id)
  page_of_peaks(member, edit tx, id, run.integration, paging)
}

pub fn page_of_peaks(
  member: Member,
  edit tx: Tx,
  id: Id<Runs>,
  integration: Int,
  paging: Paging,
) -> Page<Measured> {
  peaks = access.peaks(member).where("run_id = {id} and integration_number = {integration}")
  tx.page<Measured>(peaks, "number", paging.page())
}
