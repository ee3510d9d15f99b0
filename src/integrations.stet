// Analysts integrate a run again, a manager chooses which integration counts, and their lab reads
// them all.
import error
import json { Json }
import sql { Row }
import server/db { Page, Tx }
import server/http { Accepted }
import server/row
import server/row_ids { Id }
import server/verbs { Verbs }
import ./access { Member, Runs }
import ./excerpt { Bound, Excerpt, Window }
import ./labs
import ./measure { Interval, Measured }
import ./removal
import ./runs { Paging, Run, Status }
import ./signal { Count, Noise }
import ./skim { SkimRatio }
import ./worker { Failure }

pub fn add_routes(edit router: http.Router<Text>) {
  router.with(http.Options { cpu: 5s }, group => {
    group.change("POST /runs/:id/integrations", add_integration)
  })

  router.query("GET /runs/:id/integrations", list_integrations)
  router.query("GET /runs/:id/integrations/:number", show_integration)
  router.query("GET /runs/:id/integrations/:number/peaks", list_peaks)
  router.change("PUT /runs/:id/current", choose)
}

data Integration {
  run_id: Id<Runs>?,  // Only optional since JSON leaves it out.
  number: Int,
  current: Bool,
  status: Status,
  peak_count: Int?,
  failure: Failure?,
  skim_ratio: SkimRatio,
  noise: Noise,
  blank: Id<Runs>?,
  from: Bound?,
  to: Bound?,
  reason: Text?,
  requested_by: Int?,
  requested_at: Moment,
}

Integration is Json {
  writes_null = true
  skip run_id
}

Integration is Row {
  keyed_by = ["number"]
  blank as "blank_id"
  from as "from_seconds"
  to as "to_seconds"
}

// A repeated request is shown it until the run that `run_id` names is removed, whatever becomes of
// its blank.
Integration is row_ids.Searchable {
  skip reason
  skip blank
}

// ## Asking

const max_integrations = 100

// The database can't store a NUL, and its refusal wouldn't name the field.
type Reason = Text where 1 <= it.char_count() <= 200 and not it.contains("\u{0}")

type NoiseRule = | estimate
type WantedNoise = counts(Noise) | rule(NoiseRule)
WantedNoise is Json { tag = :untagged }

data Request is Json {
  reason: Reason,
  skim_ratio: SkimRatio?,
  noise: WantedNoise?,
  blank: Id<Runs>?,
  from: Bound?,
  to: Bound?,
}

fn add_integration(
  member: Member,
  edit tx: Tx,
  id: Id<Runs>,
  new: Request,
) -> Accepted<Integration> {
  // None is accepted without the job that works it out.
  claim if succeeds {
    worker.enqueue(_, member.lab, id.value, result.value.number) returned _
  }

  integrations = access.integrations_to_request(member)
  removal.hold(member, edit tx, id)
  first = show_integration(member, edit tx, id, 1)
  trace = runs.show_trace(member, edit tx, id)
  blank = if new.blank is some(blank_id) {
    load_blank(member, edit tx, id, trace.interval, blank_id)
  } else {
    none
  }

  window = Window { from: new.from, to: new.to }
  part = excerpt.cut(trace.samples, blank, trace.interval, window) catch refusal {
    error.check_field<Excerpt>(refusal.field, none, refusal.message)
  }

  skim_ratio = new.skim_ratio else labs.show_lab(member, edit tx).skim_ratio
  noise = match new.noise {
    some(:counts(counts)) => counts
    none if blank is none => first.noise
    none | some(:rule(:estimate)) => signal.estimate_noise(part.samples, trace.interval)
  }

  number = 1 + row.required(tx.one<Int>("select count(*) from {integrations} where run_id = {id}"))
  if number > max_integrations {
    fail error.conflict(
      "a run may have {max_integrations} integrations",
      code: "too_many_integrations",
    )
  }

  tx.execute("""
    insert into {integrations}
      (run_id, number, skim_ratio, noise, blank_id, from_seconds, to_seconds, reason, requested_by)
    values ({id}, {number}, {skim_ratio}, {noise}, {new.blank}, {new.from}, {new.to},
      {new.reason}, {member.account_id()})
    """)
  added = show_integration(member, edit tx, id, number)
  worker.enqueue(edit tx, member.lab, id.value, added.number)
  Accepted(added)
}

fn load_blank(
  member: Member,
  edit tx: Tx,
  run_id: Id<Runs>,
  interval: Interval,
  blank_id: Id<Runs>,
) -> List<Count> {
  others = access.runs(member).where("id <> {run_id} and interval_seconds = {interval}")
  blank = error.check_field(
    "blank",
    tx.find<Run>(others, blank_id),
    "must be another of the lab's runs, with the same interval",
  )

  runs.show_trace(member, edit tx, blank.id).samples
}

// ## Reading

fn of_run(member: Member, id: Id<Runs>) -> sql.Rows<Integration> {
  """
    select integration.*, number = integration_number as current
    from {access.integrations(member)} join {access.runs(member)} on run.id = run_id
    where run.id = {id}
    """
}

fn list_integrations(
  member: Member,
  edit tx: Tx,
  id: Id<Runs>,
  paging: Paging,
) -> Page<Integration> {
  run = runs.show_run(member, edit tx, id)
  tx.page<Integration>(of_run(member, run.id), "number", paging.page())
}

fn show_integration(member: Member, edit tx: Tx, id: Id<Runs>, number: Int) -> Integration {
  error.found(tx.find<Integration>(of_run(member, id), number))
}

fn list_peaks(
  member: Member,
  edit tx: Tx,
  id: Id<Runs>,
  number: Int,
  paging: Paging,
) -> Page<Measured> {
  integration = show_integration(member, edit tx, id, number)
  runs.page_of_peaks(member, edit tx, id, integration.number, paging)
}

// ## Choosing

data Choice is Json { integration: Int }

fn choose(member: Member, edit tx: Tx, id: Id<Runs>, choice: Choice) -> Run {
  managed = access.runs_to_choose_for(member)
  removal.hold(member, edit tx, id)
  chosen = show_integration(member, edit tx, id, choice.integration)
  if chosen.status != :integrated {
    fail error.conflict("that integration is pending or has failed", code: "not_integrated")
  }

  row.required(tx.execute_one<Run>("""
    update {managed}
    set integration_number = {chosen.number}, status = {chosen.status},
      peak_count = {chosen.peak_count}, failure = {chosen.failure},
      skim_ratio = {chosen.skim_ratio}, noise = {chosen.noise}, blank_id = {chosen.blank}
    where id = {id} returning *
    """))
}
