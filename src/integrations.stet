// A run's integrations, which its lab reads.
import error
import json { Json }
import sql { Row }
import server/db { Page, Tx }
import server/http
import server/row_ids { Id }
import server/verbs { Verbs }
import ./access { Member, Runs }
import ./measure { Measured }
import ./runs { Paging, Status }
import ./signal { Noise }
import ./skim { SkimRatio }
import ./worker { Failure }

pub fn add_routes(edit router: http.Router<Text>) {
  router.query("GET /runs/:id/integrations", list_integrations)
  router.query("GET /runs/:id/integrations/:number", show_integration)
  router.query("GET /runs/:id/integrations/:number/peaks", list_peaks)
}

data Integration {
  number: Int,
  current: Bool,
  status: Status,
  peak_count: Int?,
  failure: Failure?,
  skim_ratio: SkimRatio,
  noise: Noise,
  blank: Id<Runs>?,
  from: F64?,
  to: F64?,
  reason: Text?,
  requested_by: Int?,
  requested_at: Moment,
}

Integration is Json { writes_null = true }

Integration is Row {
  keyed_by = ["number"]
  blank as "blank_id"
  from as "from_seconds"
  to as "to_seconds"
}

// ## Reading

fn of_run(member: Member, id: Id<Runs>) -> sql.Rows<Integration> {
  """
    select integration.*, number = integration_number as current
    from {access.integrations(member)} join {access.runs(member)} on run.id = run_id
    where run.id = {id}
    """
}

fn list_integrations(
  member: Member,
  edit tx: Tx,
  id: Id<Runs>,
  paging: Paging,
) -> Page<Integration> {
  run = runs.show_run(member, edit tx, id)
  tx.page<Integration>(of_run(member, run.id), "number", paging.page())
}

fn show_integration(member: Member, edit tx: Tx, id: Id<Runs>, number: Int) -> Integration {
  error.found(tx.find<Integration>(of_run(member, id), number))
}

fn list_peaks(
  member: Member,
  edit tx: Tx,
  id: Id<Runs>,
  number: Int,
  paging: Paging,
) -> Page<Measured> {
  integration = show_integration(member, edit tx, id, number)
  runs.page_of_peaks(member, edit tx, id, integration.number, paging)
}
