// The rows that a filter sees: a lab's runs, and the peaks of one integration of each. That's the
// current one, unless `pins` has the run as it was before a choice.
import filters
import sql
import server/db_query
import /src/access { Member }
import /src/measure { Measured }
import /src/runs { Run }
import ./columns

pub fn table_for(member: Member, pins: [Run], name: Str) -> db_query.Table {
  from constants

  match name {
    "peak" => db_query.table(
      peak_rows(member, pins),
      fields: columns.of_peak<ShownPeak>(),
      rule: filters.everything(),
      key: columns.peak_key,
      relations: [db_query.relation("run", "run_id", "run", "id")],
    )
    "run" => db_query.table(
      run_rows(member, pins),
      fields: columns.of_run<Run>(),
      rule: filters.everything(),
    )
    else => panic("only these tables are named")
  }
}

// `shown_number` is the peak's own number, in the form that filters and orders have to use.
pub data ShownPeak is sql.Row { run_id: Int, shown_number: Int, peak: Measured }

type PeakNumber {}

// This is written so that Postgres reads a page straight from the peaks' key. With a join it may
// not, for a lab that it has no statistics on, and without the `case` it expects too few rows.
pub fn peak_rows(member: Member, pins: [Run]) -> sql.Rows<ShownPeak> {
  // With pins it tends to go run by run. Without the `+ 0`, it would then scan the key from the
  // page's start again for each run, which can take minutes.
  number: sql.Fragment<PeakNumber> = if pins.is_empty() { "number" } else { "number + 0" }
  """
    select *, {number} as shown_number from {access.peaks(member)}
    where case integration_number::text
      when coalesce(
        (select jsonb_object_agg(run.id, run.integration_number)
          from {run_rows(member, pins)} run where run.integration_number > 1) ->> run_id::text,
        '1')
      then true else false end
    """
}

// A pinned run was integrated then and still is, so its status and its failure are the same.
pub fn run_rows(member: Member, pins: [Run]) -> sql.Rows<Run> {
  if pins.is_empty() { return "select * from {access.runs(member)}" }

  ids = pins.map(run => run.id)
  """
    select id, name, column_name, interval_seconds, sample_count, uploaded_at, status, failure,
      coalesce(({pins.map(run => run.integration)}::bigint[])[pin], integration_number)
        as integration_number,
      coalesce(({pins.map(run => run.peak_count)}::bigint[])[pin], peak_count) as peak_count,
      coalesce(({pins.map(run => run.skim_ratio)}::numeric[])[pin], skim_ratio) as skim_ratio,
      coalesce(({pins.map(run => run.noise)}::bigint[])[pin], noise) as noise,
      case when pin is null then blank_id else ({pins.map(run => run.blank)}::bigint[])[pin] end
        as blank_id
    from (select *, array_position({ids}::bigint[], id) as pin from {access.runs(member)}) run
    """
}
