// What a filter may name, and how it's run on a lab's peaks, in the database or in memory.
import decimal
import error
import filters { Filter, Operand, Record, Sort, Value }
import sql
import server/db { Page, PageRequest, Tx }
import server/db_query { FieldOf, Query }
import ./access { Member }
import ./measure { Measured }
import ./names { Mention }
import ./runs { Run }
import ./worker { PeakRow }

// ## Columns

fn peak_columns<T: sql.Named>() -> List<FieldOf<T>> {
  [
    db_query.column("run_id", :int),
    db_query.column("number", :int),
    db_query.column("parent", :int),
    db_query.column("split", :text),
    db_query.column("start_at", :int, named: "start"),
    db_query.column("apex_at", :int, named: "apex"),
    db_query.column("end_at", :int, named: "end"),
    db_query.column("retention_time", :float),
    db_query.column("retention_index", :float),
    db_query.column("area", :float),
    db_query.column("height", :float),
    db_query.column("tailing", :float),
  ]
}

fn run_columns<T: sql.Named>() -> List<FieldOf<T>> {
  [
    db_query.column("id", :int),
    db_query.column("name", :text),
    db_query.column("column_name", :text, named: "column"),
    db_query.column("interval_seconds", :float, named: "interval"),
    db_query.column("sample_count", :int),
    db_query.column("noise", :int),
    db_query.column("skim_ratio", :decimal),
    db_query.column("uploaded_at", :time),
    db_query.column("status", :text),
    db_query.column("peak_count", :int),
    db_query.column("failure", :text),
    db_query.column("integration_number", :int, named: "integration"),
    db_query.column("blank_id", :int, named: "blank"),
  ]
}

pub fn peak_column_names() -> List<Text> { peak_columns<PeakRow>().map(column => copy column.name) }

pub fn run_column_names() -> List<Text> { run_columns<Run>().map(column => copy column.name) }

fn is_stored(mention: Mention) -> Bool {
  path = mention.path else return false
  if mention.is_relation { return path is ["run"] }

  match path {
    [name] => peak_column_names().has(name)
    ["run", name] => run_column_names().has(name)
    else => false
  }
}

// ## Reading a filter

// Fails with 400 at the first name that isn't a stored column, or else at a syntax error.
pub fn parse(expression: Str) -> Filter {
  if names.mentions(expression).first_where(mention => not is_stored(mention)) is some(unknown) {
    fail error.with_sentence(
      error.bad_request(
        "the name at byte {unknown.position} isn't a stored peak or run column",
        code: "unknown_column",
      ),
      `{name} at byte {position} isn't a stored peak or run column`,
      [("name", unknown.written), ("position", "{unknown.position}")],
    )
  }

  filters.parse(expression)
}

// The name and the position that `parse` refused, if that's what `failure` is.
pub fn unknown_column(failure: error.Error) -> (Text, Int)? {
  (_, values) = try failure.sentence()
  [("name", name), ("position", position)] = values else return none
  (name, try position.to_int())
}

// ## In the database

const peak_key: List<Text> = ["run_id", "number"]

// Fails with 400 if the filter compares values of different kinds, the order names no column, or
// they're over the limits.
pub fn check(member: Member, filter: Filter, order: [Sort] = []) {
  _ = with_subqueries(member, filter, order, [])
}

// A few subqueries let Postgres start from the runs that match, but it takes seconds over dozens.
const max_subqueries = 3

// Each run is under its current integration, unless `pins` has it as it was before a choice.
// Fails as `check` does.
pub fn page_of_matches(
  member: Member,
  edit tx: Tx,
  filter: Filter,
  order: [Sort],
  wanted: PageRequest,
  pins: [Run] = [],
) -> Page<Record> {
  checked = with_subqueries(member, filter, order, pins)
  paths = filter.paths() else panic("it has been checked")
  if paths.count(path => path.last() == "run") <= max_subqueries {
    return checked.record_page_in(edit tx, wanted)
  }

  // For a lab that it has no statistics on, Postgres would go through all the runs for each peak.
  // And compiling a long condition takes longer than it saves.
  _ = tx.one<Text>(
    "select set_config('enable_nestloop', 'off', true) || set_config('jit', 'off', true)"
  )
  with_join(member, filter, order, pins).record_page_in(edit tx, wanted)
}

// It has a subquery for each time that the filter says `run.`.
fn with_subqueries(member: Member, filter: Filter, order: [Sort], pins: [Run]) -> Query {
  db_query.build("peak", filter, order, name => table_for(member, pins, name))
}

fn table_for(member: Member, pins: [Run], name: Str) -> db_query.Table {
  from constants

  match name {
    "peak" => db_query.table(
      shown_peaks(member, pins),
      fields: peak_columns<PeakRow>(),
      rule: filters.everything(),
      key: peak_key,
      relations: [db_query.relation("run", "run_id", "run", "id")],
    )
    "run" => db_query.table(
      shown_runs(member, pins),
      fields: run_columns<Run>(),
      rule: filters.everything(),
    )
    else => panic("only these tables are named")
  }
}

type PeakNumber {}

// This is written so that Postgres reads a page straight from the peaks' key. With a join it may
// not, for a lab that it has no statistics on, and without the `case` it expects too few rows.
fn shown_peaks(member: Member, pins: [Run]) -> sql.Rows<PeakRow> {
  // With pins it tends to go run by run. Without the `+ 0`, it would then scan the key from the
  // page's start again for each run, which can take minutes.
  number: sql.Fragment<PeakNumber> = if pins.is_empty() { "number" } else { "number + 0" }
  """
    select run_id, integration_number, {number} as number, parent, split, start_at, apex_at, end_at,
      retention_time, retention_index, area, height, tailing
    from {access.peaks(member)}
    where case integration_number::text
      when coalesce(
        (select jsonb_object_agg(run.id, run.integration_number)
          from {shown_runs(member, pins)} run where run.integration_number > 1) ->> run_id::text,
        '1')
      then true else false end
    """
}

// A pinned run was integrated then and still is, so its status and its failure are the same.
fn shown_runs(member: Member, pins: [Run]) -> sql.Rows<Run> {
  if pins.is_empty() { return "select * from {access.runs(member)}" }

  ids = pins.map(run => run.id)
  """
    select id, name, column_name, interval_seconds, sample_count, uploaded_at, status, failure,
      coalesce(({pins.map(run => run.integration)}::bigint[])[pin], integration_number)
        as integration_number,
      coalesce(({pins.map(run => run.peak_count)}::bigint[])[pin], peak_count) as peak_count,
      coalesce(({pins.map(run => run.skim_ratio)}::numeric[])[pin], skim_ratio) as skim_ratio,
      coalesce(({pins.map(run => run.noise)}::bigint[])[pin], noise) as noise,
      case when pin is null then blank_id else ({pins.map(run => run.blank)}::bigint[])[pin] end
        as blank_id
    from (select *, array_position({ids}::bigint[], id) as pin from {access.runs(member)}) run
    """
}

// The filter is given as the table's rule, since only that may read the run's hidden columns.
fn with_join(member: Member, filter: Filter, order: [Sort], pins: [Run]) -> Query {
  db_query.build("joined", filters.everything(), order, name => {
    if name != "joined" { return table_for(member, pins, name) }

    db_query.table(
      joined_peaks(member, pins),
      fields: joined_columns(),
      rule: flatten(filter, depth: 0),
      key: peak_key,
      relations: [db_query.relation("run", "run_id", "run", "id")],
    )
  })
}

data Joined is sql.Row { run_id: Int, peak: Measured, run: Run }

fn joined_peaks(member: Member, pins: [Run]) -> sql.Rows<Joined> {
  """
    select run_id, number, parent, split, start_at, apex_at, end_at,
      retention_time, retention_index, area, height, tailing, run.*
    from {shown_peaks(member, pins)} peak join {shown_runs(member, pins)} run on run.id = run_id
    """
}

// The run's are hidden, which keeps them out of the matches.
fn joined_columns() -> List<FieldOf<Joined>> {
  var of_run = run_columns<Joined>()
  for edit column in of_run {
    column.name = "run.{column.name}"
    column.is_hidden = true
  }

  peak_columns<Joined>() + of_run
}

// The same filter, on a peak that's joined to its run. `depth` is as in `evaluate`.
fn flatten(filter: Filter, depth: Int) -> Filter {
  match filter {
    :all_of(parts) => :all_of(parts.map(part => flatten(part, depth)))
    :any_of(parts) => :any_of(parts.map(part => flatten(part, depth)))
    :none_of(parts) => :none_of(parts.map(part => flatten(part, depth)))
    :compare(left, comparison, right) =>
      :compare(flatten_operand(left, depth), comparison, flatten_operand(right, depth))
    :one_of(operand, values) => :one_of(flatten_operand(operand, depth), values)
    :is_null(operand) => :is_null(flatten_operand(operand, depth))
    :exists(_, inner) => flatten(inner, depth + 1)
  }
}

fn flatten_operand(operand: Operand, depth: Int) -> Operand {
  :field(name) = operand else return operand
  prefix = if name.levels_up == depth { "" } else { "run." }
  :field(filters.Name { text: prefix + name.text })
}

// The whole order, such as `-area,-run_id,-number`. Ties go in the direction of the last key.
pub fn spell_out(order: [Sort]) -> Text {
  descending = order.last()?.descending else false
  ties = peak_key
    .map(name => Sort { path: [name], descending })
    .filter(tie => not order.any(key => key.path == tie.path))
  (order + ties).map(key => (if key.descending { "-" } else { "" }) + key.path.join(".")).join(",")
}

// ## In memory

// Whether a peak of this run passes a filter that `parse` and `check` have accepted.
pub fn matches(filter: Filter, run: Run, peak: Measured) -> Bool {
  evaluate(filter, run, peak, depth: 0) else panic("an accepted filter can be decided for any peak")
}

// `depth` is how many relations have been followed. Every relation leads to the peak's one run.
fn evaluate(filter: Filter, run: Run, peak: Measured, depth: Int) -> Bool? {
  filter.evaluate(
    name => {
      if name.levels_up == depth {
        peak_value(run, peak, name.text)
      } else {
        run_value(run, name.text)
      }
    },
    (_, inner) => evaluate(inner, run, peak, depth + 1),
  )
}

fn peak_value(run: Run, peak: Measured, name: Str) -> Value? {
  match name {
    "run_id" => :int(run.id.value)
    "number" => :int(peak.number)
    "parent" => if peak.parent is some(number) { :int(number) } else { :null }
    "split" => :text(peak.split.name)
    "start" => :int(peak.start)
    "apex" => :int(peak.apex)
    "end" => :int(peak.end)
    "retention_time" => :float(peak.retention_time)
    "retention_index" => :float(peak.retention_index)
    "area" => :float(peak.area)
    "height" => :float(peak.height)
    "tailing" => :float(peak.tailing)
    else => none
  }
}

fn run_value(run: Run, name: Str) -> Value? {
  match name {
    "id" => :int(run.id.value)
    "name" => if run.name is some(text) { :text(text) } else { :null }
    "column" => :text(run.column)
    "interval" => :float(run.interval)
    "sample_count" => :int(run.sample_count)
    "noise" => :int(run.noise)
    "skim_ratio" => :decimal(decimal.Unbounded.of(run.skim_ratio))
    "uploaded_at" => :time(run.uploaded_at)
    "status" => :text(run.status.name)
    "peak_count" => if run.peak_count is some(count) { :int(count) } else { :null }
    "failure" => if run.failure is some(failure) { :text(failure.name) } else { :null }
    "integration" => :int(run.integration)
    "blank" => if run.blank is some(id) { :int(id.value) } else { :null }
    else => none
  }
}
