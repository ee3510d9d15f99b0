// What a filter may name, and how it's run on a lab's peaks, in the database or in memory.
import decimal
import error
import filters { Filter, Sort, Value }
import server/db_query { FieldOf, Query }
import ./access { Member, Peaks, Runs }
import ./measure { Measured }
import ./names { Mention }
import ./runs { Run }

// ## Columns

fn peak_columns() -> List<FieldOf<Peaks>> {
  [
    db_query.column("run_id", :int),
    db_query.column("number", :int),
    db_query.column("parent", :int),
    db_query.column("split", :text),
    db_query.column("start_at", :int, named: "start"),
    db_query.column("apex_at", :int, named: "apex"),
    db_query.column("end_at", :int, named: "end"),
    db_query.column("retention_time", :float),
    db_query.column("retention_index", :float),
    db_query.column("area", :float),
    db_query.column("height", :float),
    db_query.column("tailing", :float),
  ]
}

fn run_columns() -> List<FieldOf<Runs>> {
  [
    db_query.column("id", :int),
    db_query.column("name", :text),
    db_query.column("column_name", :text, named: "column"),
    db_query.column("interval_seconds", :float, named: "interval"),
    db_query.column("sample_count", :int),
    db_query.column("noise", :int),
    db_query.column("skim_ratio", :decimal),
    db_query.column("uploaded_at", :time),
    db_query.column("status", :text),
    db_query.column("peak_count", :int),
    db_query.column("failure", :text),
    db_query.column("integration_number", :int, named: "integration"),
    db_query.column("blank_id", :int, named: "blank"),
  ]
}

pub fn peak_column_names() -> List<Text> { peak_columns().map(column => copy column.name) }

pub fn run_column_names() -> List<Text> { run_columns().map(column => copy column.name) }

fn is_stored(mention: Mention) -> Bool {
  path = mention.path else return false
  if mention.is_relation { return path is ["run"] }

  match path {
    [name] => peak_column_names().has(name)
    ["run", name] => run_column_names().has(name)
    else => false
  }
}

// ## Reading a filter

// Fails with 400 at the first name that isn't a stored column, or else at a syntax error.
pub fn parse(expression: Str) -> Filter {
  if names.mentions(expression).first_where(mention => not is_stored(mention)) is some(unknown) {
    fail error.with_sentence(
      error.bad_request(
        "the name at byte {unknown.position} isn't a stored peak or run column",
        code: "unknown_column",
      ),
      `{name} at byte {position} isn't a stored peak or run column`,
      [("name", unknown.written), ("position", "{unknown.position}")],
    )
  }

  filters.parse(expression)
}

// The name and the position that `parse` refused, if that's what `failure` is.
pub fn unknown_column(failure: error.Error) -> (Text, Int)? {
  (_, values) = try failure.sentence()
  [("name", name), ("position", position)] = values else return none
  (name, try position.to_int())
}

// ## In the database

const peak_key: List<Text> = ["run_id", "number"]

// Fails with 400 if the filter compares values of different kinds, or the order names no column.
pub fn in_database(member: Member, filter: Filter, order: [Sort] = []) -> Query {
  db_query.build("peak", filter, order, name => table_for(member, name))
}

fn table_for(member: Member, name: Str) -> db_query.Table {
  from constants

  match name {
    "peak" => db_query.table(
      access.peaks(member).where(
        "(run_id, integration_number) in (select run.id, run.integration_number from {access.runs(member)})"
      ),
      fields: peak_columns(),
      rule: filters.everything(),
      key: peak_key,
      relations: [db_query.relation("run", "run_id", "run", "id")],
    )
    "run" => db_query.table(access.runs(member), fields: run_columns(), rule: filters.everything())
    else => panic("only these tables are named")
  }
}

// The whole order, such as `-area,-run_id,-number`. Ties go in the direction of the last key.
pub fn spell_out(order: [Sort]) -> Text {
  descending = order.last()?.descending else false
  ties = peak_key
    .map(name => Sort { path: [name], descending })
    .filter(tie => not order.any(key => key.path == tie.path))
  (order + ties).map(key => (if key.descending { "-" } else { "" }) + key.path.join(".")).join(",")
}

// ## In memory

// Whether a peak of this run passes a filter that `parse` and `in_database` have accepted.
pub fn matches(filter: Filter, run: Run, peak: Measured) -> Bool {
  evaluate(filter, run, peak, depth: 0) else panic("an accepted filter can be decided for any peak")
}

// `depth` is how many relations have been followed. Every relation leads to the peak's one run.
fn evaluate(filter: Filter, run: Run, peak: Measured, depth: Int) -> Bool? {
  filter.evaluate(
    name => {
      if name.levels_up == depth {
        peak_value(run, peak, name.text)
      } else {
        run_value(run, name.text)
      }
    },
    (_, inner) => evaluate(inner, run, peak, depth + 1),
  )
}

fn peak_value(run: Run, peak: Measured, name: Str) -> Value? {
  match name {
    "run_id" => :int(run.id.value)
    "number" => :int(peak.number)
    "parent" => if peak.parent is some(number) { :int(number) } else { :null }
    "split" => :text(peak.split.name)
    "start" => :int(peak.start)
    "apex" => :int(peak.apex)
    "end" => :int(peak.end)
    "retention_time" => :float(peak.retention_time)
    "retention_index" => :float(peak.retention_index)
    "area" => :float(peak.area)
    "height" => :float(peak.height)
    "tailing" => :float(peak.tailing)
    else => none
  }
}

fn run_value(run: Run, name: Str) -> Value? {
  match name {
    "id" => :int(run.id.value)
    "name" => if run.name is some(text) { :text(text) } else { :null }
    "column" => :text(run.column)
    "interval" => :float(run.interval)
    "sample_count" => :int(run.sample_count)
    "noise" => :int(run.noise)
    "skim_ratio" => :decimal(decimal.Unbounded.of(run.skim_ratio))
    "uploaded_at" => :time(run.uploaded_at)
    "status" => :text(run.status.name)
    "peak_count" => if run.peak_count is some(count) { :int(count) } else { :null }
    "failure" => if run.failure is some(failure) { :text(failure.name) } else { :null }
    "integration" => :int(run.integration)
    "blank" => if run.blank is some(id) { :int(id.value) } else { :null }
    else => none
  }
}
