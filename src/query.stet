// What a filter may name, and how it's run on a lab's peaks.
import error
import filters { Filter, Sort }
import server/db_query { FieldOf, Query }
import ./access { Member, Peaks, Runs }
import ./names { Mention }

// ## Columns

fn peak_columns() -> List<FieldOf<Peaks>> {
  [
    db_query.column("run_id", :int),
    db_query.column("number", :int),
    db_query.column("parent", :int),
    db_query.column("split", :text),
    db_query.column("start_at", :int, named: "start"),
    db_query.column("apex_at", :int, named: "apex"),
    db_query.column("end_at", :int, named: "end"),
    db_query.column("retention_time", :float),
    db_query.column("retention_index", :float),
    db_query.column("area", :float),
    db_query.column("height", :float),
    db_query.column("tailing", :float),
  ]
}

fn run_columns() -> List<FieldOf<Runs>> {
  [
    db_query.column("id", :int),
    db_query.column("name", :text),
    db_query.column("column_name", :text, named: "column"),
    db_query.column("interval_seconds", :float, named: "interval"),
    db_query.column("sample_count", :int),
    db_query.column("noise", :int),
    db_query.column("skim_ratio", :decimal),
    db_query.column("uploaded_at", :time),
    db_query.column("status", :text),
    db_query.column("peak_count", :int),
    db_query.column("failure", :text),
  ]
}

fn is_stored(mention: Mention) -> Bool {
  path = mention.path else return false
  if mention.is_relation { return path is ["run"] }

  match path {
    [name] => peak_columns().any(column => column.name == name)
    ["run", name] => run_columns().any(column => column.name == name)
    else => false
  }
}

// ## Reading a filter

// Fails with 400 at the first name that isn't a stored column, or else at a syntax error.
pub fn parse(expression: Str) -> Filter {
  if names.mentions(expression).first_where(mention => not is_stored(mention)) is some(unknown) {
    fail error.with_sentence(
      error.bad_request(
        "the name at byte {unknown.position} isn't a stored peak or run column",
        code: "unknown_column",
      ),
      `{name} at byte {position} isn't a stored peak or run column`,
      [("name", unknown.written), ("position", "{unknown.position}")],
    )
  }

  filters.parse(expression)
}

// The name and the position that `parse` refused, if that's what `failure` is.
pub fn unknown_column(failure: error.Error) -> (Text, Int)? {
  (_, values) = try failure.sentence()
  [("name", name), ("position", position)] = values else return none
  (name, try position.to_int())
}

// ## In the database

// Fails with 400 if the filter compares values of different kinds, or the order names no column.
pub fn in_database(member: Member, filter: Filter, order: [Sort] = []) -> Query {
  db_query.build("peak", filter, order, name => table_for(member, name))
}

fn table_for(member: Member, name: Str) -> db_query.Table {
  from constants

  match name {
    "peak" => db_query.table(
      access.peaks(member),
      fields: peak_columns(),
      rule: filters.everything(),
      key: ["run_id", "number"],
      relations: [db_query.relation("run", "run_id", "run", "id")],
    )
    "run" => db_query.table(access.runs(member), fields: run_columns(), rule: filters.everything())
    else => panic("only these tables are named")
  }
}
