// What a filter or an order may name.
import sql
import server/db_query { FieldOf }
import /src/runs { Run }
import ./shown { ShownPeak }

pub fn of_peak<T: sql.Named>() -> List<FieldOf<T>> {
  [
    db_query.column("run_id", :int),
    db_query.column("shown_number", :int, named: "number"),
    db_query.column("parent", :int),
    db_query.column("split", :text),
    db_query.column("start_at", :int, named: "start"),
    db_query.column("apex_at", :int, named: "apex"),
    db_query.column("end_at", :int, named: "end"),
    db_query.column("retention_time", :float),
    db_query.column("retention_index", :float),
    db_query.column("area", :float),
    db_query.column("height", :float),
    db_query.column("tailing", :float),
  ]
}

pub fn of_run<T: sql.Named>() -> List<FieldOf<T>> {
  [
    db_query.column("id", :int),
    db_query.column("name", :text),
    db_query.column("column_name", :text, named: "column"),
    db_query.column("interval_seconds", :float, named: "interval"),
    db_query.column("sample_count", :int),
    db_query.column("noise", :int),
    db_query.column("skim_ratio", :decimal),
    db_query.column("uploaded_at", :time),
    db_query.column("status", :text),
    db_query.column("peak_count", :int),
    db_query.column("failure", :text),
    db_query.column("integration_number", :int, named: "integration"),
    db_query.column("blank_id", :int, named: "blank"),
  ]
}

pub fn peak_names() -> List<Text> { of_peak<ShownPeak>().map(column => copy column.name) }

pub fn run_names() -> List<Text> { of_run<Run>().map(column => copy column.name) }

// What tells one match from another.
pub const peak_key: List<Text> = ["run_id", "number"]
