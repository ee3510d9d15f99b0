// Matches a filter in memory. The database's answers are tested against this, so it names the
// columns for itself, and mustn't share that code.
import decimal
import filters { Filter, Value }
import /src/measure { Measured }
import /src/runs { Run }

// Whether a peak of this run passes a filter that `parse` and `check` have accepted.
pub fn matches(filter: Filter, run: Run, peak: Measured) -> Bool {
  evaluate(filter, run, peak, depth: 0) else panic("an accepted filter can be decided for any peak")
}

// `depth` is how many relations have been followed. Every relation leads to the peak's one run.
fn evaluate(filter: Filter, run: Run, peak: Measured, depth: Int) -> Bool? {
  filter.evaluate(
    name => {
      if name.levels_up == depth {
        peak_value(run, peak, name.text)
      } else {
        run_value(run, name.text)
      }
    },
    (_, inner) => evaluate(inner, run, peak, depth + 1),
  )
}

fn peak_value(run: Run, peak: Measured, name: Str) -> Value? {
  match name {
    "run_id" => :int(run.id.value)
    "number" => :int(peak.number)
    "parent" => if peak.parent is some(number) { :int(number) } else { :null }
    "split" => :text(peak.split.name)
    "start" => :int(peak.start)
    "apex" => :int(peak.apex)
    "end" => :int(peak.end)
    "retention_time" => :float(peak.retention_time)
    "retention_index" => :float(peak.retention_index)
    "area" => :float(peak.area)
    "height" => :float(peak.height)
    "tailing" => :float(peak.tailing)
    else => none
  }
}

fn run_value(run: Run, name: Str) -> Value? {
  match name {
    "id" => :int(run.id.value)
    "name" => if run.name is some(text) { :text(text) } else { :null }
    "column" => :text(run.column)
    "interval" => :float(run.interval)
    "sample_count" => :int(run.sample_count)
    "noise" => :int(run.noise)
    "skim_ratio" => :decimal(decimal.Unbounded.of(run.skim_ratio))
    "uploaded_at" => :time(run.uploaded_at)
    "status" => :text(run.status.name)
    "peak_count" => if run.peak_count is some(count) { :int(count) } else { :null }
    "failure" => if run.failure is some(failure) { :text(failure.name) } else { :null }
    "integration" => :int(run.integration)
    "blank" => if run.blank is some(id) { :int(id.value) } else { :null }
    else => none
  }
}
