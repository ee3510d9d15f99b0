// Joins each peak to its run once, however often a filter says `run.`.
import filters { Filter, Operand, Sort }
import sql
import server/db_query { FieldOf, Query }
import /src/access { Member }
import /src/runs { Run }
import ./columns
import ./shown { ShownPeak }

// The filter is given as the table's rule, since only that may read the run's hidden columns.
pub fn query(member: Member, filter: Filter, order: [Sort], pins: [Run]) -> Query {
  db_query.build("joined", filters.everything(), order, name => {
    if name != "joined" { return shown.table_for(member, pins, name) }

    db_query.table(
      joined_peaks(member, pins),
      fields: joined_columns(),
      rule: flatten(filter, depth: 0),
      key: columns.peak_key,
      relations: [db_query.relation("run", "run_id", "run", "id")],
    )
  })
}

data Joined is sql.Row { peak: ShownPeak, run: Run }

fn joined_peaks(member: Member, pins: [Run]) -> sql.Rows<Joined> {
  """
    select peak.*, run.*
    from {shown.peak_rows(member, pins)} peak
      join {shown.run_rows(member, pins)} run on run.id = run_id
    """
}

// The run's are hidden, which keeps them out of the matches.
fn joined_columns() -> List<FieldOf<Joined>> {
  var of_run = columns.of_run<Joined>()
  for edit column in of_run {
    column.name = "run.{column.name}"
    column.is_hidden = true
  }

  columns.of_peak<Joined>() + of_run
}

// The same filter, on a peak that's joined to its run. `depth` is how many relations have been
// followed, and every one leads to that run.
fn flatten(filter: Filter, depth: Int) -> Filter {
  match filter {
    :all_of(parts) => :all_of(parts.map(part => flatten(part, depth)))
    :any_of(parts) => :any_of(parts.map(part => flatten(part, depth)))
    :none_of(parts) => :none_of(parts.map(part => flatten(part, depth)))
    :compare(left, comparison, right) =>
      :compare(flatten_operand(left, depth), comparison, flatten_operand(right, depth))
    :one_of(operand, values) => :one_of(flatten_operand(operand, depth), values)
    :is_null(operand) => :is_null(flatten_operand(operand, depth))
    :exists(_, inner) => flatten(inner, depth + 1)
  }
}

fn flatten_operand(operand: Operand, depth: Int) -> Operand {
  :field(name) = operand else return operand
  prefix = if name.levels_up == depth { "" } else { "run." }
  :field(filters.Name { text: prefix + name.text })
}
