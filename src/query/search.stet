// Finds a filter's matches in the database. Most filters get a subquery for each time that they say
// `run.`, and one that says it often is run on a join instead.
import filters { Filter, Record, Sort }
import server/db { Page, PageRequest, Tx }
import server/db_query { Query }
import /src/access { Member }
import /src/runs { Run }
import ./joined
import ./shown

// Fails with 400 if the filter compares values of different kinds, the order names no column, or
// they're over the limits.
pub fn check(member: Member, filter: Filter, order: [Sort] = []) {
  _ = with_subqueries(member, filter, order, [])
}

// A few subqueries let Postgres start from the runs that match, but it takes seconds over dozens.
const max_subqueries = 3

// Each run is under its current integration, unless `pins` has it as it was before a choice.
// Fails as `check` does.
pub fn page_of_matches(
  member: Member,
  edit tx: Tx,
  filter: Filter,
  order: [Sort],
  wanted: PageRequest,
  pins: [Run] = [],
) -> Page<Record> {
  checked = with_subqueries(member, filter, order, pins)
  paths = filter.paths() else panic("it has been checked")
  if paths.count(path => path.last() == "run") <= max_subqueries {
    return checked.record_page_in(edit tx, wanted)
  }

  // For a lab that it has no statistics on, Postgres would go through all the runs for each peak.
  // And compiling a long condition takes longer than it saves.
  _ = tx.one<Text>(
    "select set_config('enable_nestloop', 'off', true) || set_config('jit', 'off', true)"
  )
  joined.query(member, filter, order, pins).record_page_in(edit tx, wanted)
}

// It has a subquery for each time that the filter says `run.`.
fn with_subqueries(member: Member, filter: Filter, order: [Sort], pins: [Run]) -> Query {
  db_query.build("peak", filter, order, name => shown.table_for(member, pins, name))
}
