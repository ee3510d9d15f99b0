// Runs a saved filter on the peaks that its lab has now.
import filters { Filter }
import json { Json }
import server/db { Page, Tx }
import server/http
import server/row_ids { Id }
import server/verbs { Verbs }
import ./access { Member, Runs, SavedFilters }
import ./measure { Measured }
import ./query/cursor
import ./query/memory
import ./query/parsing
import ./query/search
import ./runs { Paging }
import ./saved

pub fn add_routes(edit router: http.Router<Text>) {
  router.query("GET /filters/:id/peaks", list_matches)

  // A full page may take 500 comparisons for each of 1,000 peaks.
  router.with(http.Options { cpu: 5s }, group => {
    group.query("GET /filters/:id/runs/:run_id", check_run)
  })
}

// Such as `-area,run.column`. Ties go by run and then by peak, in the direction of the last key.
pub data Order is http.Query { sort: Text = "" }

pub fn load_filter(member: Member, edit tx: Tx, id: Id<SavedFilters>) -> Filter {
  parsing.parse(saved.show_filter(member, edit tx, id).expression)
}

fn list_matches(
  member: Member,
  edit tx: Tx,
  id: Id<SavedFilters>,
  order: Order,
  paging: Paging,
) -> http.Response {
  filter = load_filter(member, edit tx, id)
  keys = filters.parse_sort(order.sort)
  search.check(member, filter, keys)  // A bad order is refused before its `after` is.

  var wanted = paging.page()
  if wanted.after is some(after) { wanted.after = some(cursor.remove_order(after, keys)) }

  var page = search.page_of_matches(member, edit tx, filter, keys, wanted)
  page.next = page.next.map(next => cursor.add_order(next, keys))
  http.json(200, page.json(filters.write_json))
}

data Checked is Json { peak: Measured, matches: Bool }

// Lists all of one run's peaks, and matches each against the filter in memory.
fn check_run(
  member: Member,
  edit tx: Tx,
  id: Id<SavedFilters>,
  run_id: Id<Runs>,
  paging: Paging,
) -> Page<Checked> {
  filter = load_filter(member, edit tx, id)
  run = runs.show_run(member, edit tx, run_id)
  peaks = runs.list_peaks(member, edit tx, run_id, paging)
  Page {
    items: peaks.items.map(peak => Checked { peak, matches: memory.matches(filter, run, peak) }),
    next: peaks.next,
  }
}
