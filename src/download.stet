// Sends a saved filter's matches as a spreadsheet.
import csv
import error
import filters { Record, Value }
import sql { Row }
import server/db { Tx }
import server/http
import server/row_ids { Id }
import server/sheets
import server/verbs { Verbs }
import ./access { Member, SavedFilters }
import ./matches { Order }
import ./query/columns
import ./query/search
import ./runs { Run }

pub fn add_routes(edit router: http.Router<Text>) {
  router.with(http.Options { cpu: 2s, time_limit: 1h }, group => {
    group.stream("GET /filters/:id/peaks.csv", send_sheet)
  })
}

const rows_per_query = 10_000

// Each page is a query of its own, so that a slow client holds nothing open in the database.
fn send_sheet(member: Member, edit out: http.Stream, id: Id<SavedFilters>, order: Order) {
  filter = db.snapshot(tx => matches.load_filter(member, edit tx, id))
  keys = filters.parse_sort(order.sort)
  search.check(member, filter, keys)  // A bad order is refused before anything is sent.
  runs = integrated_runs(member)
  past_first = runs.filter_map((run_id, run) => if run.integration > 1 { run_id } else { none })
  head = http.bytes(200, sheets.content_type, []).as_attachment("peaks-{id.value}.csv")
  out.send_with(head, to => {
    var sheet = csv.Writer.for_people(',', [:words, :words])
    names = columns.peak_names()
    sheet.write_row(["run.name", "run.column"] + names + ["run.integration"])
    to.add("\u{feff}")  // Excel needs this mark to read UTF-8.

    var wanted = db.PageRequest { limit: rows_per_query }
    var written_runs = Set<Int>()
    loop {
      page = db.snapshot(tx => {
        pins = changed_runs(member, edit tx, runs, past_first)
        found = search.page_of_matches(member, edit tx, filter, keys, wanted, pins)
        if found.next is none { break_off_if_removed(member, edit tx, written_runs.keys()) }
        found
      })

      for peak in page.items {
        // A run that was integrated meanwhile is left out whole, as the earlier pages missed it.
        run = runs.get(run_id_of(peak)) else continue
        write_peak(edit sheet, run, names, peak)
        written_runs.add(run.id.value)
      }

      to.add(sheet.take_text())
      wanted.after = some(page.next else break)
    }
  })
}

fn integrated_runs(member: Member) -> Map<Int, Run> {
  var runs = Map<Int, Run>()
  db.each_batch(
    "select * from {access.runs(member)} where status = 'integrated'",
    (batch: List<Run>) => {
      for run in batch { runs[run.id.value] = run }
    },
  )

  runs
}

data Current is Row { id: Int, integration_number: Int }

// Those of `runs` that have another current integration by now. Such a run is past its first
// integration, or else it was then, and is in `past_first`.
fn changed_runs(member: Member, edit tx: Tx, runs: Map<Int, Run>, past_first: [Int]) -> List<Run> {
  candidates = tx.all<Current>("""
    select id, integration_number from {access.runs(member)}
    where integration_number > 1 or id = any({past_first})
    """)

  candidates.filter_map(now => {
    then = try runs.get(now.id)
    if then.integration != now.integration_number { copy then } else { none }
  })
}

// If a run on the earlier pages is gone by the last, the sheet may have just some of its matches.
// Failing then truncates the response.
fn break_off_if_removed(member: Member, edit tx: Tx, run_ids: [Int]) {
  remaining = tx.one<Int>("select count(*) from {access.runs(member)} where id = any({run_ids})")
  if remaining != run_ids.size {
    fail error.conflict("a run was removed during the download", code: "run_removed")
  }
}

fn write_peak(edit sheet: csv.Writer, run: Run, names: [Text], peak: Record) {
  sheet.write_cell(run.name else "")
  sheet.write_cell(run.column)
  for name in names {
    sheet.write_cell(cell(peak.get(name) else panic("it has every column")))
  }

  sheet.write_cell("{run.integration}")
  sheet.end_row()
}

fn run_id_of(peak: Record) -> Int {
  some(:int(id)) = peak.get("run_id") else panic("a peak has a run")
  id
}

fn cell(value: Value) -> Text {
  match value {
    :null => ""
    :int(number) => "{number}"
    :float(number) => "{number}"
    :text(text) => copy text
    :bool(_) | :decimal(_) | :date(_) | :time(_) => panic("a peak has no column of this kind")
  }
}
