// Sends a saved filter's matches as a spreadsheet.
import csv
import filters { Record, Value }
import sql { Row }
import server/db
import server/http
import server/row_ids { Id }
import server/sheets
import server/verbs { Verbs }
import ./access { Member, SavedFilters }
import ./matches { Order }
import ./query

pub fn add_routes(edit router: http.Router<Text>) {
  router.with(http.Options { cpu: 2s, time_limit: 1h }, group => {
    group.stream("GET /filters/:id/peaks.csv", send_sheet)
  })
}

const rows_per_query = 10_000

// Each page is a query of its own, so that a slow client holds nothing open in the database.
fn send_sheet(member: Member, edit out: http.Stream, id: Id<SavedFilters>, order: Order) {
  filter = db.snapshot(tx => matches.load_filter(member, edit tx, id))
  matching = query.in_database(member, filter, filters.parse_sort(order.sort))
  labels = integrated_runs(member)
  head = http.bytes(200, sheets.content_type, []).as_attachment("peaks-{id.value}.csv")
  out.send_with(head, to => {
    var sheet = csv.Writer.for_people(',', [:words, :words])
    columns = query.peak_column_names()
    sheet.write_row(["run.name", "run.column"] + columns)
    to.add("\u{feff}")  // Excel needs this mark to read UTF-8.

    var wanted = db.PageRequest { limit: rows_per_query }
    loop {
      page = matching.record_page(wanted)
      for peak in page.items {
        // A run that was integrated meanwhile is left out whole, as the earlier pages missed it.
        if labels.get(run_id_of(peak)) is some(label) {
          write_peak(edit sheet, label, columns, peak)
        }
      }

      to.add(sheet.take_text())
      wanted.after = some(page.next else break)
    }
  })
}

data Label is Row { id: Int, name: Text?, column_name: Text }

fn integrated_runs(member: Member) -> Map<Int, Label> {
  var labels = Map<Int, Label>()
  db.each_batch(
    "select id, name, column_name from {access.runs(member)} where status = 'integrated'",
    (batch: List<Label>) => {
      for label in batch { labels[label.id] = label }
    },
  )

  labels
}

fn write_peak(edit sheet: csv.Writer, label: Label, columns: [Text], peak: Record) {
  sheet.write_cell(label.name else "")
  sheet.write_cell(label.column_name)
  for name in columns {
    sheet.write_cell(cell(peak.get(name) else panic("it has every column")))
  }

  sheet.end_row()
}

fn run_id_of(peak: Record) -> Int {
  some(:int(id)) = peak.get("run_id") else panic("a peak has a run")
  id
}

fn cell(value: Value) -> Text {
  match value {
    :null => ""
    :int(number) => "{number}"
    :float(number) => "{number}"
    :text(text) => copy text
    :bool(_) | :decimal(_) | :date(_) | :time(_) => panic("a peak has no column of this kind")
  }
}
