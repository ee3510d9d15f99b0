// Sends a saved filter's matches as a spreadsheet.
import csv
import filters { Record, Value }
import settings
import sql { Row }
import server/db
import server/exports
import server/http
import server/row_ids { Id }
import server/sheets
import server/verbs { Verbs }
import ./access { Member, SavedFilters }
import ./matches { Order }
import ./query

// The folder where a sheet waits for its client, so that a slow one holds no snapshot open.
pub data Spool { folder: Path }

pub fn add_routes(edit router: http.Router<Text>) {
  router.with(exports.long, group => group.stream("GET /filters/:id/peaks.csv", send_sheet))
}

fn send_sheet(member: Member, edit out: http.Stream, id: Id<SavedFilters>, order: Order) {
  filter = db.snapshot(tx => matches.load_filter(member, edit tx, id))
  matching = query.in_database(member, filter, filters.parse_sort(order.sort))
  exports.send_with(
    settings.Given<Spool>.get().folder,
    member.account_id(),
    exports.File { name: "peaks-{id.value}.csv", content_type: sheets.content_type },
    spool => {
      var sheet = csv.Writer.for_people(',', [:words, :words])
      columns = query.peak_column_names()
      sheet.write_row(["run.name", "run.column"] + columns)
      sheets.add(edit spool, edit sheet)
      matching.each_record_batch(peaks => {
        write_peaks(member, edit sheet, columns, peaks)
        sheets.add(edit spool, edit sheet)
      })
    },
    () => true,  // The server itself checks the caller's token again while it sends.
    edit out,
  )
}

data Label is Row { id: Int, name: Text?, column_name: Text }

fn write_peaks(member: Member, edit sheet: csv.Writer, columns: [Text], peaks: [Record]) {
  // A run's name and column never change, so they needn't come from the peaks' snapshot.
  run_ids = Set.of(peaks.map(run_id_of)).keys()
  labels = Map.of(
    db.all<Label>(
      "select id, name, column_name from {access.runs(member)} where id = any({run_ids})"
    ),
    label => (label.id, label),
  )

  for peak in peaks {
    label = labels.get(run_id_of(peak)) else panic("a peak's run is stored")
    sheet.write_cell(label.name else "")
    sheet.write_cell(label.column_name)
    for name in columns {
      sheet.write_cell(cell(peak.get(name) else panic("it has every column")))
    }

    sheet.end_row()
  }
}

fn run_id_of(peak: Record) -> Int {
  some(:int(id)) = peak.get("run_id") else panic("a peak has a run")
  id
}

fn cell(value: Value) -> Text {
  match value {
    :null => ""
    :int(number) => "{number}"
    :float(number) => "{number}"
    :text(text) => copy text
    :bool(_) | :decimal(_) | :date(_) | :time(_) => panic("a peak has no column of this kind")
  }
}
