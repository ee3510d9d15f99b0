// Downloading a filter's matches.
import /src/main { with_server }
import ./helpers/examples { Upload, rider_run, standards_at, tailing_run }
import ./helpers/replies { cells_in }
import ./helpers/test_lab { add_lab }

with main

test "a spreadsheet has the matches in order, with their runs' names and columns" {
  with_server(() => {
    lab = add_lab()
    _ = lab.add_run(Upload { ..rider_run, column: "C18, \"B\"", name: "=cmd()" })
    _ = lab.add_run(tailing_run(13))
    path = "/filters/{lab.save("height != 1000").int_at("id")}/peaks.csv"
    sheet = lab.analyst.get("{path}?sort=-area")
    expect sheet.status() == 200 and sheet.header("content-type") == "text/csv; charset=utf-8"
    expect sheet.body.starts_with("\u{feff}")
    expect sheet.header("content-disposition").contains("peaks-1.csv")
    expect cells_in(sheet).map(cells => cells.join("|")) == [
      "run.name|run.column|run_id|number|parent|split|start|apex|end|retention_time|retention_index|area|height|tailing|run.integration",
      "|C18-B|2|1||baseline|0|2|8|1|800|5200|2600|2.001548|1",
      "'=cmd()|C18, \"B\"|1|2|1|skim|4|5|6|2.5|875|29.5|59|1|1",
    ]

    expect lab.analyst.get("{path}?sort=width").status() == 400
    expect lab.manager.get(path).status() == 404 and lab.instrument.get(path).status() == 403
  })
}

test "a spreadsheet guards texts, and not numbers" {
  with_server(() => {
    (lab, standards) = (add_lab(), standards_at(300.0, 320.0))
    _ = lab.add_run(Upload { samples: [0, 0, 100, 0, 0], name: "007", column: "-C18", standards })
    _ = lab.save("retention_index < 0")
    [header, row] = cells_in(lab.analyst.get("/filters/1/peaks.csv")) else panic("one match")
    for (column, cell) in [
      ("run.name", "'007"),
      ("run.column", "'-C18"),
      ("retention_index", "-695"),
    ] {
      expect row[header.find(column) else panic("it has every column")] == cell
    }
  })
}

test "a spreadsheet of no matches has just its header" {
  with_server(() => {
    lab = add_lab()
    expect cells_in(lab.analyst.get("/filters/{lab.save("true").int_at("id")}/peaks.csv")).size == 1
  })
}
