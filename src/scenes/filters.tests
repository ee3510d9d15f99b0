// Saving filters, and which are refused.
import sql
import tasks
import /src/main { sign_in, with_database, with_server }
import ./helpers/examples { spec_filter }
import ./helpers/test_lab { add_lab, filter_body }

with main

test "an analyst saves, changes and deletes filters, which nobody else sees" {
  with_server(() => {
    lab = add_lab()
    path = "/filters/{lab.save(spec_filter, "tailers").int_at("id")}"
    expect lab.analyst.get(path).text_at("expression") == spec_filter
    expect lab.manager.get(path).status() == 404 and lab.manager.delete(path).status() == 404
    expect lab.manager.put(path, filter_body("taken", "true")).status() == 404
    expect lab.instrument.post("/filters", filter_body("tailers", "true")).status() == 403

    expect lab.save("true", "all").status() == 201
    expect lab.save("true", "tailers").text_at("code") == "name_taken"
    expect lab.analyst.put(path, filter_body("all", "true")).text_at("code") == "name_taken"
    expect lab.manager.post("/filters", filter_body("tailers", "true")).status() == 201

    expect lab.analyst.put(path, filter_body("tailers", "tailing > 2")).status() == 200
    expect lab.analyst.get("/filters").text_at("items.1.expression") == "tailing > 2"
    expect lab.analyst.delete(path).status() == 204 and lab.analyst.get(path).status() == 404
  })
}

test "a name that isn't a stored column is refused, with its position" {
  with_server(() => {
    lab = add_lab()
    path = "/filters/{lab.save("true", "kept").int_at("id")}"
    for (expression, name, position) in [
      ("width > 3", "width", 0),
      ("area >= 5000 and tail > 1.8 and width > 3", "tail", 17),
      (`run.column = "colum" or run.colum = "x"`, "run.colum", 24),
      (`run.name = "é" and Area > 1`, "Area", 20),
      ("true or area > lab_id", "lab_id", 15),
      ("run.lab_id = 1", "run.lab_id", 0),
      ("column_name = 1", "column_name", 0),
      ("column = 1", "column", 0),
      ("not run = null", "run", 4),
      ("area.x = 1", "area.x", 0),
      ("run.id.any()", "run.id", 0),
      ("`run.column` = 1", "`run.column`", 0),
      ("area > 1 and run.any(area > 1)", "area", 21),
      ("area > ^height", "^height", 7),
      ("area > $height", "$height", 7),
    ] {
      for refused in [
        lab.save(expression),
        lab.analyst.put(path, filter_body("kept", expression)),
      ] {
        expect refused.status() == 400 and refused.text_at("code") == "unknown_column"
        expect refused.text_at("name") == name and refused.int_at("position") == position
      }
    }

    expect lab.analyst.get("/filters").int_at("items.size") == 1
    expect lab.analyst.get(path).text_at("expression") == "true"
  })
}

test "a filter that can't be run is refused" {
  with_server(() => {
    lab = add_lab()
    expect lab.save("area >= and").status() == 400
    expect lab.save("run.any(" + "^run.any(".repeat(900) + ")".repeat(901)).status() == 400
    expect lab.save("a.any(".repeat(1600)).int_at("position") == 0
    expect lab.save("area >= 5 5").text_at("error").ends_with("at byte 10")
    for expression in [
      "",
      "area < 1e400",
      `area = "large"`,
      "area",
      "run.column > 5",
      "split = \"\u{0}\"",
    ] {
      expect lab.save(expression).status() == 400
    }
  })
}

test "a filter may have just 10,000 bytes" {
  with_server(() => {
    lab = add_lab()
    expect lab.save("true".pad_end(10_001)).status() == 400
    expect lab.save("true".pad_end(10_000)).status() == 201
  })
}

test "a filter may have just 500 comparisons, and a sort key counts as one" {
  with_server(() => {
    lab = add_lab()
    comparisons = List.filled_by(501, index => "number = {index + 1}")
    expect lab.save(comparisons.join(" or ")).status() == 400
    expect lab.save(comparisons[..500].join(" or ")).status() == 201
    expect lab.analyst.get("/filters/1/peaks").status() == 200
    for form in ["peaks", "peaks.csv"] {
      expect lab.analyst.get("/filters/1/{form}?sort=area").status() == 400
    }
  })
}

test "of two filters that are saved at once under one name, one is refused" {
  with_server(() => {
    lab = add_lab()
    statuses = tasks.map_index(2, i => lab.save("area > {i}").status())
    expect statuses.has(201) and statuses.has(409)
  })
}

test "an analyst may keep a thousand filters" {
  nearly_full: Sql = """
    insert into lab values (100, 'old', 0.1);
    insert into account values (100, 100, 'ann', 'analyst');
    insert into saved_filter (lab_id, owner_id, name, expression)
      select 100, 100, n::text, 'true' from generate_series(1, 999) n
    """
  with_database([nearly_full], () => {
    ann = sign_in(100, "ann")
    statuses =
      tasks.map_index(2, i => ann.post("/filters", filter_body("new {i}", "true")).status())
    expect statuses.has(201) and statuses.has(409)
  })
}
