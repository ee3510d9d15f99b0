// The database and memory find the same peaks for a filter.
import random
import sql
import /src/query/columns
import /src/main { with_database, with_server }
import ./helpers/examples { rider_run, spec_filter }
import ./helpers/replies { peaks_in }
import ./helpers/test_lab { add_lab }

with main

test "the database and memory agree on nulls, ties, odd texts and extreme numbers" {
  set_time_limit(2m)
  with_server(() => {
    lab = add_lab()
    (run_ids, filter_id) = (lab.add_varied_runs(), lab.save("true").int_at("id"))
    for (expression, wanted) in [
      (spec_filter, 0),
      ("parent = null", 4),
      ("parent != 1", 4),
      ("not parent < 5", 4),
      ("run.name = null", 2),
      (`run.name != "Batch 1"`, 3),
      (`not run.name = "Batch 1"`, 3),
      ("tailing = 1.157895", 1),
      ("tailing > 1.157895 and tailing < 1.1578950000000001", 0),
      ("area in (29.5, 65, 5200)", 3),
      ("area < 1e308 and area > -1e308 and area > 1e-320", 5),
      ("number < 99999999999999999999 and number > 1.5", 2),
      ("run.skim_ratio = 0.1 and run.skim_ratio < run.interval", 5),
      (`run.column = "C18-B"`, 2),
      (`run.column contains "c18"`, 4),
      (`run.column contains "%_"`, 1),
      (`run.column like "50__É\\"`, 1),
      (`run.column contains "é"`, 0),
      (`run.column < "a"`, 3),
      (`run.name = "é'"`, 1),
      ("run.uploaded_at > 2027-03-01 and run.uploaded_at < 2027-03-02T00:00:00+01:00", 5),
      ("run.any(peak_count = ^number and ^run.id = id)", 3),
      ("run.sample_count > end and run.any()", 5),
    ] {
      expect lab.agreed_matches(filter_id, run_ids, expression)?.size == wanted
    }
  })
}

// A column that's read from the wrong field in memory would differ from its stored value.
test "every column has the same value in the database and in memory" {
  set_time_limit(2m)
  with_server(() => {
    lab = add_lab()
    (run_ids, filter_id) = (lab.add_varied_runs(), lab.save("true").int_at("id"))
    (run, peaks) = (lab.show(1), lab.analyst.get("/filters/{filter_id}/peaks"))
    for name in columns.peak_names() + columns.run_names().map(column => "run.{column}") {
      value = match name.strip_prefix("run.") {
        some("uploaded_at") => run.text_at("uploaded_at")
        some(of_run) => run.json_at(of_run)
        none => peaks.json_at("items.1.{name}")
      }

      expect lab.agreed_matches(filter_id, run_ids, "{name} = {value}")?.has("1.2") == true
    }
  })
}

fn pick(edit rng: random.Rng, choices: [Text]) -> Text {
  copy (rng.choice(choices) else panic("there are choices"))
}

const numbers: List<Text> = [
  "number", "parent", "apex", "area", "height", "tailing", "retention_index", "run.id",
  "run.interval", "run.skim_ratio", "run.peak_count", "1", "2", "0.1", "0.5", "29.5", "875",
  "-1e30",
]

const texts: List<Text> = [
  "split",
  "run.name",
  "run.column",
  "run.failure",
  `"skim"`,
  `"C18-B"`,
  `"b"`,
  `"%"`,
  `"_18%"`,
  `""`,
]

fn random_filter(edit rng: random.Rng, depth: Int) -> Text {
  orders: List<Text> = ["=", "!=", "<", "<=", ">", ">="]
  searches: List<Text> = ["contains", "starts_with", "like", "not like"]
  match rng.below(if depth == 0 { 4 } else { 8 }) {
    0 => "{pick(edit rng, numbers)} {pick(edit rng, orders)} {pick(edit rng, numbers)}"
    1 => "{pick(edit rng, texts)} {pick(edit rng, orders + searches)} {pick(edit rng, texts)}"
    2 => "{pick(edit rng, numbers + texts)} {pick(edit rng, orders[..2])} null"
    3 => "{pick(edit rng, numbers)} {pick(edit rng, ["in", "not in"])} (1, 0.5, 59)"
    4 => "not ({random_filter(edit rng, depth - 1)})"
    5 => "({random_filter(edit rng, depth - 1)}) and ({random_filter(edit rng, depth - 1)})"
    else => "({random_filter(edit rng, depth - 1)}) or ({random_filter(edit rng, depth - 1)})"
  }
}

test "the database and memory agree on random filters" {
  set_time_limit(2m)
  with_server(() => {
    lab = add_lab()
    (run_ids, filter_id) = (lab.add_varied_runs(), lab.save("true").int_at("id"))
    var rng = random.new(1)
    for _ in 0..200 {
      expect lab.agreed_matches(filter_id, run_ids, random_filter(edit rng, 2)) is not none
    }
  })
}

// These step in and out of the run, so a name's place decides whose column it is.
const nested: List<Text> = [
  "run.any()",
  "run.any(peak_count = ^number or name = null)",
  "run.any(not ^run.any(id = ^^number and ^noise = 0))",
  "run.any(^run.id > ^parent)",
  "run.id = run.peak_count",
]

test "the database and memory agree on random filters that say `run.` many times" {
  set_time_limit(2m)
  with_server(() => {
    lab = add_lab()
    (run_ids, filter_id) = (lab.add_varied_runs(), lab.save("true").int_at("id"))
    _ = add_lab("other").add_run(rider_run)
    _ = lab.choose(1, lab.integrate_again(1, `"skim_ratio":0.05`).int_at("number"))
    var rng = random.new(2)
    for _ in 0..150 {
      var expression = random_filter(edit rng, 2)
      for _ in 0..rng.below(3) {
        expression =
          "({expression}) {pick(edit rng, ["and", "or", "and not"])} {pick(edit rng, nested)}"
      }

      padded = "({expression})" + " and run.id != 99".repeat(rng.between(4, 20))
      expect lab.agreed_matches(filter_id, run_ids, padded) is not none
    }
  })
}

test "saying `run.` up to 50 times changes neither a filter's pages nor its spreadsheet" {
  set_time_limit(2m)
  with_server(() => {
    lab = add_lab()
    _ = lab.add_varied_runs()
    for count in [48, 0, 50] {
      expect lab.save("true" + " and run.id > 0".repeat(count), "{count}").status() == 201
    }

    for sort in ["", "-area", "run.name,-split", "-run.column,run.blank"] {
      expect lab.agreed_order(sort) == peaks_in(lab.analyst.get("/filters/2/peaks?sort={sort}"))
      for form in ["peaks?limit=2&sort={sort}", "peaks.csv?sort={sort}"] {
        expect lab.analyst.get("/filters/1/{form}").body
          == lab.analyst.get("/filters/2/{form}").body
      }
    }

    expect lab.analyst.get("/filters/3/peaks").status() == 200
    expect lab.analyst.get("/filters/3/peaks?sort=run.id").status() == 400
    expect lab.save("true" + " and run.id > 0".repeat(51)).status() == 400
  })
}

// A test's database orders texts by their bytes, as memory does. Most real ones put "a" before "B".
const order_texts_as_people_do: Sql = """
  alter table run alter name type text collate "en-x-icu", alter column_name type text collate "en-x-icu"
  """

test "the database and memory agree on texts, whatever the database's collation" {
  // A column can't be altered once a rule reads it, so the server runs the last steps.
  with_database([order_texts_as_people_do], migrations: 14, () => {
    lab = add_lab()
    (run_ids, filter_id) = (lab.add_varied_runs(), lab.save("true").int_at("id"))
    for (expression, wanted) in [
      (`run.column < "a"`, 3),
      (`run.name > "z"`, 1),
      (`run.column contains "é"`, 0),
      (`run.name starts_with "É"`, 0),
      (`run.column like "C18%"`, 4),
    ] {
      expect lab.agreed_matches(filter_id, run_ids, expression)?.size == wanted
    }
  })
}
