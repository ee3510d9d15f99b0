// Databases that earlier builds wrote.
import sql
import server/scenarios { TestClient }
import server/test_db
import /src/main { sign_in, with_database }
import ./helpers/examples { rider_run }
import ./helpers/replies {
  areas_in, expect_areas_near, expect_just_the_uploads_integration, fields, outcome, peaks_in,
  wait_for,
}
import ./helpers/test_lab { add_lab }

with main

test "a database from before the rules on stored peaks gets them, and keeps its rows" {
  old_rows: Sql = """
    insert into lab values (100, 'old', 0.1);
    insert into run (id, lab_id, column_name, interval_seconds, sample_count, noise, skim_ratio,
        status, peak_count, failure)
      values (100, 100, 'C18', 0.5, 10, 0, 0.1, 'integrated', 2, null),
        (101, 100, 'C18', 0.5, 10, 0, 0.1, 'integrated', 0, null),
        (102, 100, 'C18', 0.5, 10, 0, 0.1, 'failed', null, 'gave_up');
    insert into peak values (100, 100, 1, null, 'baseline', 0, 2, 9, 1, 800, 967.5, 1000, 1.2),
      (100, 100, 2, 1, 'skim', 4, 5, 6, 2.5, 875, 29.5, 59, 1)
    """
  with_database([old_rows], migrations: 8, () => {
    _ = add_lab().add_run(rider_run)
    expect test_db.rows("select number from peak").size == 4
  })
}

test "a stored run keeps its noise, and a rider that was measured at its apex" {
  old_rows: Sql = """
    insert into lab values (100, 'old', 0.1);
    insert into account values (100, 100, 'ann', 'analyst');
    insert into run (id, lab_id, column_name, interval_seconds, sample_count, noise, skim_ratio,
        status, peak_count)
      values (100, 100, 'C18', 1, 9, 8, 0.1, 'integrated', 2);
    insert into peak values (100, 100, 1, null, 'baseline', 0, 1, 8, 1, 800, 16500, 10000, 2.605263),
      (100, 100, 2, 1, 'skim', 3, 4, 7, 4, 950, 910, 210, 2.060526)
    """
  with_database([old_rows], migrations: 8, () => {
    _ = add_lab().add_run(rider_run)
    ann = sign_in(100, "ann")
    expect ann.get("/runs/100").int_at("noise") == 8
    peaks = ann.get("/runs/100/peaks")
    expect peaks.int_at("items.1.height") == 210 and peaks.json_at("items.1.tailing") == "2.060526"
  })
}

// As the program stored them before runs had integrations: run 100 has two peaks, run 101 has nine
// bells under too high a noise, and run 102 has failed.
const rows_before_integrations: Sql = """
  insert into lab values (100, 'old', 0.2);
  insert into account values (100, 100, 'ann', 'analyst');
  insert into saved_filter values (100, 100, 100, 'small', 'area < 1000 and run.noise = 0');
  with runs as (insert into run (id, lab_id, column_name, interval_seconds, sample_count, noise,
      skim_ratio, status, peak_count, failure)
    values (100, 100, 'C18', 0.5, 11, 0, 0.1, 'integrated', 2, null),
      (101, 100, 'C18', 2, 300, 32724, 0.1, 'integrated', 0, null),
      (102, 100, 'C18', 1, 3, 5, 0.3, 'failed', null, 'gave_up'))
  insert into peak values (100, 100, 1, null, 'baseline', 1, 2, 10, 1, 812.5, 9325, 9000, 2.7),
    (100, 100, 2, 1, 'skim', 6, 7, 8, 3.5, 875, 225, 450, 1);
  insert into trace
    select 100, 101, array_agg(level order by t), '[\{"index":800,"time":0.5},\{"index":900,"time":4.5}]'
    from (select t, round(1000 + sum(10000 * exp(-0.5 * ((t - c) / 4.0) ^ 2)))::bigint as level
      from generate_series(0, 598, 2) t, generate_series(60, 540, 60) c group by t) levels
  """

fn with_old_database(scene: fn(TestClient)) {
  with_database([rows_before_integrations], migrations: 14, () => { scene(sign_in(100, "ann")) })
}

test "a run that was stored before there were integrations keeps its outcome, as its first" {
  with_old_database(ann => {
    expect fields(ann.get("/runs/100"), outcome) == `1 "integrated" 2 null 0.1000 0 null`
    expect fields(ann.get("/runs/101"), outcome) == `1 "integrated" 0 null 0.1000 32724 null`
    expect fields(ann.get("/runs/102"), outcome) == `1 "failed" null "gave_up" 0.3000 5 null`
    expect areas_in(ann.get("/runs/100/peaks")) == [9325, 225]
    expect peaks_in(ann.get("/filters/100/peaks")) == ["100.2"]
    expect areas_in(ann.get("/runs/100/integrations/1/peaks")) == [9325, 225]
    for run_id in 100..=102 { expect_just_the_uploads_integration(ann, run_id) }
  })
}

test "an old run whose noise was too high gets its peaks under today's estimate" {
  with_old_database(ann => {
    _ = ann.post("/runs/101/integrations", `{"reason":"No peaks","noise":"estimate"}`)
    expect fields(wait_for(ann, "/runs/101/integrations/2"), "noise peak_count") == "4 9"
    expect_areas_near(ann.get("/runs/101/integrations/2/peaks"), List.filled(9, 100_265.0))
  })
}
