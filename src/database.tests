// The database's own rules, against statements that no route sends.
import fake_net
import sql
import server/test_db

with fake_net.Network = test_db.network(),
  Net = fake_net.FakeNet {},
  test_db.TestDb = test_db.new(Migrations.steps)

const add_run: Sql = """
  with new_lab as (insert into lab values (1, 'qc', 0.1))
  insert into run (id, lab_id, column_name, interval_seconds, sample_count, noise, skim_ratio)
  values (1, 1, 'C18', 0.5, 10, 0, 0.1)
  """

fn add_peak(number: Int, parent: Int? = none, end: Int = 9) -> Sql {
  split = if parent is none { "baseline" } else { "skim" }
  "insert into peak values (1, 1, {number}, {parent}, {split}, 4, 5, {end}, 0, 0, 1, 1, 1)"
}

fn finish(peak_count: Int) -> Sql {
  "update run set status = 'integrated', peak_count = {peak_count}"
}

const give_up: Sql = "update run set status = 'failed', failure = 'gave_up'"

// Commits `earlier` for a pending run of ten samples, and then expects `rule` to refuse
// `statements`.
fn expect_refused(rule: Str, earlier: [Sql], statements: [Sql]) {
  test_db.connect(connection => with db.Pool = db.new_pool(), db.Db = connection {
    commit([add_run])
    commit(earlier)
    commit(statements) catch e {
      expect e.detail().contains(rule)
      return
    }

    panic("it was committed")
  })
}

fn commit(statements: [Sql]) {
  db.transaction(tx => {
    for statement in statements { tx.execute(db.unchecked(copy statement)) }
  })
}

test "a run's peaks have to agree with its count, its trace and each other" {
  cases: List<List<Sql>> = [
    [add_peak(1)],
    [finish(1)],
    [add_peak(1), finish(2)],
    [add_peak(1), add_peak(2), finish(1)],
    [add_peak(1), give_up],
    [add_peak(0), finish(1)],
    [add_peak(2), finish(1)],
    [add_peak(1, end: 10), finish(1)],
    [add_peak(1), add_peak(2, parent: 0), finish(2)],
    [add_peak(1), add_peak(2, parent: 2), finish(2)],
    [add_peak(1), add_peak(2, parent: 3), finish(2)],
  ]

  expect_refused("run_has_its_peaks", [], cases[each(0..cases.size)])
}

test "a run's status has to agree with its outcome" {
  cases: List<Sql> = [
    "update run set status = 'integrated'",
    "update run set status = 'failed'",
    "update run set status = 'lost'",
    "update run set peak_count = 0",
    "update run set failure = 'gave_up'",
  ]

  expect_refused("status_fits_outcome", [], [cases[each(0..cases.size)]])
}

test "once a run's peaks are stored, none can be added, changed, replaced or removed" {
  stored: List<Sql> = [add_peak(1, parent: 2, end: 6), add_peak(2), finish(2)]
  cases: List<(Text, List<Sql>)> = [
    ("run_has_its_peaks", [add_peak(3)]),
    ("run_ends_once", [add_peak(3), finish(3)]),
    ("run_ends_once", [finish(2)]),
    ("peak_is_final", ["update peak set area = 2"]),
    ("peak_goes_with_its_run", ["delete from peak where number = 2", add_peak(2)]),
    ("run_has_its_peaks", ["delete from peak"]),
  ]

  (rule, statements) = cases[each(0..cases.size)]
  expect_refused(rule, stored, statements)
}

test "a failed run stays failed" { expect_refused("run_ends_once", [give_up], [give_up]) }

test "a run keeps the settings that it was uploaded under" {
  expect_refused("run_ends_once", [], ["update run set skim_ratio = 0.2"])
}

test "an operator can still remove a whole run" {
  test_db.connect(connection => with db.Pool = db.new_pool(), db.Db = connection {
    commit([add_run, add_peak(1), finish(1)])
    expect commit(["delete from peak", "delete from run"]) succeeds
  })
}
