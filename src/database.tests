// The database's own rules, against statements that no route sends.
import fake_net
import sql
import server/test_db

with fake_net.Network = test_db.network(),
  Net = fake_net.FakeNet {},
  test_db.TestDb = test_db.new(Migrations.steps)

const add_run: Sql = """
  with new_lab as (insert into lab values (1, 'qc', 0.1)),
    new_run as (insert into run (id, lab_id, column_name, interval_seconds, sample_count, noise,
      skim_ratio) values (1, 1, 'C18', 0.5, 10, 0, 0.1))
  insert into integration (lab_id, run_id, number, noise, skim_ratio) values (1, 1, 1, 0, 0.1)
  """

fn add_integration(number: Int) -> Sql {
  "insert into integration (lab_id, run_id, number, noise, skim_ratio) values (1, 1, {number}, 0, 0.1)"
}

fn add_peak(number: Int, parent: Int? = none, end: Int = 9, integration: Int = 1) -> Sql {
  split = if parent is none { "baseline" } else { "skim" }
  "insert into peak values (1, 1, {number}, {parent}, {split}, 4, 5, {end}, 0, 0, 1, 1, 1, {integration})"
}

fn finish(peak_count: Int) -> Sql {
  """
    with its_run as (update run set status = 'integrated', peak_count = {peak_count})
    update integration set status = 'integrated', peak_count = {peak_count}
    """
}

const give_up: Sql = """
  with its_run as (update run set status = 'failed', failure = 'gave_up')
  update integration set status = 'failed', failure = 'gave_up'
  """

// Commits `earlier` for a pending run of ten samples, and then expects `rule` to refuse
// `statements`.
fn expect_refused(rule: Str, earlier: [Sql], statements: [Sql]) {
  test_db.connect(connection => with db.Pool = db.new_pool(), db.Db = connection {
    commit([add_run])
    commit(earlier)
    commit(statements) catch e {
      expect e.detail().contains(rule)
      return
    }

    panic("it was committed")
  })
}

fn commit(statements: [Sql]) {
  db.transaction(tx => {
    for statement in statements { tx.execute(db.unchecked(copy statement)) }
  })
}

test "an integration's peaks have to agree with its count, its trace and each other" {
  cases: List<List<Sql>> = [
    [add_peak(1)],
    [finish(1)],
    [add_peak(1), finish(2)],
    [add_peak(1), add_peak(2), finish(1)],
    [add_peak(1), give_up],
    [add_peak(0), finish(1)],
    [add_peak(2), finish(1)],
    [add_peak(1, end: 10), finish(1)],
    [add_peak(1), add_peak(2, parent: 0), finish(2)],
    [add_peak(1), add_peak(2, parent: 2), finish(2)],
    [add_peak(1), add_peak(2, parent: 3), finish(2)],
  ]

  expect_refused("integration_has_its_peaks", [], cases[each(0..cases.size)])
}

test "an integration's status has to agree with its outcome" {
  cases: List<Sql> = [
    "update integration set status = 'integrated'",
    "update integration set status = 'failed'",
    "update integration set status = 'lost'",
    "update integration set peak_count = 0",
    "update integration set failure = 'gave_up'",
  ]

  expect_refused("status_fits_outcome", [], [cases[each(0..cases.size)]])
}

test "once an integration's peaks are stored, none can be added, changed, replaced or removed" {
  stored: List<Sql> = [add_peak(1, parent: 2, end: 6), add_peak(2), finish(2)]
  cases: List<(Text, List<Sql>)> = [
    ("integration_has_its_peaks", [add_peak(3)]),
    ("integration_ends_once", [add_peak(3), finish(3)]),
    ("integration_ends_once", [finish(2)]),
    ("peak_is_final", ["update peak set area = 2"]),
    ("peak_goes_with_its_run", ["delete from peak where number = 2", add_peak(2)]),
    ("peak_goes_with_its_run", ["delete from peak"]),
  ]

  (rule, statements) = cases[each(0..cases.size)]
  expect_refused(rule, stored, statements)
}

test "a failed integration stays failed" {
  expect_refused("integration_ends_once", [give_up], [give_up])
}

test "an integration keeps the settings that it was asked for with" {
  cases: List<Sql> = [
    "update integration set skim_ratio = 0.2",
    "update integration set noise = 1",
    "update integration set blank_id = 1",
    "update integration set from_seconds = 1",
    "update integration set to_seconds = 1",
    "update integration set reason = 'none'",
  ]

  expect_refused("integration_ends_once", [], [cases[each(0..cases.size)]])
}

test "one integration's peaks don't count for another" {
  expect_refused(
    "integration_has_its_peaks",
    [],
    [finish(1), add_integration(2), add_peak(1, integration: 2)],
  )
}

test "a run keeps its upload and its integrations, and shows one that may be current" {
  cases: List<(Text, Sql)> = [
    ("run_keeps_its_upload", "update run set sample_count = 11"),
    ("run_keeps_its_upload", "update run set interval_seconds = 1"),
    ("run_keeps_its_upload", "update run set name = 'new'"),
    ("run_shows_its_current_integration", "update run set skim_ratio = 0.2"),
    ("run_shows_its_current_integration", "update run set noise = 1"),
    ("run_shows_its_current_integration", "update run set blank_id = 1"),
    ("run_shows_its_current_integration", "update run set peak_count = 1"),
    ("run_shows_its_current_integration", "update run set integration_number = 2"),
    ("run_shows_its_current_integration", "update run set integration_number = 3"),
    ("run_shows_its_current_integration", "insert into run values (2, 1, '', '', 1, 9, 0, 0)"),
    (
      "chosen_integration_is_integrated",
      "update run set integration_number = 2, status = 'pending', peak_count = null",
    ),
    ("integrations_have_no_gaps", add_integration(4)),
    ("integrations_have_no_gaps", add_integration(0)),
    ("integration_goes_with_its_run", "delete from integration where number = 2"),
  ]

  (rule, statement) = cases[each(0..cases.size)]
  expect_refused(rule, [finish(0), add_integration(2)], [statement])
}

test "a new integration's blank has to be one of its lab's runs" {
  add_foreign_run: Sql = """
    with new_lab as (insert into lab values (2, 'other', 0.1)),
      new_run as (insert into run values (2, 2, null, 'C18', 0.5, 10, 0, 0.1))
    insert into integration (lab_id, run_id, number, noise, skim_ratio) values (2, 2, 1, 0, 0.1)
    """
  blank = each(2, 99)
  name_blank: Sql = """
    insert into integration (lab_id, run_id, number, noise, skim_ratio, blank_id)
    values (1, 1, 2, 0, 0.1, {blank})
    """
  expect_refused("blank_is_in_its_lab", [add_foreign_run], [name_blank])
}

test "an operator can still remove a whole run" {
  test_db.connect(connection => with db.Pool = db.new_pool(), db.Db = connection {
    commit([add_run, add_peak(1), finish(1)])
    expect commit(["delete from peak", "delete from integration", "delete from run"]) succeeds
  })
}
