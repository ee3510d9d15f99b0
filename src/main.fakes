// Runs the real server beside a test database, on a simulated network and clock.
import keys { FakeKeys }
import sql
import server/scenarios { TestClient, as_user, move_clock, wait }
import server/test_db

pub const admin_token: Str = "the admin's token for tests"

with scenarios

// The test database accepts any client, so its password is empty.
with Keys, KeyChecks =
  FakeKeys.with_keys([("DATABASE_URL", "".bytes), ("ADMIN_TOKEN", admin_token.bytes)])

pub fn with_server(scene: fn()) { test_db.run(main, database.Migrations.steps, scene) }

// `inserts` run after this many of the migrations, and the server runs any others as it starts.
pub fn with_database(
  inserts: [Sql],
  migrations: Int = database.Migrations.steps.size,
  scene: fn(),
) {
  test_db.run(main, database.Migrations.steps[..migrations], inserts: inserts, scene)
}

// The database refuses the peaks that meet `condition`, as each is made to end a sample later. That
// takes a trace whose last sample is part of a peak.
pub fn with_refused_peaks(condition: Sql, scene: fn()) {
  function: Sql = """
    create function lengthen() returns trigger language plpgsql as
      $$ begin new.end_at = new.end_at + 1; return new; end $$
    """
  trigger: Sql = """
    create trigger lengthen before insert on peak for each row when ({condition})
      execute function lengthen()
    """
  with_database([function, trigger], scene)
}

fn with_token(name: Str, token: Str) -> TestClient {
  as_user(name).with_header("authorization", "Bearer {token}")
}

pub fn admin() -> TestClient { with_token("admin", admin_token) }

pub fn sign_in(account_id: Int, name: Str) -> TestClient {
  with_token(name, admin().post("/accounts/{account_id}/token", "").text_at("token"))
}

pub fn skip_ten_tries() {
  for _ in 0..10 {
    move_clock(10m)
    wait(1s)
  }
}

// How many rows the database has of this run, in all of its tables.
pub fn stored_rows(run_id: Int) -> Int {
  test_db.rows("""
    select 1 from run where id = {run_id}
    union all select 1 from trace where run_id = {run_id}
    union all select 1 from integration where run_id = {run_id}
    union all select 1 from peak where run_id = {run_id}
    """).size
}

pub fn has_jobs() -> Bool { not test_db.rows("select id from st_jobs").is_empty() }
