// The tables.
import server/db
import server/db_rules
import server/idempotency_sql
import server/jobs_sql

pub type Migrations {}

// At startup the server runs any of these that it hasn't run before. To change a table, add a step
// at the end, and never edit one that has run.
pub Migrations is db.Schema {
  steps = [
    db.app_id("589752432de97953"),
    idempotency_sql.create_table,
    db.step(
      "create_lab",
      """
        create table lab (
          id bigserial primary key,
          name text not null,
          skim_ratio numeric(5, 4) not null check (skim_ratio between 0 and 1))
        """,
    ),
    db.step(
      "create_account",
      """
        create table account (
          id bigserial primary key,
          lab_id bigint not null references lab,
          name text not null,
          role text not null,
          token_hash bytea unique)
        """,
    ),
    db.step(
      "create_run",
      """
        create table run (
          id bigserial primary key,
          lab_id bigint not null references lab,
          name text,
          column_name text not null,
          interval_seconds float8 not null,
          sample_count bigint not null,
          noise bigint not null,
          skim_ratio numeric(5, 4) not null,
          uploaded_at timestamptz not null default date_trunc('milliseconds', now()),
          status text not null default 'pending',
          unique (lab_id, id));
        create table trace (
          lab_id bigint not null,
          run_id bigint not null,
          samples bigint[] not null,
          standards jsonb not null,
          primary key (lab_id, run_id),
          foreign key (lab_id, run_id) references run (lab_id, id))
        """,
    ),
    jobs_sql.create_calls_table,
    db.step(
      "create_peak",
      """
        alter table run add peak_count bigint, add failure text;
        create table peak (
          lab_id bigint not null,
          run_id bigint not null,
          number bigint not null,
          parent bigint,
          split text not null,
          start_at bigint not null,
          apex_at bigint not null,
          end_at bigint not null,
          retention_time float8 not null,
          retention_index float8 not null,
          area float8 not null,
          height float8 not null,
          tailing float8 not null,
          primary key (lab_id, run_id, number),
          foreign key (lab_id, run_id) references run (lab_id, id),
          constraint apex_is_inside check (0 <= start_at and start_at < apex_at and apex_at < end_at),
          constraint only_riders_have_parents check ((split = 'skim') = (parent is not null)))
        """,
    ),
    db.step(
      "create_saved_filter",
      """
        alter table account add unique (lab_id, id);
        create table saved_filter (
          id bigserial primary key,
          lab_id bigint not null,
          owner_id bigint not null,
          name text not null,
          expression text not null,
          unique (lab_id, owner_id, name),
          foreign key (lab_id, owner_id) references account (lab_id, id))
        """,
    ),

    // A run's peaks are stored once. The database refuses any commit that would break that. Older
    // builds keep these rules too, so they may ignore them.
    db.step(
      "check_run_status",
      """
        alter table run add constraint status_fits_outcome check (
          status in ('pending', 'integrated', 'failed')
          and (status = 'integrated') = (peak_count is not null)
          and (status = 'failed') = (failure is not null)) not valid
        """,
    ).ignorable(),
    db.step("validate_run_status", "alter table run validate constraint status_fits_outcome")
      .ignorable(),

    // They're numbered from 1 to its `peak_count`, so a parent in that range exists. This is one
    // subquery, since each one that reads `peak` adds half a second to the largest run.
    db_rules.always(
      "run_has_its_peaks",
      "run",
      """
        (select count(*) = coalesce(run.peak_count, 0) and bool_and(
            number between 1 and run.peak_count
            and end_at < run.sample_count
            and (parent is null or (parent between 1 and run.peak_count and parent <> number))
          ) is not false
          from peak where lab_id = run.lab_id and run_id = run.id)
        """,
    ).ignorable(),
    db_rules.on_update(
      "run_ends_once",
      "run",
      """
        old.status = 'pending'
          and (new.sample_count, new.interval_seconds, new.noise, new.skim_ratio)
            = (old.sample_count, old.interval_seconds, old.noise, old.skim_ratio)
        """,
    ).ignorable(),
    db_rules.on_update("peak_is_final", "peak", "false").ignorable(),
    db_rules.on_delete(
      "peak_goes_with_its_run",
      "peak",
      "not exists (select 1 from run where id = old.run_id)",
    ).ignorable(),
  ]
}
