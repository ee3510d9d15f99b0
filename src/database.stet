// The tables.
import server/db
import server/db_rules
import server/idempotency_sql
import server/jobs_sql

pub type Migrations {}

// At startup the server runs any of these that it hasn't run before. To change a table, add a step
// at the end, and never edit one that has run.
pub Migrations is db.Schema {
  steps = [
    db.app_id("589752432de97953"),
    idempotency_sql.create_table,
    db.step(
      "create_lab",
      """
        create table lab (
          id bigserial primary key,
          name text not null,
          skim_ratio numeric(5, 4) not null check (skim_ratio between 0 and 1))
        """,
    ),
    db.step(
      "create_account",
      """
        create table account (
          id bigserial primary key,
          lab_id bigint not null references lab,
          name text not null,
          role text not null,
          token_hash bytea unique)
        """,
    ),
    db.step(
      "create_run",
      """
        create table run (
          id bigserial primary key,
          lab_id bigint not null references lab,
          name text,
          column_name text not null,
          interval_seconds float8 not null,
          sample_count bigint not null,
          noise bigint not null,
          skim_ratio numeric(5, 4) not null,
          uploaded_at timestamptz not null default date_trunc('milliseconds', now()),
          status text not null default 'pending',
          unique (lab_id, id));
        create table trace (
          lab_id bigint not null,
          run_id bigint not null,
          samples bigint[] not null,
          standards jsonb not null,
          primary key (lab_id, run_id),
          foreign key (lab_id, run_id) references run (lab_id, id))
        """,
    ),
    jobs_sql.create_calls_table,
    db.step(
      "create_peak",
      """
        alter table run add peak_count bigint, add failure text;
        create table peak (
          lab_id bigint not null,
          run_id bigint not null,
          number bigint not null,
          parent bigint,
          split text not null,
          start_at bigint not null,
          apex_at bigint not null,
          end_at bigint not null,
          retention_time float8 not null,
          retention_index float8 not null,
          area float8 not null,
          height float8 not null,
          tailing float8 not null,
          primary key (lab_id, run_id, number),
          foreign key (lab_id, run_id) references run (lab_id, id),
          constraint apex_is_inside check (0 <= start_at and start_at < apex_at and apex_at < end_at),
          constraint only_riders_have_parents check ((split = 'skim') = (parent is not null)))
        """,
    ),
    db.step(
      "create_saved_filter",
      """
        alter table account add unique (lab_id, id);
        create table saved_filter (
          id bigserial primary key,
          lab_id bigint not null,
          owner_id bigint not null,
          name text not null,
          expression text not null,
          unique (lab_id, owner_id, name),
          foreign key (lab_id, owner_id) references account (lab_id, id))
        """,
    ),

    // A run's peaks are stored once. The database refuses any commit that would break that. Older
    // builds keep these rules too, so they may ignore them.
    db.step(
      "check_run_status",
      """
        alter table run add constraint status_fits_outcome check (
          status in ('pending', 'integrated', 'failed')
          and (status = 'integrated') = (peak_count is not null)
          and (status = 'failed') = (failure is not null)) not valid
        """,
    ).ignorable(),
    db.step("validate_run_status", "alter table run validate constraint status_fits_outcome")
      .ignorable(),

    // They're numbered from 1 to its `peak_count`, so a parent in that range exists. This is one
    // subquery, since each one that reads `peak` adds half a second to the largest run.
    db_rules.always(
      "run_has_its_peaks",
      "run",
      """
        (select count(*) = coalesce(run.peak_count, 0) and bool_and(
            number between 1 and run.peak_count
            and end_at < run.sample_count
            and (parent is null or (parent between 1 and run.peak_count and parent <> number))
          ) is not false
          from peak where lab_id = run.lab_id and run_id = run.id)
        """,
    ).ignorable(),
    db_rules.on_update(
      "run_ends_once",
      "run",
      """
        old.status = 'pending'
          and (new.sample_count, new.interval_seconds, new.noise, new.skim_ratio)
            = (old.sample_count, old.interval_seconds, old.noise, old.skim_ratio)
        """,
    ).ignorable(),
    db_rules.on_update("peak_is_final", "peak", "false").ignorable(),
    db_rules.on_delete(
      "peak_goes_with_its_run",
      "peak",
      "not exists (select 1 from run where id = old.run_id)",
    ).ignorable(),

    // A run's settings and outcome become its first integration, and the rules on them move there
    // too. An older build would mix the peaks of several, so it mustn't start.
    db_rules.drop("run_has_its_peaks").block_rollback(),
    db_rules.drop("run_ends_once"),
    db.step(
      "create_integration",
      """
        create table integration (
          lab_id bigint not null,
          run_id bigint not null,
          number bigint not null,
          status text not null default 'pending',
          peak_count bigint,
          failure text,
          skim_ratio numeric(5, 4) not null,
          noise bigint not null,
          blank_id bigint,
          from_seconds float8,
          to_seconds float8,
          reason text,
          requested_by bigint,
          requested_at timestamptz not null default date_trunc('milliseconds', now()),
          primary key (lab_id, run_id, number),
          foreign key (lab_id, run_id) references run (lab_id, id),
          foreign key (lab_id, blank_id) references run (lab_id, id),
          foreign key (lab_id, requested_by) references account (lab_id, id),
          constraint status_fits_outcome check (
            status in ('pending', 'integrated', 'failed')
            and (status = 'integrated') = (peak_count is not null)
            and (status = 'failed') = (failure is not null)));
        alter table run add integration_number bigint not null default 1, add blank_id bigint,
          add foreign key (lab_id, blank_id) references run (lab_id, id);
        insert into integration
            (lab_id, run_id, number, status, peak_count, failure, skim_ratio, noise, requested_at)
          select lab_id, id, 1, status, peak_count, failure, skim_ratio, noise, uploaded_at from run;
        alter table peak add integration_number bigint not null default 1;
        alter table peak alter integration_number drop default,
          drop constraint peak_pkey,
          add constraint peak_pkey primary key (lab_id, run_id, number, integration_number),
          drop constraint peak_lab_id_run_id_fkey,
          add foreign key (lab_id, run_id, integration_number) references integration;
        analyze run, integration, peak
        """,
    ),
    db_rules.always(
      "integration_has_its_peaks",
      "integration",
      """
        (select count(*) = coalesce(integration.peak_count, 0) and bool_and(
            number between 1 and integration.peak_count
            and end_at < (select sample_count from run
              where lab_id = integration.lab_id and id = integration.run_id)
            and (parent is null or (parent between 1 and integration.peak_count and parent <> number))
          ) is not false
          from peak where lab_id = integration.lab_id and run_id = integration.run_id
            and integration_number = integration.number)
        """,
    ),
    db_rules.on_update(
      "integration_ends_once",
      "integration",
      """
        old.status = 'pending'
          and (new.run_id, new.number, new.skim_ratio, new.noise, new.blank_id, new.from_seconds,
              new.to_seconds, new.reason, new.requested_by, new.requested_at)
            is not distinct from
            (old.run_id, old.number, old.skim_ratio, old.noise, old.blank_id, old.from_seconds,
              old.to_seconds, old.reason, old.requested_by, old.requested_at)
        """,
    ),
    db_rules.on_delete(
      "integration_goes_with_its_run",
      "integration",
      "not exists (select 1 from run where id = old.run_id)",
    ),
    db_rules.always(
      "integrations_have_no_gaps",
      "run",
      """
        (select (min(number) = 1 and max(number) = count(*)) is not false
          from integration where lab_id = run.lab_id and run_id = run.id)
        """,
    ),

    // A run has a copy of these, since filters on `run.` are many times slower through a join.
    db_rules.always(
      "run_shows_its_current_integration",
      "run",
      """
        exists (select 1 from integration
          where lab_id = run.lab_id and run_id = run.id and number = run.integration_number
            and (status, peak_count, failure, skim_ratio, noise, blank_id) is not distinct from
              (run.status, run.peak_count, run.failure, run.skim_ratio, run.noise, run.blank_id))
        """,
    ),
    db_rules.on_update(
      "chosen_integration_is_integrated",
      "run",
      "new.integration_number = old.integration_number or new.status = 'integrated'",
    ),
    db_rules.on_update(
      "run_keeps_its_upload",
      "run",
      """
        (new.name, new.column_name, new.interval_seconds, new.sample_count, new.uploaded_at)
            is not distinct from
            (old.name, old.column_name, old.interval_seconds, old.sample_count, old.uploaded_at)
        """,
    ),
    db.step(
      "index_runs_past_first_integration",
      """
        create index concurrently if not exists run_past_first_integration on run (lab_id, id)
        where integration_number > 1
        """,
    ),

    // An integration's settings outlast its blank, so that only has to exist when it's named. An
    // older build would go on without a removed blank, so it mustn't start.
    db_rules.on_insert(
      "blank_is_in_its_lab",
      "integration",
      """
        new.blank_id is null
          or exists (select 1 from run where lab_id = new.lab_id and id = new.blank_id)
        """,
    ),
    db.step(
      "integration_outlasts_its_blank",
      "alter table integration drop constraint integration_lab_id_blank_id_fkey",
    ).block_rollback(),
    db.step("run_outlasts_its_blank", "alter table run drop constraint run_lab_id_blank_id_fkey"),
  ]
}
