// The tables.
import server/db
import server/idempotency_sql

pub type Migrations {}

// At startup the server runs any of these that it hasn't run before. To change a table, add a step
// at the end, and never edit one that has run.
pub Migrations is db.Schema {
  steps = [
    db.app_id("589752432de97953"),
    idempotency_sql.create_table,
    db.step(
      "create_lab",
      """
        create table lab (
          id bigserial primary key,
          name text not null,
          skim_ratio numeric(5, 4) not null check (skim_ratio between 0 and 1))
        """,
    ),
    db.step(
      "create_account",
      """
        create table account (
          id bigserial primary key,
          lab_id bigint not null references lab,
          name text not null,
          role text not null,
          token_hash bytea unique)
        """,
    ),
  ]
}
