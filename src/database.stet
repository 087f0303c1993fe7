// The tables, and the rules that the database enforces on every write.
import server/db
import server/idempotency_sql

pub type Migrations {}

// At startup the server runs any of these that it hasn't run before. To change a table, add a step
// at the end, and never edit one that has run.
pub Migrations is db.Schema {
  steps = [
    db.app_id("269e5fbba10a17ad"),
    idempotency_sql.create_table,
    db.step(
      "create_account",
      """
        create table account (
          id bigserial primary key,
          name text not null,
          role text not null,
          token_hash bytea unique);
        insert into account (name, role) values ('admin', 'admin')
        """,
    ),
    db.step(
      "create_cellar",
      """
        create table batch (id bigserial primary key, name text unique, day date not null);
        create table tank (
          id bigserial primary key,
          name text not null unique,
          batch_id bigint references batch,
          liters numeric(10, 3) not null default 0 check (liters >= 0),
          alcohol bigint,
          changed_on date,
          constraint beer_has_batch check (liters = 0 or batch_id is not null));
        create table tank_log (
          id bigserial primary key,
          tank_id bigint not null references tank,
          batch_id bigint not null references batch,
          work text not null,
          liters numeric(10, 3) not null,
          abv numeric(5, 2),
          day date not null,
          recorded_by bigint not null references account,
          recorded_at timestamptz not null default now());
        create index tank_log_by_tank on tank_log (tank_id, id)
        """,
    ),
  ]
}
