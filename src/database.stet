// The tables, and the rules that the database keeps whichever route writes to them.
import server/db
import server/idempotency_sql

pub type Migrations {}

// At startup the server runs any of these that it hasn't run before. To change a table, add a step
// at the end, and never edit one that has run.
pub Migrations is db.Schema {
  steps = [
    db.app_id("c1245bb9c5d8be04"),
    idempotency_sql.create_table,
    db.step(
      "create_account",
      """
        create table account (
          id bigserial primary key,
          name text not null,
          role text not null check (role in ('worker', 'adviser', 'owner')),
          token_hash bytea unique);
        insert into account (name, role) values ('admin', 'owner')
        """,
    ),
    db.step(
      "create_plot",
      """
        create table plot (
          id bigserial primary key,
          name text not null,
          name_key text not null unique,
          acres numeric(10, 4) not null check (acres > 0))
        """,
    ),
  ]
}
