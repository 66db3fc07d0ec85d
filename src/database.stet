// The tables, and the rules that the database keeps whichever route writes to it.
import server/db
import server/idempotency_sql

pub type Migrations {}

// At startup the server runs any of these that it hasn't run before. To change a table, add a step
// at the end, and never edit one that has run.
pub Migrations is db.Schema {
  steps = [
    // Another app has another id, so neither starts on the other's database.
    db.app_id("4029e4f5ce4d73ec"),
    idempotency_sql.create_table,
    db.step(
      "create_member",
      "create table member (id bigserial primary key, name text not null, token_hash bytea unique)",
    ),
    db.step(
      "create_season",
      """
        create table season (
          id bigserial primary key,
          name text not null unique,
          best_of integer not null check (best_of >= 1))
        """,
    ),
  ]
}
