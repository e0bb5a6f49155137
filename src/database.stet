// The tables, and the rules that the database keeps about their rows.
import server/db
import server/idempotency_sql

pub type Migrations {}

// At startup the server runs any of these that it hasn't run before. To change a table, add a step
// at the end, and never edit one that has run.
pub Migrations is db.Schema {
  steps = [
    db.app_id("4d47d8464f6ddd3a"),
    idempotency_sql.create_table,
    db.step(
      "create_policy",
      """
        create table policy (
          is_the_only_row boolean primary key default true check (is_the_only_row),
          currency text not null,
          unexplained_limit numeric(15, 2) not null check (unexplained_limit >= 0))
        """,
    ),
  ]
}
