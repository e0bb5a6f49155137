// The tables, and the rules that the database keeps about their rows.
import server/db
import server/idempotency_sql

pub type Migrations {}

// At startup the server runs any of these that it hasn't run before. To change a table, add a step
// at the end, and never edit one that has run.
pub Migrations is db.Schema {
  steps = [
    db.app_id("4d47d8464f6ddd3a"),
    idempotency_sql.create_table,
    db.step(
      "create_policy",
      """
        create table policy (
          is_the_only_row boolean primary key default true check (is_the_only_row),
          currency text not null,
          unexplained_limit numeric(15, 2) not null check (unexplained_limit >= 0))
        """,
    ),
    // A month is text, such as 2027-01. Months and codes are compared byte by byte, as in the code.
    db.step(
      "create_company",
      """
        create table company (
          code text collate "C" primary key,
          name text not null,
          currency text not null,
          decimals integer not null check (decimals between 0 and 3),
          first_month text collate "C" not null)
        """,
    ),
    db.step(
      "create_account",
      """
        create table account (
          id bigserial primary key,
          name text not null,
          role text not null,
          company text collate "C" references company,
          token_hash bytea unique,
          check ((role = 'accountant') = (company is not null)));
        insert into account (name, role) values ('admin', 'controller')
        """,
    ),
    db.step(
      "create_rate",
      """
        create table rate (
          currency text not null,
          date date not null,
          rate numeric(18, 12) not null check (rate > 0),
          primary key (currency, date))
        """,
    ),
    db.step(
      "create_line",
      """
        create table line (
          id bigserial primary key,
          company text collate "C" not null references company,
          number text not null,
          counterparty text collate "C" not null references company check (counterparty <> company),
          side text not null check (side in ('sale', 'purchase')),
          reference text not null,
          date date not null,
          amount numeric(16, 3) not null,
          added_by bigint not null references account,
          unique (company, number));
        create index line_by_pair on line (company, counterparty, date);
        create index line_by_company on line (company, id);
        create index line_by_counterparty on line (counterparty, id)
        """,
    ),
    db.step("add_submission", `alter table company add submitted_through text collate "C"`),
  ]
}
