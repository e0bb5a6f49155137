// The tables, and the rules that the database keeps about their rows.
import server/db
import server/db_rules
import server/idempotency_sql

pub type Migrations {}

// At startup the server runs any of these that it hasn't run before. To change a table, add a step
// at the end, and never edit one that has run.
pub Migrations is db.Schema {
  steps = [
    db.app_id("4d47d8464f6ddd3a"),
    idempotency_sql.create_table,
    db.step(
      "create_policy",
      """
        create table policy (
          is_the_only_row boolean primary key default true check (is_the_only_row),
          currency text not null,
          unexplained_limit numeric(15, 2) not null check (unexplained_limit >= 0))
        """,
    ),
    // A month is text, such as 2027-01. Months and codes are compared byte by byte, as in the code.
    db.step(
      "create_company",
      """
        create table company (
          code text collate "C" primary key,
          name text not null,
          currency text not null,
          decimals integer not null check (decimals between 0 and 3),
          first_month text collate "C" not null)
        """,
    ),
    db.step(
      "create_account",
      """
        create table account (
          id bigserial primary key,
          name text not null,
          role text not null,
          company text collate "C" references company,
          token_hash bytea unique,
          check ((role = 'accountant') = (company is not null)));
        insert into account (name, role) values ('admin', 'controller')
        """,
    ),
    db.step(
      "create_rate",
      """
        create table rate (
          currency text not null,
          date date not null,
          rate numeric(18, 12) not null check (rate > 0),
          primary key (currency, date))
        """,
    ),
    db.step(
      "create_line",
      """
        create table line (
          id bigserial primary key,
          company text collate "C" not null references company,
          number text not null,
          counterparty text collate "C" not null references company check (counterparty <> company),
          side text not null check (side in ('sale', 'purchase')),
          reference text not null,
          date date not null,
          amount numeric(16, 3) not null,
          added_by bigint not null references account,
          unique (company, number));
        create index line_by_pair on line (company, counterparty, date);
        create index line_by_company on line (company, id);
        create index line_by_counterparty on line (counterparty, id)
        """,
    ),
    db.step("add_submission", `alter table company add submitted_through text collate "C"`),
    db.step(
      "add_closing",
      """
        alter table company add closed_through text collate "C";
        create table frozen_statement (
          first text collate "C" not null references company,
          second text collate "C" not null references company check (first < second),
          month text collate "C" not null,
          difference numeric not null,
          timing numeric not null,
          exchange numeric not null,
          unexplained numeric not null,
          gross_unexplained numeric not null,
          unexplained_limit numeric not null,
          open_differences integer not null,
          all_differences integer not null,
          primary key (first, second, month),
          constraint parts_add_up check (timing + exchange + unexplained = difference),
          constraint within_limit check (gross_unexplained between abs(unexplained) and unexplained_limit));
        create index frozen_statement_by_month on frozen_statement (month);
        create table frozen_difference (
          first text collate "C" not null,
          second text collate "C" not null,
          month text collate "C" not null,
          position integer not null,
          shown text not null,
          primary key (first, second, month, position),
          foreign key (first, second, month) references frozen_statement on delete cascade)
        """,
    ),
    db_rules.on_update(
      "close_has_every_statement",
      "company",
      """
        coalesce(new.closed_through, '') <= coalesce(old.closed_through, '') or not exists (
          select from company sister
          where sister.code <> new.code and sister.first_month <= new.closed_through and not exists (
            select from frozen_statement frozen
            where frozen.first = least(new.code, sister.code)
              and frozen.second = greatest(new.code, sister.code)
              and frozen.month = new.closed_through))
        """,
    ),
    db_rules.on_update("frozen_statement_is_final", "frozen_statement", "false"),
    db_rules.on_insert(
      "line_is_added_to_open_month",
      "line",
      """
        not exists (
          select from company where code in (new.company, new.counterparty)
            and closed_through >= to_char(new.date, 'YYYY-MM'))
        """,
    ),
    // The lines of the differences that were still open. Every other line until then is settled.
    db.step(
      "add_carried_lines",
      "alter table frozen_statement add carried bigint[] not null default '\{}'",
    ),
    db_rules.on_delete(
      "closed_month_keeps_statement",
      "frozen_statement",
      """
        not exists (
          select from company where code in (old.first, old.second) and closed_through >= old.month)
        """,
    ),
    // Only an adjustment has a reason.
    db.step("add_adjustments", "alter table line add reason text"),
    db_rules.on_delete(
      "line_leaves_only_open_month",
      "line",
      """
        old.reason is null and not exists (
          select from company where code in (old.company, old.counterparty)
            and closed_through >= to_char(old.date, 'YYYY-MM'))
        """,
    ),
    db.step("add_pair_with", "alter table line add pair_with text"),
    db_rules.on_update(
      "line_is_never_rewritten",
      "line",
      """
        (new.id, new.company, new.number, new.counterparty, new.side, new.reference, new.date,
          new.amount, new.added_by, new.reason)
        is not distinct from
        (old.id, old.company, old.number, old.counterparty, old.side, old.reference, old.date,
          old.amount, old.added_by, old.reason)
        """,
    ),
    // `party` is a company's code, or the word controller.
    db.step(
      "create_answer",
      """
        create table answer (
          first text collate "C" not null references company,
          second text collate "C" not null references company check (first < second),
          difference text not null,
          party text collate "C" not null check (party in (first, second, 'controller')),
          must_adjust text collate "C" not null check (must_adjust in (first, second)),
          note text not null,
          given_by bigint not null references account,
          primary key (first, second, difference, party))
        """,
    ),
    // A new line's id is made from these (line_ids.stet). Stored lines keep theirs, since frozen
    // statements and answers refer to them.
    db.step(
      "add_company_ordinal",
      """
        create function next_company_ordinal() returns integer language sql
          as 'select count(*)::integer + 1 from company';
        alter table company add ordinal integer unique;
        alter table company alter ordinal set default next_company_ordinal()
        """,
    ),
    db.step(
      "fill_company_ordinal",
      """
        update company set ordinal = (
          select count(*) from company other where other.ordinal is null and other.code <= company.code)
        where ordinal is null
        """,
    ),
    db.step("require_company_ordinal", "alter table company alter ordinal set not null"),
    db.step(
      "create_line_count",
      """
        create table line_count (
          company text collate "C" not null references company,
          counterparty text collate "C" not null references company,
          issued bigint not null,
          primary key (company, counterparty))
        """,
    ),
    db.step("account_is_keyed_with_company", "alter table account add unique (id, company)"),
    db.step(
      "add_line_by_own_accountant",
      """
        alter table line add constraint line_by_own_accountant
          foreign key (added_by, company) references account (id, company) not valid
        """,
    ),
    db.step(
      "validate_line_by_own_accountant",
      "alter table line validate constraint line_by_own_accountant",
    ),
    db_rules.on_update("frozen_difference_is_final", "frozen_difference", "false"),
    // line_by_own_accountant implies both of these, and each key is checked for every uploaded
    // line.
    db.step(
      "drop_implied_line_keys",
      "alter table line drop constraint line_added_by_fkey, drop constraint line_company_fkey",
    ),
    // The first controller's token is a setting, and no route could revoke a second one.
    db.step("clear_first_controllers_token", "update account set token_hash = null where id = 1"),
    // A line without these is billed in its company's currency, at its amount.
    db.step(
      "add_bill_figures",
      "alter table line add bill_currency text, add bill_amount numeric(16, 3)",
    ),
    db_rules.on_update(
      "bill_is_never_rewritten",
      "line",
      "(new.bill_currency, new.bill_amount) is not distinct from (old.bill_currency, old.bill_amount)",
    ),
    db.step(
      "add_rate_tolerance",
      """
        alter table policy add rate_tolerance numeric(4, 2) not null default 5
          check (rate_tolerance between 0 and 25)
        """,
    ),
    // Those of its booked lines' foreign bills.
    db.step(
      "add_frozen_bill_currencies",
      "alter table frozen_statement add bill_currencies text[] not null default '\{}'",
    ),
    // A difference is shown as the text of all its pieces, in order.
    db.step(
      "add_frozen_piece",
      "alter table frozen_difference add piece integer not null default 0",
    ),
    db.step(
      "index_frozen_piece",
      """
        create unique index concurrently if not exists frozen_piece
          on frozen_difference (first, second, month, position, piece)
        """,
    ),
    db.step(
      "key_frozen_piece",
      """
        alter table frozen_difference drop constraint frozen_difference_pkey,
          add primary key using index frozen_piece
        """,
    ),
  ]
}
