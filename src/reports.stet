// The routes that show a month's differences.
import format { Flat }
import json { Json }
import sql { Row }
import time { YearMonth }
import server/db { Tx }
import server/http
import server/verbs { Verbs }
import ./access { Pair, Viewer }
import ./companies { Code }
import ./money { Currency, Money }
import ./months { Month }
import ./reconcile { Totals }
import ./statements { DifferenceView, Statement }
import ./turns { Action, Step }

pub fn add_routes(edit router: http.Router<Text>) {
  router.with(http.Options { cpu: 5s, time_limit: 2m }, slow => {
    slow.query("GET /months/:month", show_table)
    slow.query("GET /months/:month/pairs/:a/:b", show_pair)
  })
}

data Next is Json { party: Text, action: Action }

fn next(pair: Pair, step: Step) -> Next {
  Next { party: step.party.name_in(pair), action: step.action }
}

// One row of the table.
data Summary is Json {
  companies: [Code; 2],
  totals: Flat<Totals>,
  limit: Money,
  is_over_limit: Bool,
  open_differences: Int,
  next: Next?,
}

fn summary(month: Month, pair: Pair, statement: Statement) -> Summary {
  step = turns.obstacle(statement.standing(month, pair)) else Step { party: :first, action: :close }
  Summary {
    companies: [pair.first, pair.second],
    totals: Flat(statement.totals),
    limit: month.limit(),
    is_over_limit: statement.totals.gross_unexplained > month.limit(),
    open_differences: statement.open_count(),
    next: next(pair, step),
  }
}

data Table is Json { month: YearMonth, currency: Currency, pairs: List<Summary> }

// A controller gets every pair, and an accountant those that their company is in.
fn show_table(viewer: Viewer, edit tx: Tx, month: YearMonth) -> Table {
  shared = months.load(edit tx, month)
  trading = trading_pairs(edit tx, viewer, shared)
  var pairs = List<Summary>()
  for pair in shared.pairs(viewer) {
    has_lines = trading.has(Codes { first: pair.first, second: pair.second })
    statement = if has_lines {
      statements.work_out(edit tx, shared, pair)
    } else {
      statements.empty()
    }

    pairs.push(summary(shared, pair, statement))
  }

  Table { month, currency: shared.policy.currency, pairs }
}

data Codes is Row { first: Text, second: Text }

// In a large group most pairs never trade, so this saves a query for each of those.
fn trading_pairs(edit tx: Tx, viewer: Viewer, month: Month) -> Set<Codes> {
  Set.of(tx.all<Codes>("""
    select least(one.code, other.code) as first, greatest(one.code, other.code) as second
    from {access.companies()} one, {access.companies()} other, lateral (
      select from {access.lines_seen_by(viewer)}
      where line.company = one.code and line.counterparty = other.code
        and line.date <= {month.name.last_day()}
      limit 1) any_line
    """))
}

type PageSize = Int where 1 <= it <= 1000
data Paging is http.Query { offset: Size = 0, limit: PageSize = 100 }

data PairReport is Json { summary: Flat<Summary>, count: Int, differences: List<DifferenceView> }

fn show_pair(
  viewer: Viewer,
  edit tx: Tx,
  month: YearMonth,
  a: Str,
  b: Str,
  paging: Paging,
) -> PairReport {
  shared = months.load(edit tx, month)
  pair = shared.pair(viewer, a, b)
  statement = statements.work_out(edit tx, shared, pair)
  all = statement.differences
  page = all[min(paging.offset, all.size)..].first_items(paging.limit)
  PairReport {
    summary: Flat(summary(shared, pair, statement)),
    count: all.size,
    differences: page.map(found => statement.view(found)),
  }
}
