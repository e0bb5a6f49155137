// The routes that show a month's differences.
import error
import format { Flat }
import json { Json, RawJson }
import sql { Row }
import time { YearMonth }
import server/db { Tx }
import server/http
import server/verbs { Verbs }
import ./access { Pair, Viewer }
import ./capacity
import ./companies { Code }
import ./elsewhere
import ./frozen
import ./money { Currency, Money }
import ./months { Month }
import ./reconcile { Totals }
import ./statements { Outcome, Statement }
import ./turns { Action, Step }
import ./views

pub fn add_routes(edit router: http.Router<Text>) {
  router.with(capacity.route_limits, slow => {
    slow.query("GET /months/:month", show_table)
    slow.query("GET /months/:month/pairs/:a/:b", show_pair)
  })
}

data Next is Json { party: Text, action: Action }

// One row of the table.
data Summary is Json {
  companies: [Code; 2],
  totals: Flat<Totals>,
  limit: Money,
  is_over_limit: Bool,
  open_differences: Int,
  closed_by: List<Code>,
  next: Next?,
}

fn summary(month: Month, pair: Pair, outcome: Outcome, step: Step?) -> Summary {
  both = [copy pair.first, copy pair.second]
  Summary {
    companies: both,
    totals: Flat(outcome.totals),
    limit: outcome.unexplained_limit,
    is_over_limit: outcome.totals.gross_unexplained > outcome.unexplained_limit,
    open_differences: outcome.open_differences,
    closed_by: both.filter(code => month.company(code).has_closed(month.name)),
    next: step.map(each => Next { party: each.party.name_in(pair), action: each.action }),
  }
}

fn open_summary(month: Month, pair: Pair, statement: Statement) -> Summary {
  summary(month, pair, statement.outcome(month), turns.next_step(statement, month, pair))
}

fn frozen_summary(month: Month, pair: Pair, outcome: Outcome) -> Summary {
  summary(month, pair, outcome, turns.closing_step(month, pair))
}

data Table is Json {
  month: YearMonth,
  currency: Currency,
  can_group_report: Bool,
  pairs: List<Summary>,
}

// A controller gets every pair, and an accountant those that their company is in.
fn show_table(viewer: Viewer, edit tx: Tx, month: YearMonth) -> Table {
  var shared = months.load(edit tx, month)
  if shared.companies.is_empty() { fail error.not_found("no company had joined by then") }

  saved = frozen.outcomes(edit tx, viewer, month)
  trading = trading_pairs(edit tx, viewer, shared)
  var pairs = List<Summary>()
  for pair in shared.pairs(viewer) {
    if saved.get(frozen.key(pair, month)) is some(outcome) {
      pairs.push(frozen_summary(shared, pair, outcome))
    } else if trading.has(Codes { first: pair.first, second: pair.second }) {
      statement = statements.work_out(edit tx, edit shared, pair)
      pairs.push(open_summary(shared, pair, statement))
    } else {
      pairs.push(open_summary(shared, pair, statements.empty()))
    }
  }

  Table {
    month,
    currency: shared.policy.currency,
    can_group_report: shared.companies.all((_, company) => company.has_closed(month)),
    pairs,
  }
}

data Codes is Row { first: Text, second: Text }

// In a large group most pairs never trade, so this saves a query for each of those.
fn trading_pairs(edit tx: Tx, viewer: Viewer, month: Month) -> Set<Codes> {
  Set.of(tx.all<Codes>("""
    select least(one.code, other.code) as first, greatest(one.code, other.code) as second
    from {access.companies()} one, {access.companies()} other, lateral (
      select from {access.lines_seen_by(viewer)}
      where line.company = one.code and line.counterparty = other.code
        and line.date <= {month.name.last_day()}
      limit 1) any_line
    """))
}

type PageSize = Int where 1 <= it <= 1000
data Paging is http.Query { offset: Size = 0, limit: PageSize = 100 }

data PairReport is Json { summary: Flat<Summary>, count: Int, differences: List<RawJson> }

fn show_pair(
  viewer: Viewer,
  edit tx: Tx,
  month: YearMonth,
  a: Str,
  b: Str,
  paging: Paging,
) -> PairReport {
  var shared = months.load(edit tx, month)
  pair = shared.pair(viewer, a, b)
  if frozen.outcome(edit tx, pair, month) is some(outcome) {
    return PairReport {
      summary: Flat(frozen_summary(shared, pair, outcome)),
      count: outcome.all_differences,
      differences: frozen.differences(edit tx, pair, month, paging.offset, paging.limit),
    }
  }

  statement = statements.work_out(edit tx, edit shared, pair)
  all = statement.differences
  page = all[min(paging.offset, all.size)..].first_items(paging.limit)
  marks = elsewhere.marks(edit tx, viewer, shared, pair, elsewhere.missing_lines(statement, page))
  PairReport {
    summary: Flat(open_summary(shared, pair, statement)),
    count: all.size,
    differences: page.map(found => views.whole(statement, found, pair, marks)),
  }
}
