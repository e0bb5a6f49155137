// A company submits a month when its lines are all in, and closes it when it agrees with every
// sister.
import error
import time { YearMonth }
import server/db { Tx }
import server/http
import server/verbs { Verbs }
import ./access { Accountant, Closer, Controller, Pair }
import ./capacity
import ./companies
import ./frozen
import ./months { Month }
import ./refusals
import ./statements
import ./turns { Obstacle, Standing }

pub fn add_routes(edit router: http.Router<Text>) {
  router.change("POST /months/:month/submit", submit)
  router.with(capacity.route_limits, slow => {
    slow.change("POST /months/:month/close", close)
    slow.change("POST /months/:month/reopen/:company", reopen)
  })
}

// This covers the earlier months too. The company can still correct its lines afterward.
fn submit(me: Accountant, edit tx: Tx, month: YearMonth) {
  own = companies.own(edit tx, me)
  if month < own.first_month { fail error.not_found() }
  if time.date(Clock.now()) < month.last_day() {
    fail error.conflict("a month can't be submitted before its last day", code: "month_not_over")
  }

  if not own.has_submitted(month) {
    tx.must_change("update {access.own_company(me)} set submitted_through = {month}")
  }
}

fn close(closer: Closer, edit tx: Tx, month: YearMonth) {
  me = closer.me
  own = companies.own(edit tx, me)
  if month < own.first_month { fail error.not_found() }
  if own.has_closed(month) { return }
  if month.plus_months(-1) is some(before) and own.is_open(before) {
    fail error.conflict("the months before it have to be closed first", code: "earlier_month_open")
  }

  if not own.has_submitted(month) {
    fail error.conflict("submit the month first", code: "not_submitted")
  }

  var shared = months.load(edit tx, month)
  for pair in shared.pairs(me.viewer()) {
    if frozen.outcome(edit tx, pair, month) is none { freeze(edit tx, closer, edit shared, pair) }
  }

  tx.must_change("update {access.own_company(me)} set closed_through = {month}")
}

fn freeze(edit tx: Tx, closer: Closer, edit month: Month, pair: Pair) {
  statement = statements.work_out(edit tx, edit month, pair)
  if turns.obstacle(Standing(statement, month, pair)) is some(obstacle) {
    fail refusals.about(refusal(obstacle), pair.other_than(closer.me.company))
  }

  frozen.save(edit tx, closer, month, pair, statement)
}

fn refusal(obstacle: Obstacle) -> error.Error {
  match obstacle {
    :not_submitted(_) =>
      error.conflict("a sister hasn't submitted the month", code: "sister_not_submitted")
    :no_closing_rates =>
      error.conflict("the rates for the month's last day aren't in", code: "rate_missing")
    :over_limit => error.conflict("too much is unexplained with a sister", code: "over_limit")
    :too_much_to_carry => error.conflict(
      "the open differences with a sister are too large to carry forward",
      code: "too_much_to_carry",
    )
  }
}

// A pair's statement stays frozen until neither company has the month closed. The company has to
// submit the month again, so that a sister can't close before its corrections are in.
fn reopen(controller: Controller, edit tx: Tx, month: YearMonth, company: Str) {
  found = error.found(companies.find(edit tx, company))
  if not found.has_closed(month) or month < found.first_month { return }
  if found.closed_through != month {
    fail error.conflict("the months after it have to be reopened first", code: "later_month_closed")
  }

  before = if month == found.first_month { none } else { month.plus_months(-1) }
  tx.must_change("""
    update {access.companies_to_manage(controller)}
    set closed_through = {before}, submitted_through = {before} where code = {company}
    """)

  still_closed =
    companies.all(edit tx).filter(each => each.has_closed(month)).map(each => Text(each.code))
  tx.execute("""
    delete from {access.all_statements(controller)}
    where month = {month} and {company} in (first, second)
      and first <> all({still_closed}) and second <> all({still_closed})
    """)
}
