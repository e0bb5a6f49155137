// A company submits a month when its lines are all in.
import error
import time { YearMonth }
import server/db { Tx }
import server/http
import server/verbs { Verbs }
import ./access { Accountant }
import ./companies

pub fn add_routes(edit router: http.Router<Text>) {
  router.change("POST /months/:month/submit", submit)
}

// This covers the earlier months too. The company can still correct its lines afterward.
fn submit(me: Accountant, edit tx: Tx, month: YearMonth) {
  own = companies.own(edit tx, me)
  if month < own.first_month { fail error.not_found() }
  if time.date(Clock.now()) < month.last_day() {
    fail error.conflict("a month can't be submitted before its last day", code: "month_not_over")
  }

  if not own.has_submitted(month) {
    tx.must_change("update {access.own_company(me)} set submitted_through = {month}")
  }
}
