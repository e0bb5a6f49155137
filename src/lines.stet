// A company's sales and purchase lines, as they're stored, listed and paired by hand.
import error
import json { Json }
import sql { Row }
import time { Date, YearMonth }
import server/db { Page, Tx }
import server/http
import server/owned
import server/verbs { Verbs }
import ./access { Accountant, Viewer }
import ./companies { Code }
import ./entries { Side }
import ./money { Amount, Currency }
import ./references { Reference }

pub fn add_routes(edit router: http.Router<Text>) {
  router.query("GET /lines", list_lines)
  router.change("PUT /lines/:id/pairing", choose_pairing)
  router.change("DELETE /lines/:id/pairing", clear_pairing)
}

// A company's own name for a line, which it never uses for another.
pub type Number = Text where 1 <= it.char_count() <= 100

pub type Reason = Text
  where not it.is_blank() and it.char_count() <= 2000, "must have 1 to 2000 characters"

pub data Line is Json, Row {
  id: Int,
  company: Code,
  number: Number,
  counterparty: Code,
  side: Side,
  reference: Reference,
  date: Date,
  amount: Amount,
  bill_currency: Currency?,  // It has both of these, or neither.
  bill_amount: Amount?,
  added_by: Int,
  pair_with: Text?,
  reason: Text?,  // if it's an adjustment
}

pub fn Line.seller(self) -> Code {
  if @side == :sale { @company } else { @counterparty }
}

pub fn Line.buyer(self) -> Code {
  if @side == :sale { @counterparty } else { @company }
}

data Filter is http.Query { company: Code?, counterparty: Code?, month: YearMonth? }

fn list_lines(
  viewer: Viewer,
  edit tx: Tx,
  filter: Filter,
  paging: owned.Wanted<1000>,
) -> Page<Line> {
  var rows = access.lines_seen_by(viewer)
  if filter.company is some(code) { rows = rows.where("company = {code}") }
  if filter.counterparty is some(code) { rows = rows.where("counterparty = {code}") }
  if filter.month is some(month) {
    rows = rows.where("date between {month.first_day()} and {month.last_day()}")
  }

  tx.page<Line>(rows, "id", paging.page())
}

data Choice is Json { pair_with: Reference }

fn choose_pairing(me: Accountant, edit tx: Tx, id: Int, choice: Choice) {
  set_pairing(me, edit tx, id, choice.pair_with)
}

fn clear_pairing(me: Accountant, edit tx: Tx, id: Int) { set_pairing(me, edit tx, id, none) }

// A line that's carried from a closed month can still be paired, since that month's figures are
// saved.
fn set_pairing(me: Accountant, edit tx: Tx, id: Int, pair_with: Str?) {
  line = error.found(tx.find<Line>(access.own_lines(me), id))
  pair = access.pair(me.viewer(), me.company, line.counterparty) else panic("they're sisters")
  is_settled = tx.one<Bool>("""
    select {id} <> all(carried) from {access.statements_of(pair)}
    where month >= {line.date.year_month()} order by month desc limit 1
    """)
  if is_settled == true {
    fail error.conflict("that line was settled when its month closed", code: "month_closed")
  }

  tx.must_change("update {access.own_lines(me)} set pair_with = {pair_with} where id = {id}")
}
