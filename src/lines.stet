// A company's sales and purchase lines, as they're stored and listed.
import json { Json }
import sql { Row }
import time { Date, YearMonth }
import server/db { Page, Tx }
import server/http
import server/owned
import server/verbs { Verbs }
import ./access { Viewer }
import ./companies { Code }
import ./entries { Side }
import ./money { Amount }
import ./references { Reference }

pub fn add_routes(edit router: http.Router<Text>) { router.query("GET /lines", list_lines) }

// A company's own name for a line, which it never uses for another.
pub type Number = Text where 1 <= it.char_count() <= 100

pub type Reason = Text
  where not it.is_blank() and it.char_count() <= 2000, "must have 1 to 2000 characters"

pub data Line is Json, Row {
  id: Int,
  company: Code,
  number: Number,
  counterparty: Code,
  side: Side,
  reference: Reference,
  date: Date,
  amount: Amount,
  added_by: Int,
  reason: Text?,  // if it's an adjustment
}

pub fn Line.seller(self) -> Code {
  if @side == :sale { @company } else { @counterparty }
}

pub fn Line.buyer(self) -> Code {
  if @side == :sale { @counterparty } else { @company }
}

data Filter is http.Query { company: Code?, counterparty: Code?, month: YearMonth? }

fn list_lines(
  viewer: Viewer,
  edit tx: Tx,
  filter: Filter,
  paging: owned.Wanted<1000>,
) -> Page<Line> {
  var rows = access.lines_seen_by(viewer)
  if filter.company is some(code) { rows = rows.where("company = {code}") }
  if filter.counterparty is some(code) { rows = rows.where("counterparty = {code}") }
  if filter.month is some(month) {
    rows = rows.where("date between {month.first_day()} and {month.last_day()}")
  }

  tx.page<Line>(rows, "id", paging.page())
}
