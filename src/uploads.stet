// An accountant adds, adjusts and withdraws lines on their own company's side. No route here names
// that company, since it's always the caller's.
import csv { Csv }
import error
import format { Flat }
import json { Json }
import sql { Row }
import time { Date }
import unicode
import server/db { Tx }
import server/http { Created }
import server/row
import server/verbs { Verbs }
import ./access { Accountant }
import ./companies { Code, Company }
import ./entries { Side }
import ./group
import ./line_ids
import ./lines { Line, Number, Reason }
import ./money { Amount, Currency }
import ./rates { Rates }
import ./references { Reference }
import ./refusals

pub fn add_routes(edit router: http.Router<Text>) {
  router.with(http.Options { max_body: 10_000_000, cpu: 2s, time_limit: 2m }, large => {
    large.change("POST /lines", upload_json)
    large.change("POST /lines/csv", upload_csv)
    large.change("POST /withdrawals", withdraw)
  })

  router.change("POST /adjustments", adjust)
}

const max_request_lines = 10_000

// A pair's open lines are paired in memory. This is how many one company may have with one sister,
// in the months that it hasn't closed. It doesn't stop an adjustment, which may be needed to close.
const max_open_lines = 50_000

pub data NewLine is Json, Csv, Row {
  number: Number,
  counterparty: Code,
  side: Side,
  reference: Reference,
  date: Date,
  amount: Amount,
  bill_currency: Currency?,
  bill_amount: Amount?,
}

data Upload is Json { lines: List<NewLine> }
data Uploaded is Json { added: Int, unchanged: Int }

fn upload_json(me: Accountant, edit tx: Tx, new: Upload) -> Uploaded {
  upload(me, edit tx, new.lines)
}

fn upload_csv(me: Accountant, edit tx: Tx, body: http.TextBody) -> Uploaded {
  own = companies.own(edit tx, me)
  new = read_csv(body.text, own) catch e {
    fail match e {
      csv.ParseError(bad) => bad.error()
      csv.RecordError(bad) => bad.error()
      error.Error(refusal) => refusal
    }
  }

  upload(me, edit tx, new)
}

fn read_csv(text: Str, own: Company) -> List<NewLine> {
  check_owner(text, own)
  options = csv.RecordOptions { allow_missing: ["bill_currency", "bill_amount"], trim_cells: true }
  csv.decode<NewLine>(text, ',', options)
}

// A column whose cells have to be empty, or else the caller's `own`.
data OwnerColumn { position: Size, name: Text, own: Text }

// Fails if a row names another company or currency.
fn check_owner(text: Str, own: Company) {
  var file = csv.named_reader(text, ','), columns = List<OwnerColumn>()
  for position, heading in file.names {
    name = unicode.trim(heading).lower_ascii()
    if name == "company" { columns.push(OwnerColumn { position, name, own: own.code }) }
    if name == "currency" {
      columns.push(OwnerColumn { position, name, own: own.currency })
    }
  }

  if columns.is_empty() { return }

  var at = 0
  while file.next() {
    for column in columns {
      cell = unicode.trim(file.row[column.position])
      if not cell.is_empty() and not cell.equals_no_case_ascii(column.own) {
        not_mine = error.bad_request("must be empty or your own, on line {file.line}")
        fail error.with_field(not_mine, "lines[{at}].{column.name}")
      }
    }

    // A blank row isn't one of the upload's lines.
    if not file.row.all(cell => cell.is_blank()) { at += 1 }
  }
}

pub data Stored is Row { id: Int, line: NewLine, company: Code, added_by: Int, reason: Text? }

fn add(me: Accountant, edit tx: Tx, new: [NewLine], reason: Str? = none) {
  ids = line_ids.issue(edit tx, me, new.map(line => copy line.counterparty))
  var rows = List<Stored>()
  for at, line in new {
    rows.push(Stored { id: ids[at], line, company: me.company, added_by: me.id, reason })
  }

  _ = tx.insert_all(access.own_lines(me), rows)
}

// Saves all of the lines or none. One that's already stored is skipped, so a file can be sent
// again.
fn upload(me: Accountant, edit tx: Tx, new: [NewLine]) -> Uploaded {
  check_size(new.size)
  checks = Checks(edit tx, me, new)
  var numbers = Set<Text>(), added = List<NewLine>()
  for at, line in new {
    if not numbers.add(line.number) {
      fail error.with_field(error.bad_request("is listed twice"), "lines[{at}].number")
    }

    if checks.is_new(line, prefix: "lines[{at}].") { added.push(line) }
  }

  check_quota(me, edit tx, checks.own, added)
  add(me, edit tx, added)
  Uploaded { added: added.size, unchanged: new.size - added.size }
}

fn check_size(count: Int) {
  if count > max_request_lines {
    fail error.new(413, "a request can have {max_request_lines} lines", code: "too_many_lines")
  }
}

fn check_quota(me: Accountant, edit tx: Tx, own: Company, added: [NewLine]) {
  var open = access.own_lines(me)
  if own.closed_through is some(month) { open = open.where("date > {month.last_day()}") }

  var counts = Map<Code, Int>()
  for each in added { counts.increment(each.counterparty) }
  for sister, count in counts {
    stored = row.required(tx.one<Int>("select count(*) from {open} where counterparty = {sister}"))
    if stored + count > max_open_lines {
      full = error.conflict(
        "you can have {max_open_lines} open lines with a sister",
        code: "too_many_lines",
      )
      fail refusals.about(full, sister)
    }
  }
}

data Adjustment is Json { line: Flat<NewLine>, reason: Reason }
data Adjusted is Json, Row { id: Int }

// An adjustment is one more line, so it joins the document that has its reference.
fn adjust(me: Accountant, edit tx: Tx, new: Adjustment) -> Created<Adjusted> {
  line = new.line.value
  if Checks(edit tx, me, [line]).is_new(line, prefix: "") { add(me, edit tx, [line], new.reason) }

  Created(
    tx.one<Adjusted>(
      "select id from {access.own_lines(me)} where number = {line.number} and reason = {new.reason}"
    ) else fail number_taken(prefix: "")
  )
}

data Withdrawal is Json { numbers: List<Text> }

// Removes all of the lines or none. An adjustment stays on record, so it's undone by another.
fn withdraw(me: Accountant, edit tx: Tx, request: Withdrawal) {
  check_size(request.numbers.size)
  own = access.own_lines(me)
  found = tx.all<Line>("select * from {own} where number = any({request.numbers})")
  stored = Map.of(found, line => (Text(line.number), copy line))
  by_code = companies.by_code(edit tx)
  for at, number in request.numbers {
    field = "numbers[{at}]"
    line = stored.get(number)
      else fail error.with_field(error.bad_request("isn't one of your lines"), field)
    if line.reason is not none {
      fail error.with_field(error.conflict("is an adjustment", code: "is_adjustment"), field)
    }

    check_open(line.date, by_code[line.company], by_code[line.counterparty], field)
  }

  tx.execute("delete from {own} where number = any({request.numbers})")
}

fn check_open(date: Date, own: Company, sister: Company, field: Str) {
  if not own.is_open(date.year_month()) or not sister.is_open(date.year_month()) {
    closed = error.conflict("isn't in a month that's open for both companies", code: "month_closed")
    fail error.with_field(closed, field)
  }
}

fn number_taken(prefix: Str) -> error.Error {
  error.with_field(
    error.conflict("belongs to a different line", code: "number_taken"),
    "{prefix}number",
  )
}

// What new lines are checked against.
type Checks {
  own: Company,
  sisters: Map<Text, Company>,
  rates: Rates,
  stored: Map<Text, NewLine>,  // by number
}

fn Checks.new(edit tx: Tx, me: Accountant, new: [NewLine]) -> Checks {
  var sisters = companies.by_code(edit tx)
  own = sisters.swap_remove(me.company) else panic("an accountant's company exists")
  var currencies = Set.of(
    new.filter_map(line => sisters.get(line.counterparty).map(sister => Text(sister.currency)))
  )
  currencies.add(own.currency)
  for line in new { currencies.add(line.bill_currency else continue) }

  numbers = new.map(line => Text(line.number))
  stored = tx.all<NewLine>("select * from {access.own_lines(me)} where number = any({numbers})")
  Checks {
    own,
    sisters,
    rates: rates.load(edit tx, group.policy(edit tx).currency, currencies.keys()),
    stored: Map.of(stored, line => (Text(line.number), copy line)),
  }
}

// Returns false if this very line is stored already, and fails if it can't be added. `prefix` says
// where it is in the request.
fn Checks.is_new(self, line: NewLine, prefix: Str) -> Bool {
  if @stored.get(line.number) is some(stored) {
    if stored == line { return false }
    fail number_taken(prefix)
  }

  sister = @sisters.get(line.counterparty)
    else fail error.with_field(error.bad_request("isn't a sister company"), "{prefix}counterparty")
  if line.amount.units % money.smallest_unit(@own.decimals) != 0 {
    too_fine = error.bad_request("can have {@own.decimals} decimal places")
    fail error.with_field(too_fine, "{prefix}amount")
  }

  check_bill(line, @own, prefix)
  check_open(line.date, @own, sister, "{prefix}date")

  // Rates are never removed, so every stored line can be converted from then on.
  if @rates.on(@own.currency, line.date) is none or @rates.on(sister.currency, line.date) is none {
    missing =
      error.conflict("is before the first rate of a company's currency", code: "rate_missing")
    fail error.with_field(missing, "{prefix}date")
  }

  if line.bill_currency is some(currency) and @rates.on(currency, line.date) is none {
    missing = error.conflict("has no rate on or before the line's date", code: "rate_missing")
    fail error.with_field(missing, "{prefix}bill_currency")
  }

  true
}

fn check_bill(line: NewLine, own: Company, prefix: Str) {
  if line.bill_currency is none and line.bill_amount is none { return }

  currency =
    error.check_field("{prefix}bill_currency", line.bill_currency, "is needed with a bill_amount")
  field = "{prefix}bill_amount"
  billed = error.check_field(field, line.bill_amount, "is needed with a bill_currency")
  if billed < 0 < line.amount or line.amount < 0 < billed {
    fail error.with_field(error.bad_request("has the opposite sign to the amount"), field)
  }

  if currency == own.currency and billed != line.amount {
    fail error.with_field(error.bad_request("must equal the amount, in your own currency"), field)
  }
}
