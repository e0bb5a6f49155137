// The group's companies.
import error
import json { Json }
import sql { Row }
import time { YearMonth }
import server/db { Tx }
import server/http { SignedIn }
import server/row
import server/verbs { Verbs }
import ./access { Accountant, Controller }
import ./group
import ./money { Currency, Decimals }

pub fn add_routes(edit router: http.Router<Text>) {
  router.query("GET /companies", list_companies)
  router.change("POST /companies", add_company)
}

// The controller's table has a row for every pair, so it grows as the square of this.
const max_companies = 300

pub type Code = Text
  where 1 <= it.size <= 20 and it.bytes.all(byte => byte is 'A'..='Z' | '0'..='9' | '-'),
    "must be 1 to 20 capital letters, digits or hyphens"

// The database numbers companies as they're added, and they're never removed.
pub type Ordinal = Int where 1 <= it <= max_companies

pub type Name = Text where 1 <= it.char_count() <= 200

data NewCompany is Json, Row {
  code: Code,
  name: Name,
  currency: Currency,
  decimals: Decimals = 2,
  first_month: YearMonth,
}

pub data Company is Json, Row {
  code: Code,
  name: Name,
  currency: Currency,
  decimals: Decimals,
  first_month: YearMonth,
  submitted_through: YearMonth?,
  closed_through: YearMonth?,
}

pub fn Company.has_submitted(self, month: YearMonth) -> Bool {
  @submitted_through is some(last) and month <= last
}

pub fn Company.has_closed(self, month: YearMonth) -> Bool {
  @closed_through is some(last) and month <= last
}

pub fn Company.is_open(self, month: YearMonth) -> Bool {
  month >= @first_month and not @has_closed(month)
}

pub fn all(edit tx: Tx) -> List<Company> {
  tx.all<Company>("select * from {access.companies()} order by code")
}

pub fn by_code(edit tx: Tx) -> Map<Text, Company> {
  Map.of(all(edit tx), company => (Text(company.code), copy company))
}

pub fn find(edit tx: Tx, code: Str) -> Company? {
  tx.one<Company>("select * from {access.companies()} where code = {code}")
}

pub fn own(edit tx: Tx, me: Accountant) -> Company { row.required(find(edit tx, me.company)) }

data Numbered is Row { code: Code, ordinal: Ordinal }

pub fn ordinals(edit tx: Tx) -> Map<Code, Ordinal> {
  rows = tx.all<Numbered>("select code, ordinal from {access.companies()}")
  Map.of(rows, each => (copy each.code, each.ordinal))
}

data Listed is Json { items: List<Company> }

fn list_companies(_: SignedIn<Text>, edit tx: Tx) -> Listed { Listed { items: all(edit tx) } }

fn add_company(controller: Controller, edit tx: Tx, new: NewCompany) -> http.Response {
  _ = group.policy(edit tx)
  if find(edit tx, new.code) is not none {
    fail error.conflict("another company has that code", code: "code_taken")
  }

  if row.required(tx.one<Int>("select count(*) from {access.companies()}")) >= max_companies {
    fail error.conflict("a group can have {max_companies} companies", code: "too_many_companies")
  }

  tx.insert(access.companies_to_manage(controller), new)
  http.empty(201)
}
