// Helpers for tests that run the real server beside an empty database, on a simulated network and
// clock. That clock starts on 2027-03-01.
import json
import keys { FakeKeys }
import sql
import server/db { Schema }
import server/scenarios { Reply, TestClient, as_user }
import server/test_db
import ./database
import ./main as server

const admin_token: Str = "the admin's token for tests"

// The test database accepts any client, so its password is empty.
pub fn server_keys() -> FakeKeys {
  FakeKeys.with_keys([("DATABASE_URL", "".bytes), ("ADMIN_TOKEN", admin_token.bytes)])
}

pub fn with_server(scene: fn()) { test_db.run(server.main, database.Migrations.steps, scene) }

pub fn with_rows(rows: Sql, scene: fn()) {
  test_db.run(server.main, database.Migrations.steps, inserts: [rows], scene)
}

fn with_token(name: Str, token: Str) -> TestClient {
  as_user(name).with_header("authorization", "Bearer {token}")
}

pub fn controller() -> TestClient { with_token("controller", admin_token) }

pub fn is_refused(reply: Reply, status: Int, code: Str) -> Bool {
  reply.status() == status and reply.text_at("code") == code
}

pub fn set_limit(limit: Str) {
  policy = json.object().put("currency", "EUR").put("unexplained_limit", limit).finish()
  expect controller().put("/group", policy).status() == 204
}

// This also puts the limit at 50.
pub fn set_tolerance(percent: Str) -> Reply {
  policy = json.object().put("currency", "EUR").put("unexplained_limit", 50)
  controller().put("/group", policy.put("rate_tolerance", percent).finish())
}

// Runs a scene in a group that reports in euros, with a limit of 50.
pub fn with_group(scene: fn()) {
  with_server(() => {
    set_limit("50")
    scene()
  })
}

// Like `with_group`, but with DE, FR and IT already stored, which is much quicker than adding them.
// Each one's accountant has its code as a token.
pub fn with_three_sisters(scene: fn()) { with_rows(three_sisters, scene) }

const three_sisters: Sql = """
  insert into policy (currency, unexplained_limit) values ('EUR', 50);
  insert into company (code, name, currency, decimals, first_month, ordinal)
    select code, code, 'EUR', 2, '2027-01', ordinal
    from unnest(array['DE', 'FR', 'IT']) with ordinality sister (code, ordinal);
  insert into account (name, role, company, token_hash)
    select code, 'accountant', code, sha256(code::bytea) from company order by code
  """

pub fn accountant_of(code: Str) -> TestClient { with_token(code, code) }

pub fn new_accountant(name: Str, company: Str) -> TestClient {
  account = json.object().put("name", name).put("role", "accountant").put("company", company)
  new_account(name, account.finish())
}

pub fn new_controller(name: Str) -> TestClient {
  new_account(name, json.object().put("name", name).put("role", "controller").finish())
}

fn new_account(name: Str, account: Str) -> TestClient {
  id = controller().post("/accounts", account).int_at("id")
  with_token(name, controller().post("/accounts/{id}/token", "").text_at("token"))
}

// Adds a company, and returns its accountant.
pub fn new_company(
  code: Str,
  currency: Str = "EUR",
  first_month: Str = "2027-01",
  decimals: Int = 2,
) -> TestClient {
  company = json.object()
    .put("code", code)
    .put("name", "{code} Ltd")
    .put("currency", currency)
    .put("decimals", decimals)
    .put("first_month", first_month)
  expect controller().post("/companies", company.finish()).status() == 201
  new_accountant(code, code)
}

pub fn publish_rate(currency: Str, date: Str, rate: Str) -> Reply {
  new = json.object().put("currency", currency).put("date", date).put("rate", rate).finish()
  controller().put("/rates", "\{\"rates\":[{new}]}")
}

// ## Lines
// A line is written as its CSV row, as in "1,FR,sale,INV-1,2027-01-15,100". That may go on with a
// bill's currency and amount.

const columns: List<Text> = [
  "number", "counterparty", "side", "reference", "date", "amount", "bill_currency", "bill_amount",
]

// The file has as many columns as its first row.
pub fn send(accountant: TestClient, rows: [Str]) -> Reply {
  header = if rows.first() is some(row) { columns[..=row.count(",")] } else { columns[..] }
  accountant.post("/lines/csv", "{header.join(",")}\n{rows.join("\n")}\n", :text)
}

pub fn upload_all(accountant: TestClient, rows: [Str]) {
  expect send(accountant, rows).int_at("added") == rows.size
}

pub fn line_json(row: Str) -> json.Writer {
  var line = json.object()
  for at, cell in row.split(',').list() {
    if cell.is_empty() { continue }
    name = columns[at]
    line = if name.ends_with("amount") { line.raw(name, cell) } else { line.put(name, cell) }
  }

  line
}

pub fn lines_json(take line: json.Writer) -> Text {
  json.object().json_list("lines", [line.finish_raw()]).finish()
}

pub fn adjustment_json(row: Str, reason: Str = "In transit") -> Text {
  line_json(row).put("reason", reason).finish()
}

pub fn adjust(accountant: TestClient, row: Str, reason: Str = "In transit") -> Reply {
  accountant.post("/adjustments", adjustment_json(row, reason))
}

pub fn withdrawal_json(numbers: [Text]) -> Text { json.object().texts("numbers", numbers).finish() }

pub fn withdraw(accountant: TestClient, numbers: [Text]) -> Reply {
  accountant.post("/withdrawals", withdrawal_json(numbers))
}

// Returns the id of one of a company's first thousand lines.
pub fn line_id(company: Str, number: Str) -> Int {
  listed = controller().get("/lines?company={company}")
  for at in 0..listed.int_at("items.size") {
    if listed.text_at("items.{at}.number") == number { return listed.int_at("items.{at}.id") }
  }

  panic("{company} has no line {number}")
}

pub fn pairing_path(company: Str, number: Str) -> Text {
  "/lines/{line_id(company, number)}/pairing"
}

pub fn choice_json(reference: Str) -> Text { json.object().put("pair_with", reference).finish() }

// Pairs the accountant's lines with these numbers by hand.
pub fn choose(accountant: TestClient, numbers: [Str], reference: Str) {
  for number in numbers {
    expect accountant.put(pairing_path(accountant.name, number), choice_json(reference)).status()
      == 204
  }
}

pub fn remove_choice(accountant: TestClient, number: Str) {
  expect accountant.delete(pairing_path(accountant.name, number)).status() == 204
}

// ## Months

pub fn answer_json(must_adjust: Str) -> Text {
  json.object().put("must_adjust", must_adjust).put("note", "See the delivery note").finish()
}

// Says which company has to adjust for a difference. `report` is the path of its pair's report.
pub fn answer(party: TestClient, report: Str, difference: Str, must_adjust: Str) -> Reply {
  party.put("{report}/answers/{difference}", answer_json(must_adjust))
}

// Describes the difference, or the totals, whose fields begin with `path`.
pub fn figures(reply: Reply, path: Str = "") -> Text {
  [difference, timing, exchange, unexplained] = [
    "difference", "timing", "exchange", "unexplained",
  ].map(name => reply.text_at("{path}{name}")) else panic("there are four")
  "{difference} = {timing} late + {exchange} rates + {unexplained}"
}

pub fn submit_all(accountants: [TestClient], month: Str = "2027-01") {
  for each in accountants {
    expect each.post("/months/{month}/submit", "").status() == 204
  }
}

// Who has to do what next, for the table's first pair.
pub fn next_up(month: Str = "2027-01") -> Text {
  report = controller().get("/months/{month}")
  "{report.text_at("pairs.0.next.party")} {report.text_at("pairs.0.next.action")}"
}

pub fn close_month(accountant: TestClient, month: Str = "2027-01") -> Reply {
  accountant.post("/months/{month}/close", "")
}

// ## The database

// Sends a write straight to the database, and returns true if the rule with that name refuses it.
pub fn is_broken(rule: Str, write: sql.Statement) -> Bool {
  with db.Pool = db.new_pool(), db.Db = test_db.of_scene() {
    db.transaction(tx => tx.execute(write)) catch e { return e.operator_message().contains(rule) }
  }

  false
}
