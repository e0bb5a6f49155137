// These play a month twice, with different dealings between DE and FR. IT trades with both, and has
// to get the same replies from every route, byte for byte.
//
// server/two_worlds would find the requests by itself, but it tries every three words that it has
// seen as a month and a pair, which takes minutes for even one line.
import keys
import server/scenarios
import ./scenes {
  accountant_of, adjust, adjustment_json, answer, answer_json, choice_json, choose, close_month,
  controller, line_id, line_json, lines_json, submit_all, upload_all, with_three_sisters, withdraw,
  withdrawal_json,
}

with scenarios
with Keys, keys.KeyChecks = scenes.server_keys()

// The ids of a line and of a difference, for the routes that take one.
data Ids { line: Int, difference: Text }

// Uses every route that changes two companies' books. Each pair has the same references and dates,
// so a mix-up would put their lines together.
fn trade(seller: Str, buyer: Str, billed: Int) -> Ids {
  (sells, buys) = (accountant_of(seller), accountant_of(buyer))
  upload_all(sells, [
    "{buyer}1,{buyer},sale,A,2027-01-10,{billed}",
    "{buyer}2,{buyer},sale,B,2027-01-10,5",
    "{buyer}3,{buyer},sale,C,2027-02-10,5",
  ])
  upload_all(buys, ["{seller}1,{seller},purchase,Y,2027-01-10,10"])
  expect adjust(buys, "{seller}2,{seller},purchase,X,2027-01-31,1").status() == 201
  expect withdraw(sells, ["{buyer}2"]).status() == 204

  choose(buys, ["{seller}1"], "A")
  pair = "/months/2027-01/pairs/{seller}/{buyer}"
  difference = buys.get(pair).text_at("differences.0.id")
  expect answer(buys, pair, difference, seller).status() == 204
  Ids { line: line_id(buyer, "{seller}1"), difference }
}

// The paths and bodies that IT sends to a route. A route that's added has to be listed here.
fn probes(route: Str, pattern: Str, ids: [Ids], round: Int) -> List<(Text, Text)> {
  months: List<Text> = ["2027-01", "2027-02"]
  pairs = months.flat_map(month => {
    ["DE/FR", "FR/DE", "DE/IT", "IT/FR"].map(pair => "/months/{month}/pairs/{pair}")
  })

  // FR1 is the number of one of the hidden lines.
  (new, date) = ("new{round}", "2027-02-15")
  match route {
    "GET /lines" => [
      "", "?limit=1", "?company=DE", "?counterparty=FR",
      "?company=DE&counterparty=FR&month=2027-01",
    ].map(query => ("/lines{query}", Text()))
    "GET /months/:month" => months.map(month => ("/months/{month}", Text()))
    "GET /months/:month/pairs/:a/:b" =>
      pairs.flat_map(pair => [(copy pair, Text()), ("{pair}?offset=1&limit=1", Text())])
    "PUT /months/:month/pairs/:a/:b/answers/:difference" => pairs.flat_map(
      pair => ids.map(id => ("{pair}/answers/{id.difference}", answer_json(pair.last_bytes(2))))
    )
    "PUT /lines/:id/pairing" => ids.map(id => ("/lines/{id.line}/pairing", choice_json("A")))
    "DELETE /lines/:id/pairing" => ids.map(id => ("/lines/{id.line}/pairing", Text()))
    "POST /lines" => [(pattern, lines_json(line_json("{new}a,DE,purchase,X,{date},1")))]
    "POST /lines/csv" => [
      (pattern, "number,counterparty,side,reference,date,amount\n{new}b,FR,sale,A,{date},5\n"),
    ]
    "POST /adjustments" => [(pattern, adjustment_json("{new}c,FR,purchase,X,{date},1"))]
    "POST /withdrawals" =>
      ["FR3", "{new}a"].map(number => (Text(pattern), withdrawal_json([Text(number)])))
    "POST /months/:month/submit" | "POST /months/:month/close" => [
      (pattern.replace(":month", "2027-01"), ""),
    ]
    "GET /group" | "PUT /group" | "GET /companies" | "POST /companies" | "GET /accounts"
      | "POST /accounts" | "POST /accounts/:id/token" | "DELETE /accounts/:id/token"
      | "GET /rates/:currency" | "PUT /rates" | "POST /months/:month/reopen/:company"
      | "GET /healthz" => [(plain_path(pattern), "")]
    else => panic("{route} has no probes")
  }
}

fn plain_path(pattern: Str) -> Text {
  pattern
    .replace(":id", "2")
    .replace(":currency", "USD")
    .replace(":month", "2027-01")
    .replace(":company", "DE")
}

// Returns all that IT is sent when it tries every route.
fn tour(ids: [Ids], round: Int) -> List<Text> {
  var seen = List<Text>()
  for (method, pattern) in scenarios.served_routes() {
    for (path, body) in probes("{method} {pattern}", pattern, ids, round) {
      reply = accountant_of("IT")
        .call(method, path, body, if path == "/lines/csv" { :text } else { :json })
      expect reply.status() < 500
      seen.push("{method} {path}: {reply.status()} {reply.body}")
    }
  }

  seen
}

// Returns what IT is sent while January is open, once it has closed that, and once everyone has
// tried to. `billed` is what DE bills FR, if they trade. IT is assumed to have guessed `hidden`.
fn outsider_view(billed: Int?, sisters_close: Bool, edit hidden: List<Ids>) -> List<Text> {
  var seen = List<Text>()
  with_three_sisters(() => {
    if billed is some(amount) {
      ids = trade("DE", "FR", amount)
      if hidden.is_empty() { hidden.push(ids) }

      // This could be the sale that's missing for IT's adjustment.
      upload_all(accountant_of("DE"), ["FR4,FR,sale,X,2027-01-31,1"])
    }

    ids = hidden + [trade("DE", "IT", 30), trade("IT", "FR", 20)]
    expect controller().get("/months/2027-01/pairs/DE/IT").contains("booked_elsewhere")
      == (billed is not none)
    seen += tour(ids, 1)

    sisters = ["DE", "FR"].map(code => accountant_of(code))
    submit_all(sisters)
    seen += tour(ids, 2)
    expect close_month(accountant_of("IT")).status() == 204

    if sisters_close {
      for each in sisters { expect close_month(each).status() == 204 }
    }

    seen += tour(ids, 3)
  })

  seen
}

fn expect_same_view(billed: Int, instead: Int?, sisters_close: Bool) {
  var hidden = List<Ids>()
  one = outsider_view(billed, sisters_close, edit hidden)
  other = outsider_view(instead, sisters_close, edit hidden)
  expect one.size == other.size
  for at, reply in one { expect reply == other[at] }
}

test "I can't tell whether my sisters trade with each other, or are over their limit" {
  set_time_limit(2m)
  expect_same_view(900, instead: each(none, 12), sisters_close: false)
}

// Everyone sees who has closed, and so that its pairs were within the limit.
test "I can't tell what my sisters closed the month on, or what they carried forward" {
  set_time_limit(2m)
  expect_same_view(40, instead: each(none, 12), sisters_close: true)
}
