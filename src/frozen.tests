import keys
import sql
import server/db { Schema }
import server/scenarios
import server/test_db
import ./database
import ./main as server
import ./november { buy, close, de, fr, report, sell, with_november }
import ./scenes { controller, upload_all }

with scenarios
with Keys, keys.KeyChecks = scenes.server_keys()

const without_pieces: Sql = """
  insert into policy (currency, unexplained_limit) values ('EUR', 50);
  insert into company (code, name, currency, decimals, first_month, ordinal)
    values ('DE', 'DE', 'EUR', 2, '2027-01', 1), ('FR', 'FR', 'EUR', 2, '2027-01', 2);
  insert into frozen_statement values ('DE', 'FR', '2027-01', 0.00, 0.00, 0.00, 0.00, 0.00, 50.00, 0, 3);
  insert into frozen_difference
    select 'DE', 'FR', '2027-01', n, json_build_array(n)::text from generate_series(0, 2) n
  """

const steps_before_pieces = 33

test "differences that were frozen whole are shown as they were, a page at a time" {
  steps = database.Migrations.steps[..steps_before_pieces]
  test_db.run(server.main, steps, inserts: [without_pieces], () => {
    for (query, expected) in [("", "[[0],[1],[2]]"), ("?offset=1&limit=1", "[[1]]")] {
      shown = controller().get("/months/2027-01/pairs/DE/FR{query}")
      expect shown.json_at("differences") == expected
    }
  })
}

// A piece has 10,000 lines.
test "a difference that fills one piece, or just needs two, is shown whole, frozen or not" {
  set_time_limit(2m)
  sales = each(9999, 10_000)
  with_november(() => {
    rows = List.filled_by(sales, n => "{n},FR,sale,A,2026-11-03,1")
    upload_all(de, rows)
    sell(de, fr, ["B 7"])
    buy(fr, de, ["A {sales - 20}"])

    queries = ["", "?limit=1", "?offset=1"]
    pages = queries.map(query => report("DE/FR{query}").json_at("differences"))
    shown = report("DE/FR")
    expect shown.int_at("count") == 2 and shown.int_at("differences.0.lines.size") == sales + 1
    expect shown.text_at("differences.0.unexplained") == "20.00"
    expect shown.text_at("differences.1.lines.0.reference") == "B"
    for at in 0..2 {
      expect pages[1 + at] == "[{shown.json_at("differences.{at}")}]"
    }

    expect close(de).status() == 204
    expect queries.map(query => report("DE/FR{query}").json_at("differences")) == pages
  })
}
