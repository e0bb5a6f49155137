import keys
import sql
import server/db { Schema }
import server/scenarios
import server/test_db
import ./database
import ./main as server
import ./scenes { controller }

with scenarios
with Keys, keys.KeyChecks = scenes.server_keys()

const without_pieces: Sql = """
  insert into policy (currency, unexplained_limit) values ('EUR', 50);
  insert into company (code, name, currency, decimals, first_month, ordinal)
    values ('DE', 'DE', 'EUR', 2, '2027-01', 1), ('FR', 'FR', 'EUR', 2, '2027-01', 2);
  insert into frozen_statement values ('DE', 'FR', '2027-01', 0.00, 0.00, 0.00, 0.00, 0.00, 50.00, 0, 3);
  insert into frozen_difference
    select 'DE', 'FR', '2027-01', n, json_build_array(n)::text from generate_series(0, 2) n
  """

const steps_before_pieces = 33

test "differences that were frozen whole are shown as they were, a page at a time" {
  steps = database.Migrations.steps[..steps_before_pieces]
  test_db.run(server.main, steps, inserts: [without_pieces], () => {
    for (query, expected) in [("", "[[0],[1],[2]]"), ("?offset=1&limit=1", "[[1]]")] {
      shown = controller().get("/months/2027-01/pairs/DE/FR{query}")
      expect shown.json_at("differences") == expected
    }
  })
}
