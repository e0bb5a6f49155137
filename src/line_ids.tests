import keys
import sql
import server/db { Schema }
import server/scenarios
import server/test_db
import ./database
import ./main as server
import ./scenes {
  accountant_of, is_refused, line_id, new_company, send, upload_all, with_three_sisters, withdraw,
}

with scenarios
with Keys, keys.KeyChecks = scenes.server_keys()

test "a company counts its lines with each sister, and never uses an id again" {
  with_three_sisters(() => {
    de = accountant_of("DE")
    upload_all(de, [
      "a,IT,sale,A,2027-01-15,1", "b,FR,sale,A,2027-01-15,1", "c,IT,sale,B,2027-01-15,1",
    ])
    expect ["a", "b", "c"].map(number => line_id("DE", number))
      == [1_003_000_000_001, 1_002_000_000_001, 1_003_000_000_002]

    expect withdraw(de, ["c"]).status() == 204
    upload_all(de, ["c,IT,sale,B,2027-01-15,2"])
    expect line_id("DE", "c") == 1_003_000_000_003
  })
}

test "a company that has used up its ids with one sister doesn't take another's" {
  with_three_sisters(() => {
    de = accountant_of("DE")
    with db.Pool = db.new_pool(), db.Db = test_db.of_scene() {
      _ = db.execute("insert into line_count values ('DE', 'FR', 999999998)")
    }

    two = ["a,FR,sale,A,2027-01-15,1", "b,FR,sale,B,2027-01-15,1"]
    expect is_refused(send(de, two), 409, "too_many_lines")
    upload_all(de, [two[0], "c,IT,sale,A,2027-01-15,1"])
    expect line_id("DE", "a") == 1_002_999_999_999
  })
}

const from_one_sequence: Sql = """
  insert into policy (currency, unexplained_limit) values ('EUR', 50);
  insert into company (code, name, currency, decimals, first_month)
    values ('FR', 'FR', 'EUR', 2, '2027-01'), ('DE', 'DE', 'EUR', 2, '2027-01');
  insert into account (name, role, company, token_hash) values ('DE', 'accountant', 'DE', sha256('DE'));
  insert into line (company, number, counterparty, side, reference, date, amount, added_by)
    values ('DE', 'old', 'FR', 'sale', 'A', '2027-01-15', 1, 2)
  """

// How many migrations there were before companies had ordinals.
const steps_before_ordinals = 19

test "lines that were stored before keep their ids" {
  steps = database.Migrations.steps[..steps_before_ordinals]
  test_db.run(server.main, steps, inserts: [from_one_sequence], () => {
    upload_all(accountant_of("DE"), ["new,FR,sale,A,2027-01-15,1"])
    upload_all(new_company("AT"), ["first,DE,sale,A,2027-01-15,1"])
    expect line_id("DE", "old") == 1 and line_id("DE", "new") == 1_002_000_000_001
    expect line_id("AT", "first") == 3_001_000_000_001
  })
}
