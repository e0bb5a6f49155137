// The proofs in main.stet stop at which rows are asked for. These check what the database then
// does.
import keys
import server/scenarios
import server/test_db
import ./scenes { is_broken, upload_all, with_three_sisters }

with scenarios
with Keys, keys.KeyChecks = scenes.server_keys()

fn greta() -> Accountant { Accountant { id: 2, company: "DE" } }

// Returns how many rows a write changes, or none if it's forbidden.
fn rows_changed(write: sql.Statement) -> Int? {
  with db.Pool = db.new_pool(), db.Db = test_db.of_scene() {
    db.transaction(tx => tx.execute_and_count(write)) catch error.Error { status: 403, .. } {
      return none
    }
  }
}

fn add_line(company: Str, added_by: Int) -> sql.Statement {
  """
    insert into {own_lines(greta())} (company, number, counterparty, side, reference, date, amount, added_by)
    values ({company}, 'new', 'IT', 'sale', 'A', '2027-01-15', 1, {added_by})
    """
}

test "even a statement with no condition reaches only my company's lines" {
  with_three_sisters(() => {
    upload_all(scenes.accountant_of("DE"), ["1,FR,sale,A,2027-01-15,1"])
    upload_all(scenes.accountant_of("FR"), ["1,DE,purchase,A,2027-01-15,1"])
    theirs = test_db.rows("select * from line where company = 'FR'")

    expect rows_changed(add_line("FR", added_by: 3)) is none
    expect rows_changed(add_line("DE", added_by: 2)) == 1
    expect rows_changed("update {own_lines(greta())} set pair_with = 'B'") == 2
    expect rows_changed("delete from {own_lines(greta())}") == 2
    expect test_db.rows("select * from line") == theirs
  })
}

test "the database refuses a line from the controller, a sister's accountant or nobody" {
  with_three_sisters(() => {
    expect is_broken(
      "line_by_own_accountant",
      """
        insert into line (company, number, counterparty, side, reference, date, amount, added_by)
        values ('FR', '1', 'DE', 'sale', 'A', '2027-01-15', 1, {each(1, 2, 99)})
        """,
    )
  })
}
