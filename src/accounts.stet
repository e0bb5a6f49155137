// A controller adds accounts, and hands out their tokens.
import error
import json { Json }
import sql { Row }
import server/auth
import server/db { Page, Tx }
import server/http { Created, Staff }
import server/owned
import server/row
import server/verbs { Verbs }
import ./access { Role }
import ./companies { Code, Name }

pub fn add_routes(edit router: http.Router<Text>) {
  router.query("GET /accounts", list_accounts)
  router.change("POST /accounts", add_account)

  // A token is never stored, so a retry can't be sent the same one. It gets a new one.
  router.change("POST /accounts/:id/token", replace_token, key: :ignored)
  router.change("DELETE /accounts/:id/token", revoke_token)
}

data Account is Json, Row { id: Int, name: Text, role: Role, company: Text? }

fn list_accounts(
  controller: Staff<Text>,
  edit tx: Tx,
  paging: owned.Wanted<1000>,
) -> Page<Account> {
  tx.page<Account>(access.accounts(controller), "id", paging.page())
}

data NewAccount is Json { name: Name, role: Role, company: Code? }
data Added is Json, Row { id: Int }

fn add_account(controller: Staff<Text>, edit tx: Tx, new: NewAccount) -> Created<Added> {
  error.check(
    (new.role == :accountant) == (new.company is not none),
    "an accountant needs a company, and a controller can't have one",
  )
  if new.company is some(code) {
    _ = error.check_field("company", companies.find(edit tx, code), "isn't in the group")
  }

  Created(row.required(tx.execute_one<Added>("""
    insert into {access.accounts(controller)} (name, role, company)
    values ({new.name}, {new.role}, {new.company}) returning id
    """)))
}

// The account's last token stops working.
fn replace_token(controller: Staff<Text>, edit tx: Tx, id: Int) -> http.Response {
  check_token_is_stored(id)
  token = auth.new_token()
  accounts = access.accounts(controller)
  tx.must_change("update {accounts} set token_hash = {token.hash} where id = {id}")
  http.json_with_token(201, "token", token)
}

fn revoke_token(controller: Staff<Text>, edit tx: Tx, id: Int) {
  check_token_is_stored(id)
  tx.must_change("update {access.accounts(controller)} set token_hash = null where id = {id}")
}

fn check_token_is_stored(id: Int) {
  if id == access.first_controller_id {
    fail error.conflict("change the ADMIN_TOKEN setting instead", code: "token_is_a_setting")
  }
}
