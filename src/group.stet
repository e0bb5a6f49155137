// The group's currency and its limit.
import error
import json { Json }
import sql { Row }
import server/db { Tx }
import server/http
import server/verbs { Verbs }
import ./access { Controller }
import ./money { Currency, Limit }

pub fn add_routes(edit router: http.Router<Text>) { router.change("PUT /group", set_policy) }

pub data Policy is Json, Row { currency: Currency, unexplained_limit: Limit }

// Every rate and every closed month is in the group's currency, so that's only set once.
fn set_policy(controller: Controller, edit tx: Tx, new: Policy) {
  policy = access.policy_to_set(controller)
  saved = tx.one<Policy>("select * from {policy}") else return tx.insert(policy, new)
  if saved.currency != new.currency {
    fail error.conflict("the group's currency can't be changed", code: "currency_fixed")
  }

  tx.execute("update {policy} set unexplained_limit = {new.unexplained_limit}")
}
