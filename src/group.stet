// The group's currency, its limit and its tolerance for rates.
import error
import json { Json }
import sql { Row }
import server/db { Tx }
import server/http { SignedIn }
import server/verbs { Verbs }
import ./access { Controller }
import ./money { Currency, Limit, Tolerance }

pub fn add_routes(edit router: http.Router<Text>) {
  router.query("GET /group", show_policy)
  router.change("PUT /group", set_policy)
}

pub data Policy is Json, Row {
  currency: Currency,
  unexplained_limit: Limit,
  rate_tolerance: Tolerance,
}

pub fn policy(edit tx: Tx) -> Policy {
  tx.one<Policy>("select * from {access.policy()}")
    else fail error.conflict("the controller hasn't set up the group", code: "group_not_set_up")
}

fn show_policy(_: SignedIn<Text>, edit tx: Tx) -> Policy { policy(edit tx) }

const first_tolerance: Tolerance = 5

data NewPolicy is Json { currency: Currency, unexplained_limit: Limit, rate_tolerance: Tolerance? }

// Every rate and every closed month is in the group's currency, so that's only set once.
fn set_policy(controller: Controller, edit tx: Tx, new: NewPolicy) {
  rows = access.policy_to_set(controller)
  saved = tx.one<Policy>("select * from {rows}")
  rate_tolerance = new.rate_tolerance else saved?.rate_tolerance else first_tolerance
  before = saved else return tx.insert(rows, Policy {
    currency: new.currency,
    unexplained_limit: new.unexplained_limit,
    rate_tolerance,
  })

  if before.currency != new.currency {
    fail error.conflict("the group's currency can't be changed", code: "currency_fixed")
  }

  tx.execute(
    "update {rows} set unexplained_limit = {new.unexplained_limit}, rate_tolerance = {rate_tolerance}"
  )
}
