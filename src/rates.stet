// The controller's exchange rates. Each holds from its date until that currency's next one.
import error
import json { Json }
import sql { Row }
import time { Date }
import server/db { Page, Tx }
import server/http { SignedIn }
import server/owned
import server/verbs { Verbs }
import ./access { Controller }
import ./group
import ./money { Currency, Rate }

pub fn add_routes(edit router: http.Router<Text>) {
  router.query("GET /rates/:currency", list_rates)
  router.with(http.Options { max_body: 1_000_000 }, large => large.change("PUT /rates", publish))
}

data DatedRate is Json, Row { currency: Currency, date: Date, rate: Rate }

// Some currencies' rates, each in order of date.
pub type Rates { group_currency: Currency, by_currency: Map<Text, List<DatedRate>> }

pub fn load(edit tx: Tx, group_currency: Currency, currencies: [Text]) -> Rates {
  rows = tx.all<DatedRate>(
    "select * from {access.rates()} where currency = any({currencies}) order by date"
  )
  Rates { group_currency, by_currency: rows.group_by(row => Text(row.currency)) }
}

fn Rates.latest(self, currency: Currency, date: Date) -> DatedRate? {
  if currency == @group_currency { return DatedRate { currency, date, rate: 1 } }
  history = try @by_currency.get(currency)
  history.get(history.partition_point(each => each.date <= date) - 1)
}

pub fn Rates.on(self, currency: Currency, date: Date) -> Rate? { @latest(currency, date)?.rate }

pub fn Rates.has_one_dated(self, currency: Currency, date: Date) -> Bool {
  @latest(currency, date)?.date == date
}

fn list_rates(
  _: SignedIn<Text>,
  edit tx: Tx,
  currency: Currency,
  paging: owned.Wanted<1000>,
) -> Page<DatedRate> {
  tx.page<DatedRate>(access.rates().where("currency = {currency}"), "date", paging.page())
}

data NewRates is Json { rates: List<DatedRate> }

// A rate for a date that already has one replaces it.
fn publish(controller: Controller, edit tx: Tx, new: NewRates) {
  group_currency = group.policy(edit tx).currency
  var seen = Set<(Text, Date)>()
  for at, rate in new.rates {
    if rate.currency == group_currency {
      fail error.with_field(error.bad_request("is the group's own"), "rates[{at}].currency")
    }

    if not seen.add((copy rate.currency, rate.date)) {
      fail error.with_field(error.bad_request("is listed twice"), "rates[{at}].date")
    }
  }

  _ = tx.insert_all(
    access.rates_to_publish(controller),
    new.rates,
    on_conflict: "(currency, date) do update set rate = excluded.rate",
  )
}
