// The controller's exchange rates. Each holds from its date until that currency's next one.
import error
import json { Json }
import sql { Row }
import time { Date, YearMonth }
import server/db { Page, Tx }
import server/http { SignedIn }
import server/owned
import server/verbs { Verbs }
import ./access { Controller }
import ./group
import ./money { Currency, Rate }

pub fn add_routes(edit router: http.Router<Text>) {
  router.query("GET /rates/:currency", list_rates)
  router.with(http.Options { max_body: 1_000_000 }, large => large.change("PUT /rates", publish))
}

data DatedRate is Json, Row { currency: Currency, date: Date, rate: Rate }

// Some currencies' rates, each in order of date.
pub type Rates { group_currency: Currency, by_currency: Map<Text, List<DatedRate>> }

pub fn load(edit tx: Tx, group_currency: Currency, currencies: [Text]) -> Rates {
  rows = tx.all<DatedRate>(
    "select * from {access.rates()} where currency = any({currencies}) order by date"
  )
  Rates { group_currency, by_currency: rows.group_by(row => Text(row.currency)) }
}

// Loads any of these currencies that it doesn't have yet.
pub fn Rates.include(edit self, edit tx: Tx, currencies: Set<Text>) {
  missing = currencies.keys().filter(each => each != @group_currency and not @by_currency.has(each))
  if missing.is_empty() { return }
  for currency, history in load(edit tx, @group_currency, missing).by_currency {
    @by_currency[currency] = history
  }
}

fn Rates.latest(self, currency: Currency, date: Date) -> DatedRate? {
  if currency == @group_currency { return DatedRate { currency, date, rate: 1 } }
  history = try @by_currency.get(currency)
  history.get(history.partition_point(each => each.date <= date) - 1)
}

pub fn Rates.on(self, currency: Currency, date: Date) -> Rate? { @latest(currency, date)?.rate }

pub fn Rates.has_one_dated(self, currency: Currency, date: Date) -> Bool {
  @latest(currency, date)?.date == date
}

fn list_rates(
  _: SignedIn<Text>,
  edit tx: Tx,
  currency: Currency,
  paging: owned.Wanted<1000>,
) -> Page<DatedRate> {
  tx.page<DatedRate>(access.rates().where("currency = {currency}"), "date", paging.page())
}

data NewRates is Json { rates: List<DatedRate> }

// A rate for a date that already has one replaces it.
fn publish(controller: Controller, edit tx: Tx, new: NewRates) {
  group_currency = group.policy(edit tx).currency
  known = load(edit tx, group_currency, new.rates.map(each => Text(each.currency)))
  last_used = last_frozen_months(controller, edit tx)
  var seen = Set<(Text, Date)>()
  for at, rate in new.rates {
    if rate.currency == group_currency {
      fail error.with_field(error.bad_request("is the group's own"), "rates[{at}].currency")
    }

    if not seen.add((copy rate.currency, rate.date)) {
      fail error.with_field(error.bad_request("is listed twice"), "rates[{at}].date")
    }

    if last_used.get(rate.currency) is some(month)
        and rate.date <= month.last_day()
        and known.on(rate.currency, rate.date) != rate.rate {
      closed =
        error.conflict("is in a month that has been closed on its rates", code: "month_closed")
      fail error.with_field(closed, "rates[{at}].date")
    }
  }

  _ = tx.insert_all(
    access.rates_to_publish(controller),
    new.rates,
    on_conflict: "(currency, date) do update set rate = excluded.rate",
  )
}

data LastUse is Row { currency: Text, month: YearMonth }

// For each currency, the last month in which a frozen statement used its rates. Those have to stay
// as they are, or the group's other pairs would close the same month on different ones.
fn last_frozen_months(controller: Controller, edit tx: Tx) -> Map<Text, YearMonth> {
  rows = tx.all<LastUse>("""
    select used.currency, max(month) as month
    from {access.all_statements(controller)}, unnest(array[first, second]) party, {access.companies()},
      unnest(bill_currencies || company.currency) used (currency)
    where company.code = party and all_differences > 0 group by used.currency
    """)
  Map.of(rows, row => (copy row.currency, row.month))
}
