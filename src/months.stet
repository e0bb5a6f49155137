// What all of a month's pairs share: the companies, the rates and the limit.
import error
import time { Date, YearMonth }
import server/db { Tx }
import ./access { Pair, Viewer }
import ./companies { Company }
import ./entries { Period }
import ./group { Policy }
import ./money { Money }
import ./rates { Rates }

pub data Month {
  name: YearMonth,
  policy: Policy,
  companies: Map<Text, Company>,  // those that have joined by then, in order of code
  rates: Rates,  // for their currencies, and for the bills of each pair that's been worked out
}

pub fn load(edit tx: Tx, name: YearMonth) -> Month {
  policy = group.policy(edit tx)
  var joined = companies.by_code(edit tx)
  joined.retain((_, company) => company.first_month <= name)
  known = rates.load(edit tx, policy.currency, joined.map((_, company) => Text(company.currency)))
  Month { name, policy, companies: joined, rates: known }
}

pub fn Month.company(self, code: Str) -> read Company {
  @companies.get(code) else panic("a pair is made of the month's companies")
}

// Fails with 404 unless these are two of the month's companies, and the viewer may see their pair.
pub fn Month.pair(self, viewer: Viewer, a: Str, b: Str) -> Pair {
  (one, other) = (error.found(@companies.get(a)?.code), error.found(@companies.get(b)?.code))
  error.found(access.pair(viewer, one, other))
}

// Every pair that the viewer may see.
pub fn Month.pairs(self, viewer: Viewer) -> List<Pair> {
  claim every pair in result { viewer.may_see(pair.first, pair.second) }

  var pairs = List<Pair>()
  for _, one in @companies {
    for _, other in @companies {
      if one.code < other.code and access.pair(viewer, one.code, other.code) is some(pair) {
        pairs.push(pair)
      }
    }
  }

  pairs
}

pub fn Month.limit(self) -> Money { Money.of_limit(@policy.unexplained_limit) }

// The last date whose lines can explain one of this month's differences.
pub fn Month.horizon(self) -> Date { (@name.plus_months(1) else @name).last_day() }

pub fn Month.period_of(self, date: Date) -> Period {
  require date <= @horizon()

  if date < @name.first_day() {
    :earlier
  } else if date <= @name.last_day() {
    :this_month
  } else {
    :next_month
  }
}
