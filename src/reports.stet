// The routes that show a month's differences.
import format { Flat }
import json { Json }
import time { YearMonth }
import server/db { Tx }
import server/http
import server/verbs { Verbs }
import ./access { Viewer }
import ./months
import ./reconcile { Totals }
import ./statements { DifferenceView }

pub fn add_routes(edit router: http.Router<Text>) {
  router.with(http.Options { cpu: 5s, time_limit: 2m }, slow => {
    slow.query("GET /months/:month/pairs/:a/:b", show_pair)
  })
}

type PageSize = Int where 1 <= it <= 1000
data Paging is http.Query { offset: Size = 0, limit: PageSize = 100 }

data PairReport is Json { totals: Flat<Totals>, count: Int, differences: List<DifferenceView> }

fn show_pair(
  viewer: Viewer,
  edit tx: Tx,
  month: YearMonth,
  a: Str,
  b: Str,
  paging: Paging,
) -> PairReport {
  shared = months.load(edit tx, month)
  statement = statements.work_out(edit tx, shared, shared.pair(viewer, a, b))
  all = statement.differences
  page = all[min(paging.offset, all.size)..].first_items(paging.limit)
  PairReport {
    totals: Flat(statement.totals()),
    count: all.size,
    differences: page.map(found => statement.view(found)),
  }
}
