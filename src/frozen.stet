// When the first company of a pair closes a month, their statement is saved as it stands. From then
// on that's what is shown, and what the second company closes on.
import json { RawJson }
import sql { Row }
import time { YearMonth }
import server/db { Tx }
import ./access { Closer, Pair, Viewer }
import ./companies { Code }
import ./money { Currency }
import ./months { Month }
import ./reconcile
import ./statements { Outcome, Statement }

pub data Key is Row { first: Code, second: Code, month: YearMonth }

pub fn key(pair: Pair, month: YearMonth) -> Key {
  Key { first: pair.first, second: pair.second, month }
}

data StatementRow is Row { key: Key, outcome: Outcome }

data NewStatement is Row {
  key: Key,
  outcome: Outcome,
  carried: List<Int>,
  bill_currencies: List<Currency>,
}

data DifferenceRow is Row { key: Key, position: Int, shown: Text }

pub fn save(edit tx: Tx, closer: Closer, month: Month, pair: Pair, statement: Statement) {
  proved require reconcile.gross_unexplained(statement.differences)
    <= month.policy.unexplained_limit.units
  proved require statement.can_be_carried()

  saved_as = key(pair, month.name)
  row = NewStatement {
    key: saved_as,
    outcome: statement.outcome(month),
    carried: statement.lines_to_carry(),
    bill_currencies: statement.bill_currencies(),
  }

  tx.insert(access.own_statements(closer), row)

  var rows = List<DifferenceRow>()
  for position, found in statement.differences {
    rows.push(DifferenceRow {
      key: saved_as,
      position,
      // It has no marks, since the lines that they'd name could still be withdrawn.
      shown: json.encode(statement.view(found, pair, marks: Map())),
    })
  }

  _ = tx.insert_all(access.own_differences(closer), rows)
}

pub fn outcome(edit tx: Tx, pair: Pair, month: YearMonth) -> Outcome? {
  tx.one<Outcome>("select * from {access.statements_of(pair)} where month = {month}")
}

pub fn outcomes(edit tx: Tx, viewer: Viewer, month: YearMonth) -> Map<Key, Outcome> {
  rows =
    tx.all<StatementRow>("select * from {access.statements_seen_by(viewer)} where month = {month}")
  Map.of(rows, row => (copy row.key, row.outcome))
}

pub fn differences(
  edit tx: Tx,
  pair: Pair,
  month: YearMonth,
  offset: Int,
  limit: Int,
) -> List<RawJson> {
  tx.all<Text>("""
    select shown from {access.differences_of(pair)}
    where month = {month} and position >= {offset} order by position limit {limit}
    """)
    .map(text => RawJson.read_json(text) else panic("it was saved as JSON"))
}
