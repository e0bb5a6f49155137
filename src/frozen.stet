// When the first company of a pair closes a month, their statement is saved as it stands. From then
// on that's what is shown, and what the second company closes on.
import json { RawJson }
import sql { Row }
import time { YearMonth }
import server/db { Tx }
import ./access { Closer, Pair, Viewer }
import ./carrying
import ./companies { Code }
import ./money { Currency }
import ./months { Month }
import ./reconcile
import ./statements { Outcome, Statement }
import ./views

pub data Key is Row { first: Code, second: Code, month: YearMonth }

pub fn key(pair: Pair, month: YearMonth) -> Key {
  Key { first: pair.first, second: pair.second, month }
}

data StatementRow is Row { key: Key, outcome: Outcome }

data NewStatement is Row {
  key: Key,
  outcome: Outcome,
  carried: List<Int>,
  bill_currencies: List<Currency>,
}

data DifferenceRow is Row { key: Key, position: Int, piece: Int, shown: Text }

pub fn save(edit tx: Tx, closer: Closer, month: Month, pair: Pair, statement: Statement) {
  proved require reconcile.gross_unexplained(statement.differences)
    <= month.policy.unexplained_limit.units
  proved require statement.can_be_carried()

  saved_as = key(pair, month.name)
  row = NewStatement {
    key: saved_as,
    outcome: statement.outcome(month),
    carried: carrying.lines_to_carry(statement.differences),
    bill_currencies: statement.bill_currencies(),
  }

  tx.insert(access.own_statements(closer), row)
  save_differences(edit tx, closer, saved_as, pair, statement)
}

// A statement's differences are sent to the database about this much at a time.
const batch_bytes = 10_000_000

// They have no marks, since the lines that those would name could still be withdrawn.
fn save_differences(edit tx: Tx, closer: Closer, saved_as: Key, pair: Pair, statement: Statement) {
  var rows = List<DifferenceRow>(), bytes = 0
  for position, found in statement.differences {
    var piece = 0
    views.in_pieces(statement, found, pair, marks: Map(), shown => {
      rows.push(DifferenceRow { key: saved_as, position, piece, shown })
      piece += 1
      bytes += shown.size
      if bytes >= batch_bytes {
        _ = tx.insert_all(access.own_differences(closer), rows)
        rows.clear()
        bytes = 0
      }
    })
  }

  _ = tx.insert_all(access.own_differences(closer), rows)
}

pub fn outcome(edit tx: Tx, pair: Pair, month: YearMonth) -> Outcome? {
  tx.one<Outcome>("select * from {access.statements_of(pair)} where month = {month}")
}

pub fn outcomes(edit tx: Tx, viewer: Viewer, month: YearMonth) -> Map<Key, Outcome> {
  rows =
    tx.all<StatementRow>("select * from {access.statements_seen_by(viewer)} where month = {month}")
  Map.of(rows, row => (copy row.key, row.outcome))
}

data Piece is Row { position: Int, shown: Text }

pub fn differences(
  edit tx: Tx,
  pair: Pair,
  month: YearMonth,
  offset: Int,
  limit: Int,
) -> List<RawJson> {
  rows = tx.all<Piece>("""
    select position, shown from {access.differences_of(pair)}
    where month = {month} and position >= {offset} and position < {offset + limit}
    order by position, piece
    """)
  var pieces = Map<Int, List<Text>>()
  for row in take rows { pieces.get_or_insert(row.position, []).push(row.shown) }
  pieces.map((_, each) => views.joined(each))
}
