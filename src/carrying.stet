// A frozen month lists the lines that it leaves open, and the pair's next month starts with those.
import sql { Row }
import time { YearMonth }
import server/db { Tx }
import ./access { Pair }
import ./lines { Line }
import ./months { Month }
import ./reconcile { Difference }

pub fn lines_to_carry(differences: [Difference]) -> List<Int> {
  // Nothing that's late or unexplained is dropped when the month closes.
  claim every found in differences {
    if found.split.timing != 0 or found.split.unexplained != 0 {
      every line in found.lines {
        if line.period != :next_month { result.has(line.id) }
      }
    }
  }

  // Nor is a line settled against the sister's next month alone, which can still be changed.
  claim every found in differences {
    every line in found.lines {
      if line.period != :next_month
          and found.lines.any(other => other.side != line.side)
          and found.lines.all(other => other.side == line.side or other.period == :next_month) {
        result.has(line.id)
      }
    }
  }

  differences.flat_map(found => {
    if not found.is_open() { return [] }
    found.lines.filter_map(line => if line.is_booked() { line.id } else { none })
  })
}

data LastFrozen is Row { month: YearMonth, carried: List<Int> }

// Returns the lines that the pair's last frozen statement left open, and all that came after it.
pub fn open_lines(edit tx: Tx, month: Month, pair: Pair) -> List<Line> {
  rows = access.lines_between(pair)
  last = tx.one<LastFrozen>("""
    select month, carried from {access.statements_of(pair)} where month < {month.name}
    order by month desc limit 1
    """)
    else return tx.all<Line>(
      "select * from {rows} where date <= {month.horizon()} order by date, id"
    )

  carried = tx.all<Line>("select * from {rows} where id = any({last.carried}) order by date, id")
  carried + tx.all<Line>("""
    select * from {rows} where date > {last.month.last_day()} and date <= {month.horizon()}
    order by date, id
    """)
}
