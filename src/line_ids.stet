// A company counts its lines with each sister separately, and a line's id is made from that count.
// With one count for the group, the gaps in my ids would show how much the other pairs upload.
import error
import server/db { Tx }
import server/row
import ./access { Accountant }
import ./companies { Code, Ordinal }
import ./refusals

// Which of a company's lines with one sister this is. Withdrawn ones count too, so that an id is
// never used again, and an answer never comes back to a difference whose lines have changed.
type Serial = Int where 1 <= it <= max_serial

const max_serial = 999_999_999

fn id(own: Ordinal, sister: Ordinal, serial: Serial) -> Int {
  // It's above the ids that were once drawn from one sequence, and a spreadsheet keeps its digits.
  claim 1_000_000_000_000 < result < 1_000_000_000_000_000

  (own * 1000 + sister) * 1_000_000_000 + serial
}

// So an upload is never refused because another pair has one of its ids.
pub proof fn ids_are_distinct(
  own: Ordinal,
  sister: Ordinal,
  serial: Serial,
  other_own: Ordinal,
  other_sister: Ordinal,
  other_serial: Serial,
) {
  claim if id(own, sister, serial) == id(other_own, other_sister, other_serial) {
    own == other_own and sister == other_sister and serial == other_serial
  }
}

// Returns an id for each new line, given the sister that it's with.
pub fn issue(edit tx: Tx, me: Accountant, sisters: [Code]) -> List<Int> {
  var counts = Map<Code, Int>()
  for sister in sisters { counts.increment(sister) }

  var last = Map<Code, Int>()
  for sister, count in counts { last[sister] = reserve(edit tx, me, sister, count) }

  ordinals = companies.ordinals(edit tx)
  var ids = List<Int>()
  for sister in sisters {
    last[sister] += 1
    serial = Serial.of(last[sister]) else fail refusals.about(used_up(), sister)
    ids.push(id(ordinals[me.company], ordinals[sister], serial))
  }

  ids
}

// Counts some more lines with a sister, and returns how many there had been before.
fn reserve(edit tx: Tx, me: Accountant, sister: Code, count: Int) -> Int {
  row.required(tx.execute_one<Int>("""
    insert into {access.own_line_counts(me)} (company, counterparty, issued)
    values ({me.company}, {sister}, {count})
    on conflict (company, counterparty) do update set issued = line_count.issued + excluded.issued
    returning issued
    """))
    - count
}

fn used_up() -> error.Error {
  error.conflict("you can add {max_serial} lines with a sister in all", code: "too_many_lines")
}
